import test_tabs { BrowserTab, css }
import server/scenarios
import ../share/census { Place }
import ./account { signed_in }
import ./crew { set_up_purus }
import ./main { play }
import ./people { invited }
import ./rivers
import ./screens { column }
import ./setup
import ./stages { report_all }
import ./board

with scenarios, test_tabs

test "a supervisor loads the samples once, and can remove them" {
  play(() => {
    admin = signed_in("admin")
    expect invited("ana").0.send(Server.sample.load()) fails e and e.kind is :forbidden
    tab = admin.open_tab("/")
    tab.click("Load sample rivers")
    expect tab.texts(css(".card h2 a")) == ["Rio Purus", "Rio Juruá", "Rio Negro"]
    expect admin.send(Server.sample.load()) fails e and e.kind is :invalid

    for name in ["Rio Purus", "Rio Juruá", "Rio Negro"] {
      for button in [name, "Setup", "Remove this river", "Remove"] { tab.click(button) }
    }

    expect tab.is_visible("Load sample rivers")
  })
}

test "the example in README.md goes as it says, on March 1" {
  play(() => {
    tab = signed_in("admin").open_tab("/")
    tab.click("Load sample rivers")
    expect tab.is_visible("2 return trips await approval.")
    tab.click("Review 4 suggested stops")
    expect tab.is_visible("Starts back on Mar 3, 2027, from km 640 to Beruri, with 5 spare days")
    expect tab.is_visible("Suggested stops")
    expect tab.texts(css(".catch")) == ["32 of the 54 still absent, in 4 stops"]
    expect tab.texts(css(".facts dd"))[..2] == ["4 days", "1 day"]
    expect tab.texts(css(".catches"))
      == ["Catches 9 of 9", "Catches 3 of 3", "Catches 12 of 12", "Catches 8 of 11"]
    expect tab.texts(css(".remark")) == ["Wait here 1 day first."]

    tab.click("Approve these stops")
    expect tab.is_visible("Approved stops")
    tab.click("Logbook")
    expect tab.texts(css(".logbook span")) == [
      "Approved stops: Foz do Tapauá on Mar 4, Bela Rosa on Mar 6, Jatuarana on Mar 7, Arumã on Mar 11",
    ]
  })
}

test "each sample has a report with several groups, and one has a stop that catches only some" {
  play(() => {
    admin = signed_in("admin")
    admin.send(Server.sample.load())
    boards = admin.send(Server.board.all())
    expect boards.all(shown => shown.rows.any(row => (row.tally?.groups.size else 0) > 1))
    expect admin.open_tab("/rivers/{boards[2].id}/downriver").is_visible("Catches 6 of 8")
  })
}

test "samples are marked, and count only until there's a real river" {
  play(() => {
    admin = signed_in("admin")
    admin.send(Server.sample.load())
    tab = admin.open_tab("/")
    expect tab.texts(css(".stats dd"))[1] == "74% of 801 households"
    tab.click("No report")
    expect column(tab, 1).size == 5

    id = admin.send(Server.rivers.add(trip.purus()))
    admin.send(Server.setup.add_places(id, [Place { name: "Ariá", km: 50, households: 12 }]))
    tab.reload()
    expect column(tab, 1) == ["Ariá"]
    tab.click("Rivers")
    expect tab.texts(css(".stats dd"))[..2] == ["0", "0% of 12 households"]
    expect tab.texts(css(".card .badge")) == ["Sample", "Sample", "Sample"]
  })
}

test "removing a sample warns that its reports and visits go too" {
  play(() => {
    tab = signed_in("admin").open_tab("/")
    for button in ["Load sample rivers", "Rio Purus", "Setup", "Remove this river"] {
      tab.click(button)
    }

    expect tab.has_text(css("dialog"), "Its reports and visits go too")
  })
}

// All that the two screens about every river show, apart from each river's own card.
fn overall_figures(tab: BrowserTab) -> List<Text> {
  tab.visit("/")
  figures = tab.texts(css("main > :not(.river-cards)"))
  tab.visit("/no-report")
  figures + tab.texts(css("main"))
}

test "once there's a real river, the overall figures are what they'd be with no samples" {
  play(() => {
    admin = signed_in("admin")
    admin.send(Server.sample.load())
    samples = admin.send(Server.rivers.list())
    match each(0, 1, 2) {
      0 => _ = admin.send(Server.rivers.add(trip.purus()))
      1 => _ = set_up_purus()
      else => _ = report_all(set_up_purus())
    }

    tab = admin.open_tab("/")
    with_samples = overall_figures(tab)
    for listed in samples { admin.send(Server.setup.remove_river(listed.id)) }

    expect overall_figures(tab) == with_samples
  })
}

test "wherever a screen names a sample, it says that it's one, and it says so of no real river" {
  play(() => {
    admin = signed_in("admin")
    admin.send(Server.sample.load())
    sample_id = admin.send(Server.rivers.list())[0].id
    _ = invited("bia", :team, sample_id)
    tab = admin.open_tab("/")
    sections = ["board", "downriver", "logbook", "setup"]
    for address in ["/", "/no-report", "/people"] + sections.map(it => "/rivers/{sample_id}/{it}") {
      tab.visit(address)
      shown = tab.screen().replace(`"Rio Purus"`, "")  // The field that edits a name has just that.
      after_names = shown.split_text("Rio Purus").list().map(it => it.first_bytes(12).lower_ascii())
      expect after_names.size > 1 and after_names[1..].all(it => it.contains("sample"))
    }

    real = set_up_purus()
    for section in sections {
      tab.visit(real.address(section))
      expect not tab.screen().lower_ascii().contains("sample")
    }
  })
}
