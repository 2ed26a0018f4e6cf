import test_tabs { css }
import server/scenarios
import ../share/census { Place }
import ./account { joined, signed_in }
import ./board { column }
import ./main { play }
import ./rivers
import ./setup

with scenarios, test_tabs

test "a supervisor loads the samples once, and can remove them" {
  play(() => {
    admin = signed_in("admin")
    expect joined("ana").send(Server.sample.load()) fails e and e.kind is :forbidden
    tab = admin.open_tab("/")
    tab.click("Load sample rivers")
    expect tab.texts(css(".card h2")) == ["Rio Purus", "Rio Juruá", "Rio Negro"]
    expect admin.send(Server.sample.load()) fails e and e.kind is :invalid

    for name in ["Rio Purus", "Rio Juruá", "Rio Negro"] {
      for button in [name, "Setup", "Remove this river", "Remove"] { tab.click(button) }
    }

    expect tab.is_visible("Load sample rivers")
  })
}

test "samples are marked, and count only until there's a real river" {
  play(() => {
    admin = signed_in("admin")
    admin.send(Server.sample.load())
    tab = admin.open_tab("/")
    expect tab.texts(css(".stats dd"))[1] == "74% of 801 households"
    tab.click("No report")
    expect column(tab, 1).size == 5

    id = admin.send(Server.rivers.add(trip.purus()))
    admin.send(Server.setup.add_places(id, [Place { name: "Ariá", km: 50, households: 12 }]))
    tab.reload()
    expect column(tab, 1) == ["Ariá"]
    tab.click("Rivers")
    expect tab.texts(css(".stats dd"))[..2] == ["0", "0% of 12 households"]
    expect tab.texts(css(".card .badge")) == ["Sample", "Sample", "Sample"]
  })
}

test "removing a sample warns that its reports and visits go too" {
  play(() => {
    tab = signed_in("admin").open_tab("/")
    for button in ["Load sample rivers", "Rio Purus", "Setup", "Remove this river"] {
      tab.click(button)
    }

    expect tab.has_text(css("dialog"), "Its reports and visits go too")
  })
}
