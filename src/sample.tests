import test_tabs { css }
import server/scenarios
import ./account { joined, signed_in }
import ./main { play }

with scenarios, test_tabs

test "a supervisor loads the samples once, and can remove them" {
  play(() => {
    admin = signed_in("admin")
    expect joined("ana").send(Server.sample.load()) fails e and e.kind is :forbidden
    tab = admin.open_tab("/")
    tab.click("Load sample rivers")
    expect tab.texts(css(".card h2")) == ["Rio Purus", "Rio Juruá", "Rio Negro"]
    expect admin.send(Server.sample.load()) fails e and e.kind is :invalid

    for name in ["Rio Purus", "Rio Juruá", "Rio Negro"] {
      for button in [name, "Setup", "Remove this river", "Remove"] { tab.click(button) }
    }

    expect tab.is_visible("Load sample rivers")
  })
}
