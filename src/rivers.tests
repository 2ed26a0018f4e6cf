import test_tabs { css }
import server/scenarios
import ../share/trip { purus }
import ./account { joined, signed_in }
import ./main { play }

test "a supervisor adds a river, and is told of a mistake first" with scenarios, test_tabs {
  play(() => {
    tab = signed_in("admin").open_tab("/")
    tab.click("Add a river")
    tab.type("River", "Purus")
    tab.type("Home port", "Beruri")
    tab.type("Turns back at km", "400")
    tab.type("Starts back on", "2027-03-10")
    tab.type("Km a day downstream", "100")
    tab.type("Spare days", "-1")
    tab.click("Add the river")
    expect tab.is_visible("Enter a number of days from 0 to 60.")
    tab.type("Spare days", "3")
    tab.click("Add the river")
    expect tab.texts(css("h1")) == ["Purus"] and tab.value("Spare days") == "3"
  })
}

test "a team member can't add a river" with scenarios {
  play(() => {
    expect joined("ana").send(Server.rivers.add(purus())) fails e and e.kind is :forbidden
  })
}
