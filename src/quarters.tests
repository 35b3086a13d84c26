import test_tabs { css }
import server/scenarios
import ../share/quarter { autumn }
import ./account { joined, signed_in }
import ./main { play }

// A scene takes place on 2027-03-01.
test "an analyst opens quarters, which are listed from the newest" with scenarios, test_tabs {
  play(() => {
    tab = signed_in("admin").open_tab("/quarters")
    expect tab.has_text(css("main"), "No quarter has been opened yet.")
    for (quarter, number) in [("Q4 2026", 1), ("Q1 2027", 2), ("Q3 2026", 3)] {
      tab.click("Open a quarter")
      tab.type("Quarter", quarter)
      tab.click("Open")
      expect tab.count(css(".quarter-name")) == number
    }

    expect tab.texts(css(".quarter-name")) == ["Q1 2027", "Q4 2026", "Q3 2026"]
  })
}

test "a quarter is opened once, by an analyst, and not before it begins" with scenarios {
  play(() => {
    analyst = signed_in("admin")
    expect joined("ann").send(Server.quarters.open(autumn)) fails e
      and e.message == "Only an analyst can open a quarter."
    analyst.send(Server.quarters.open(autumn))
    expect analyst.send(Server.quarters.open(autumn)) fails e
      and e.message == "Q4 2026 is already open."
    expect analyst.send(Server.quarters.open(Quarter { year: 2027, number: 2 })) fails e
      and e.message == "Q2 2027 hasn't begun yet."
  })
}
