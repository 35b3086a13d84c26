import test_tabs { css }
import server/scenarios { TestClient }
import ../share/scale { Scale }
import ./account { joined, signed_in }
import ./main { play }

pub fn chain_named(name: Str, lowest: Int = 1, highest: Int = 5) -> Details {
  Details { name, scale: Scale { lowest, highest } }
}

test "an analyst adds chains, which are listed by name" with scenarios, test_tabs {
  play(() => {
    tab = signed_in("admin").open_tab("/chains")
    expect tab.has_text(css("main"), "There are no chains yet.")
    for (name, lowest, highest) in [("Birch", "0", "10"), ("alder", "1", "5")] {
      tab.click("Add a chain")
      tab.type("Name", name)
      tab.type("Lowest mark", lowest)
      tab.type("Highest mark", highest)
      tab.click("Save")
    }

    expect tab.texts(css("td .chain-name")) == ["alder", "Birch"]
    expect tab.texts(css("td .scale")) == ["1 to 5", "0 to 10"]
  })
}

test "a chain's name can't be blank or another's" with scenarios, test_tabs {
  play(() => {
    analyst = signed_in("admin")
    _ = analyst.send(Server.chains.add(chain_named("Alder")))
    tab = analyst.open_tab("/chains")
    tab.click("Add a chain")
    tab.type("Name", " ")
    tab.click("Save")
    expect tab.is_visible("Enter a name of up to 60 characters.")
    tab.type("Name", "ALDER ")
    tab.click("Save")
    expect tab.is_visible("Another chain has that name.")
    expect analyst.send(Server.chains.list()).size == 1
  })
}

test "a manager can't list or add chains" with scenarios {
  play(() => {
    ann = joined("ann")
    expect ann.send(Server.chains.list()) fails e and e.kind is :forbidden
    expect ann.send(Server.chains.add(chain_named("Alder"))) fails e
      and e.message == "Only an analyst can add a chain."
  })
}
