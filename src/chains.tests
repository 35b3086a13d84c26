import test_tabs { css }
import server/scenarios
import ../share/quarter { q3, q4 }
import ./helpers/accounts { invited, signed_in }
import ./helpers/blanks { Invisible, Space }
import ./helpers/group { chain_named, scale_of, small_group }
import ./main { play }
import ./quarters

test "an analyst adds chains, which are listed by name" with scenarios, test_tabs {
  play(() => {
    tab = signed_in("admin").open_tab("/chains")
    expect tab.has_text(css("main"), "There are no chains yet.")
    for (name, lowest, highest) in [("Birch", "0", "10"), ("alder", "1", "5")] {
      tab.click("Add a chain")
      tab.type("Name", name)
      tab.type("Lowest mark", lowest)
      tab.type("Highest mark", highest)
      tab.click("Save")
    }

    expect tab.texts(css("td .chain-name")) == ["alder", "Birch"]
    expect tab.texts(css("td .scale")) == ["1 to 5", "0 to 10"]
  })
}

test "a chain's name can't be blank or another's" with scenarios, test_tabs {
  play(() => {
    analyst = signed_in("admin")
    _ = analyst.send(Server.chains.add(chain_named("Alder")))
    tab = analyst.open_tab("/chains")
    tab.click("Add a chain")
    tab.type("Name", " ")
    tab.click("Save")
    expect tab.is_visible("Enter a name of up to 60 characters.")
    tab.type("Name", "ALDER ")
    tab.click("Save")
    expect tab.texts(css(".field-error")) == ["Another chain has that name."]
    expect analyst.send(Server.chains.list()).size == 1
  })
}

test "a name is listed and compared without its stray spaces, and edited with them"
    with scenarios, test_tabs {
  play(() => {
    ida = small_group().ida
    for name in ["Zephyr", "Élan", " Cedar   Court "] {
      _ = ida.send(Server.chains.add(chain_named(name)))
    }

    expect ida.send(Server.chains.add(chain_named("cedar court"))) fails e
      and e.message == "Another chain has that name."
    tab = ida.open_tab("/chains")
    expect tab.texts(css("td .chain-name")) == ["Alder", "Birch", "Cedar Court", "Zephyr", "Élan"]
    tab.click("Edit Cedar Court")
    expect tab.texts(css("dialog h2")) == ["Cedar Court"] and tab.value("Name") == " Cedar   Court "
    tab.type("Name", "CEDAR COURT")
    tab.click("Save")
    _ = ida.send(Server.chains.add(chain_named("Cedar-Court")))
    expect ida.send(Server.chains.list())[2..4].map(it => it.name) == ["CEDAR COURT", "Cedar-Court"]
  })
}

test "a second space doesn't make a new name" with scenarios {
  play(() => {
    analyst = signed_in("admin")
    _ = analyst.send(Server.chains.add(chain_named("Harbor House")))
    expect analyst.send(Server.chains.add(chain_named("Harbor  House"))) fails e
      and e.message == "Another chain has that name."
  })
}

// One of the ways to type what a page shows as "Harbor House".
data Spelling { gap: Space, margin: Space?, unseen: Invisible?, is_shouted: Bool }

fn Spelling.text(self) -> Text {
  (margin, unseen) = (@margin?.text else "", @unseen?.text else "")
  name: Text = "{margin}Har{unseen}bor{@gap.text}{unseen}House{margin}{unseen}"
  if @is_shouted { name.upper_ascii() } else { name }
}

test "names that look the same are the same, and others aren't" (first: Spelling, second: Spelling)
    with scenarios {
  play(() => {
    analyst = signed_in("admin")
    _ = analyst.send(Server.chains.add(chain_named(first.text())))
    other = chain_named(second.text().replace("H", "M"))
    id = analyst.send(Server.chains.add(other))
    twin = chain_named(second.text())
    expect analyst.send(Server.chains.add(twin)) fails e and e.kind is :invalid
    expect analyst.send(Server.chains.update(id, Edit.of(other, twin))) fails e
      and e.kind is :invalid
    _ = analyst.send(Server.chains.update(id, Edit.of(other, chain_named("HarborHouse"))))
  })
}

test "a name has something to see in it" with scenarios {
  play(() => {
    name: Text = "{each(Invisible.direction, Invisible.soft_hyphen).text} "
    expect signed_in("admin").send(Server.chains.add(chain_named(name))) fails e
      and e.message == "Enter a name of up to 60 characters."
  })
}

test "a manager can't list, add or change chains" with scenarios {
  play(() => {
    ann = invited("ann").0
    expect ann.send(Server.chains.list()) fails e and e.kind is :forbidden
    expect ann.send(Server.chains.add(chain_named("Alder"))) fails e
      and e.message == "Only an analyst can add a chain."
    expect ann.send(
      Server.chains.update("any", Edit.of(chain_named("A"), chain_named("B")))
    ) fails e and e.message == "Only an analyst can change a chain."
  })
}

test "an analyst renames and retires a chain, which then isn't asked for counts"
    with scenarios, test_tabs {
  play(() => {
    group = small_group()
    tab = group.ida.open_tab("/chains")
    expect tab.texts(css("td .managers")) == ["ann", "bo"]
    tab.click("Edit Alder")
    tab.type("Name", "Cedar")
    tab.click("Retired")
    tab.click("Save")
    expect tab.texts(css("td .chain-name")) == ["Birch", "Cedar"]
    expect group.ida.send(Server.quarters.progress(q4)).chains.map(it => it.name) == ["Birch"]
    expect group.ann.save([1, 2, 3, 4, 5]) fails e and e.message == "This chain has been retired."
  })
}

test "a scale can't change under open counts, and closed ones keep theirs" with scenarios {
  play(() => {
    group = small_group()
    group.ida.send(Server.quarters.open(q3))
    group.ann.save([1, 2, 3, 4, 5], q3)
    from_old_form = group.ann.saving([1, 2, 3, 4, 5])
    expect group.edit_chain(group.ann, scale: scale_of(1, 3)) fails e
      and e.message.starts_with("This chain has counts in Q3 2026.")

    group.close(quarter: q3)
    group.edit_chain(group.ann, scale: scale_of(1, 3))
    expect group.ann.client.send(from_old_form) fails e and e.code == "changed_elsewhere"
    group.ann.save([1, 2, 3])
    expect group.ann.saved(quarter: q3) == [1, 2, 3, 4, 5]
  })
}
