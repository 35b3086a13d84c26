import test_tabs { css }
import server/scenarios { anonymous, checkpoint }
import ../share/quarter { q4 }
import ./chains
import ./helpers/accounts { accept_invitation, account_id, invited, mailed_code, signed_in }
import ./helpers/group { chain_named, manager_of, small_group }
import ./main { play }
import ./people
import ./quarters
import ./reset

test "an admin invites someone as an analyst, demotes them, and disables them"
    with scenarios, test_tabs {
  play(() => {
    (office, since) = (signed_in("admin").open_tab("/account"), checkpoint())
    office.click("People")
    office.click("Invite someone")
    office.type("Their name", "ann")
    office.type("Their email", "ann@example.com")
    office.type("Their role", "analyst")
    office.click("Invite")

    ann = accept_invitation("ann", since)
    expect ann.send(Server.people.list()).size == 2
    office.click("Change ann@example.com")
    office.click("Make manager")
    expect ann.send(Server.people.list()) fails e and e.kind is :forbidden
    office.click("Change ann@example.com")
    office.click("Disable")
    expect ann.send(Server.people.list()) fails e and e.kind is :signed_out
  })
}

test "an analyst can't give a role, or change their equals or an admin" with scenarios {
  play(() => {
    ((ann, _), _) = (invited("ann", :analyst), invited("bo", :analyst))
    inviting = Server.people.invite("cy", "cy@example.com", :analyst, none)
    expect ann.send(inviting) fails e and e.kind is :forbidden
    for person in ann.send(Server.people.list()) {
      expect ann.send(Server.people.set_disabled(person.id, true)) fails e and e.kind is :forbidden
    }
  })
}

test "an admin can disable another, even the first, but not themselves" with scenarios {
  play(() => {
    ((ann, ann_id), first) = (invited("ann", :admin), signed_in("admin"))
    ann.send(Server.people.set_disabled(account_id(ann, "admin"), true))
    expect first.send(Server.people.list()) fails e and e.kind is :signed_out
    expect ann.send(Server.people.set_disabled(ann_id, true)) fails e and e.kind is :forbidden
  })
}

test "an analyst invites a manager to one chain, and moves them to another"
    with scenarios, test_tabs {
  play(() => {
    (ida, _) = invited("ida", :analyst)
    alder = ida.send(Server.chains.add(chain_named("Alder")))
    birch = ida.send(Server.chains.add(chain_named("Birch")))
    (tab, since) = (ida.open_tab("/people"), checkpoint())
    tab.click("Invite someone")
    tab.type("Their name", "ann")
    tab.type("Their email", "ann@example.com")
    tab.type("Their chain", "Alder")
    tab.click("Invite")
    ann = accept_invitation("ann", since)
    expect ann.send(Server.account.me()).chain_id == alder

    tab.click("Change the chain of ann")
    tab.type("Their chain", "Birch")
    tab.click("Save")
    expect tab.texts(css("td .chain-name")) == ["Birch"]
    expect ann.send(Server.account.me()).chain_id == birch

    tab.click("Change the chain of ann")
    tab.type("Their chain", "No chain")
    tab.click("Save")
    expect ann.send(Server.account.me()).chain_id is none
  })
}

test "withdrawing an invitation ends its link, and frees its address" with scenarios, test_tabs {
  play(() => {
    (group, since) = (small_group(), checkpoint())
    group.ida.send(Server.people.invite("Bea", "bea@example.com", :manager, group.bo.chain_id))
    code = mailed_code("bea", since)
    tab = group.ida.open_tab("/chains")
    expect tab.texts(css("td .managers"))[1].split_text(", ").list().sorted() == ["Bea", "bo"]

    tab.click("People")
    tab.click("Change bea@example.com")
    tab.click("Withdraw the invitation")
    expect not tab.screen().contains("Bea")
    tab.click("Chains")
    expect tab.texts(css("td .managers")) == ["ann", "bo"]
    expect anonymous().send(Server.reset.set_password(code, "a-password")) fails e
      and e.message == "This link has been used or has expired."

    bea = manager_of(group.ann.chain_id, "bea", by: group.ida)
    expect bea.client.open_tab("/", browser: "bea's").texts(css("h1")) == ["Alder"]
  })
}

test "only a manager has a chain, and they can't choose it" with scenarios {
  play(() => {
    admin = signed_in("admin")
    alder = admin.send(Server.chains.add(chain_named("Alder")))
    (ann, ann_id) = invited("ann")
    assigning = Server.people.assign(ann_id, Edit.of(none, some(alder)))
    expect ann.send(assigning) fails e and e.kind is :forbidden
    expect admin.send(Server.people.assign(ann_id, Edit.of(none, some("nowhere")))) fails e
      and e.message == "There's no such chain."

    _ = admin.send(assigning)
    admin.send(Server.people.set_role(ann_id, :analyst))
    expect ann.send(Server.account.me()).chain_id is none
    expect admin.send(assigning) fails e and e.message == "Only a manager can be given a chain."
  })
}

test "a manager who has left isn't listed for their chain, but their counts stay" with scenarios {
  play(() => {
    group = small_group()
    group.ann.save([1, 2, 3, 4, 5])
    group.ida.send(Server.people.set_disabled(group.ann.id, true))
    alder = copy group.ida.send(Server.quarters.progress(q4)).chains[0]
    expect alder.managers.is_empty() and alder.newest?.by == "ann"
  })
}

test "a manager who has been disabled can't be given a chain" with scenarios, test_tabs {
  play(() => {
    group = small_group()
    group.ida.send(Server.people.set_disabled(group.ann.id, true))
    assigning = Server.people.assign(group.ann.id, Edit.of(none, some(group.ann.chain_id)))
    expect group.ida.send(assigning) fails e
      and e.message == "Someone who has been disabled can't be given a chain."
    expect group.ida.open_tab("/quarters/{q4}").texts(css("td small")) == ["No manager", "bo"]

    tab = group.ida.open_tab("/people")
    expect tab.is_visible("Change the chain of bo")
      and not tab.is_visible("Change the chain of ann")
  })
}
