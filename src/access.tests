import calls { Edit, Seen }
import server/access_test { Customer }
import server/scenarios { anonymous }
import server/two_worlds
import ../share/quarter { q3, q4, Quarter }
import ./comparison
import ./counts
import ./helpers/accounts { invited, signed_in }
import ./helpers/every_route { Argument, call_every_route }
import ./helpers/group { add_chain, chain_named, closing, Group, manager_of, scale_of, small_group }
import ./main { play }
import ./people
import ./quarters { Standing }

// This fails if a user can see or change what's another's, or use what's only for staff. It finds
// each export by itself.
test "each route keeps users apart" with scenarios {
  set_time_limit(5m)
  access_test.run(play_with_quarters, set_up_users, [
    :shared("/_calls/account/join"),
    :shared("/_calls/reset/*"),
    :shared_input("/_calls/counts/*", "quarter"),  // Every chain reports for the same quarters.
    // Closed quarters are shared. Open ones are tested below.
    :shared("/_calls/comparison/of_span"),
  ])
}

// The test above lets a `:shared` route send anything. This one plays a scene twice, changing only
// a secret, and fails if any route then sends an outsider something different.
test "only an analyst can tell what a member's email address is" with scenarios {
  set_time_limit(5m)
  two_worlds.run(play, worlds => {
    (admin, group) = (signed_in("admin"), small_group())
    outsiders = [group.bo.client, invited("new").0, anonymous()]
    _ = worlds.secretly_either(
      owner: admin,
      outsiders,
      () => admin.post_call(Server.people.invite("Cy", "cy@example.com", :manager, none)),
      () => admin.post_call(Server.people.invite("Cy", "di@example.com", :manager, none)),
    )

    call_every_route(outsiders, guesses(group))
  })
}

test "a manager can't tell whether another chain has counts in an open quarter" with scenarios {
  set_time_limit(5m)
  two_worlds.run(play, worlds => {
    group = small_group()
    group.bo.save(List.filled(11, 7))
    saving = group.ann.saving([1, 2, 3, 4, 5])
    outsiders = [group.bo.client, invited("new").0, anonymous()]
    _ = worlds.secretly(
      owner: group.ann.client,
      outsiders,
      () => group.ann.client.post_call(saving),
    )

    // Bo makes the calls whose arguments have to agree with what's saved.
    (bo, alder) = (group.bo.client, group.ann.chain_id)
    _ = bo.post_call(Server.counts.sheet(q4, alder))
    _ = bo.post_call(Server.counts.sheet(q4, group.bo.chain_id))
    _ = bo.post_call(Server.comparison.of_span(q4))
    _ = bo.post_call(Server.quarters.progress(q4))
    _ = bo.post_call(saving)
    _ = bo.post_call(Server.counts.withdraw(q4, alder, Seen.of(1)))
    _ = bo.post_call(Server.quarters.open(q4))
    _ = bo.post_call(Server.quarters.close(q4, Seen.of(Standing {
      quarter_save_count: 2,
      missing: "",
    })))

    _ = bo.post_call(Server.quarters.remove(q4))
    group.bo.save(List.filled(11, 8))
    bo.send(Server.counts.withdraw(q4, group.bo.chain_id, Seen.of(2)))
    call_every_route(outsiders, guesses(group))
  })
}

test "a manager's span doesn't depend on another chain's counts in an open quarter inside it"
    with scenarios {
  set_time_limit(5m)
  has_closed_counts = each(false, true)
  two_worlds.run(play, worlds => {
    group = small_group()
    (ann, bo, ends) = (group.ann, group.bo, [q3, Quarter { year: 2027, number: 1 }])
    for quarter in ends {
      group.ida.send(Server.quarters.open(quarter))
      bo.save(List.filled(11, 7), quarter)
    }

    // Q4 stays open. Alder's only counts would be there, or else its newest, on another scale.
    if has_closed_counts { ann.save([5, 4, 3, 2, 1], q3) }
    for quarter in ends { group.close(quarter) }
    group.edit_chain(ann, scale: scale_of(0, 2))
    saving = ann.saving([1, 2, 3])
    _ = worlds.secretly(owner: ann.client, [bo.client], () => ann.client.post_call(saving))
    expect bo.client.post_call(Server.comparison.of_span(ends[0], ends[1])).status() == 200
    call_every_route([bo.client], guesses(group))
  })
}

test "a manager can't tell what another chain's counts were before they were corrected"
    with scenarios {
  set_time_limit(5m)
  two_worlds.run(play, worlds => {
    group = small_group()
    (ann, outsiders) = (group.ann, [group.bo.client])
    (one, other) = (ann.saving([9, 0, 0, 0, 0]), ann.saving([0, 0, 0, 0, 7]))
    _ = worlds.secretly_either(
      owner: ann.client,
      outsiders,
      () => ann.client.post_call(one),
      () => ann.client.post_call(other),
    )

    ann.save([1, 2, 3, 4, 5])
    group.close()
    call_every_route(outsiders, guesses(group))
  })
}

test "a retired chain's manager can't tell what another chain reported, or whether it did"
    with scenarios {
  set_time_limit(5m)
  two_worlds.run(play, worlds => {
    group = small_group()
    (ann, bo) = (group.ann, group.bo)
    group.ida.send(Server.quarters.open(q3))
    for quarter in [q3, q4] { ann.save([1, 2, 3, 4, 5], quarter) }

    // Birch reports for one quarter or the other. Q3 closes before the retirement, and Q4 after it.
    (one, other) = (bo.saving(List.filled(11, 7), q3), bo.saving(List.filled(11, 8), q4))
    _ = worlds.secretly_either(
      owner: bo.client,
      [ann.client],
      () => bo.client.post_call(one),
      () => bo.client.post_call(other),
    )

    group.close(quarter: q3)
    group.edit_chain(group.ann, is_retired: true)
    group.close()
    _ = ann.client.post_call(Server.comparison.of_span(none))
    call_every_route([ann.client], guesses(group))
  })
}

// What an outsider would send to find a secret.
fn guesses(group: Group) -> List<Argument> {
  chain_ids: List<Text> = ["\"{group.ann.chain_id}\"", "\"{group.bo.chain_id}\""]
  details = `{"typed_name":"Alder","scale":{"lowest":1,"highest":5},"is_retired":false}`
  rescaled = details.replace("5", "3")
  blank = `[{"mark":1},{"mark":2},{"mark":3},{"mark":4},{"mark":5}]`
  typed = blank.replace("}", `,"guests":1}`)
  standings: List<Text> = [
    `{"quarter_save_count":0,"missing":"Alder, Birch"}`,
    `{"quarter_save_count":1,"missing":"Alder"}`,
    `{"quarter_save_count":2,"missing":"Birch"}`,
    `{"quarter_save_count":3,"missing":"Alder, Birch"}`,
  ]
  [
    Argument { name: "quarter", values: [`"2026-Q4"`, `"2026-Q3"`] },
    Argument { name: "first", values: [`"2026-Q4"`, `"2026-Q3"`] },
    Argument { name: "last", values: ["null", `"2026-Q4"`, `"2027-Q1"`] },
    Argument { name: "chain_id", values: chain_ids },
    Argument { name: "id", values: chain_ids + ["\"{group.ann.id}\""] },
    Argument { name: "up_to", values: ["null", "1"] },
    Argument { name: "seen_save_count", values: ["0", "1"] },
    Argument { name: "seen", values: standings },
    Argument { name: "counts", values: ["\{\"was\":{blank},\"now\":{typed}}"] },
    Argument { name: "details", values: [details] },
    Argument { name: "change", values: ["\{\"was\":{details},\"now\":{rescaled}}"] },
    Argument { name: "name", values: [`"Cy"`] },
    Argument { name: "email", values: [`"cy@example.com"`] },
    Argument { name: "code", values: [`"a-guess"`] },
    Argument { name: "password", values: [`"a-wrong-password"`] },
    Argument { name: "old_password", values: [`"a-wrong-password"`] },
    Argument { name: "new_password", values: [`"a-new-password"`] },
  ]
}

// List what a lower role may use after `except`, so that a route that's added later is refused too.
const only_for_admins = """
  /_calls/people/* except /_calls/people/list /_calls/people/invite /_calls/people/withdraw
  /_calls/people/set_disabled /_calls/people/assign
  """

// Each user has a quarter of 2026 to keep open, and one of 2025 to close.
fn play_with_quarters(scene: fn()) {
  play(() => {
    admin = signed_in("admin")
    for (year, number) in [(2025, 1), (2025, 2), (2026, 1), (2026, 2)] {
      admin.send(Server.quarters.open(Quarter { year, number }))
    }

    scene()
  })
}

// This is called for each of two users, on one server. If the test can't make an export work, it
// prints a line to add here, and a release waits for that.
fn set_up_users(name: Str) -> Customer {
  (signed_out, admin) = (invited("old-{name}").0, signed_in("admin"))
  expect signed_out.post("/_calls/sign_out", "").status() == 204
  (analyst, _) = invited("analyst-{name}", :analyst)
  manager = add_chain(analyst, chain_named("Hotels {name}"), name)
  (chain_id, leaver) = (manager.chain_id, manager_of(manager.chain_id, "left-{name}"))
  (_, deputy_id) = invited("deputy-{name}")

  quarter = Quarter { year: 2026, number: if name == access_test.names[0] { 1 } else { 2 } }
  manager.save([1, 2, 3, 4, 5], quarter)
  manager.client.send(Server.counts.withdraw(quarter, chain_id, Seen.of(1)))
  manager.save([5, 4, 3, 2, 1], quarter)

  past = Quarter { ..quarter, year: 2025 }
  manager.save([1, 2, 3, 4, 5], past)
  analyst.send(closing(analyst, past))

  // These only work once, so they come last, where the test can have the others try them first.
  _ = analyst.send(Server.people.assign(deputy_id, Edit.of(none, some(chain_id))))
  analyst.send(Server.quarters.open(Quarter { ..quarter, year: 2024 }))
  Customer {
    people: [manager.client],
    staff: [copy admin, copy analyst],  // They may see every chain's data.
    staff_only: ["/_calls/people/* /_calls/chains/* /_calls/quarters/*"],
    refused: [(signed_out, "/_calls/account/me"), (analyst, only_for_admins)],
    leavers: [(leaver.client, admin.new_call(Server.people.set_disabled(leaver.id, true)))],
  }
}
