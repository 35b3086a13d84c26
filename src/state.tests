// These tests break each rule in `State.rules` on purpose. The mutations never do, so nothing else
// would notice if a rule were weakened or removed.

import ../share/quarter { moment, q2, q3, q4 }
import ../share/tally { Count, tally_of }

// Each change is made in the last second of Q1 2027.
const now = moment("2027-03-31T23:59:59Z")

const closed = QuarterStatus.closed(Closing { by: "ida", at: now })
const out_of_five = Scale { lowest: 1, highest: 5 }

pub fn empty_state() -> State { State {} }

fn sample_state() -> State {
  var sample = State {}
  for id in ["alder", "birch"] {
    sample.chains.insert(id, Chain { typed_name: id, scale: out_of_five })
  }

  sample.managers.insert("ann", "alder")
  sample.managers.insert("bo", "birch")
  sample.quarters.insert(q3, closed)
  sample.quarters.insert(q4, :open)
  for quarter in [q3, q4] { enter(edit sample, (quarter, "alder", 1), "ann") }
  sample
}

fn enter(edit db: State, key: SaveKey, by: Str, counts: List<Count> = [1, 2, 3, 4, 5]) {
  db.saves.put(key, Private(key.1, Save { tally: tally_of(counts), by, at: now }))
}

fn withdraw(edit db: State, quarter: Quarter, chain_id: Str) {
  db.add_save(quarter, chain_id, Save { tally: none, by: "ann", at: now })
}

// Returns the name of the rule that stops this edit of the sample, or none if it's allowed.
fn broken_rule(user_id: Str, role: Role, make_edit: fn(edit State)) -> Text? {
  broken_rule_from(sample_state(), user_id, role, make_edit)
}

fn broken_rule_from(before: State, user_id: Str, role: Role, make_edit: fn(edit State)) -> Text? {
  var after = copy before, tx = saved_state.fake_tx(user_id, now, role.rank())
  make_edit(edit after)
  saved_state.run_rules(before, after, edit tx)
  tx.broken_rule.map(rule => "{rule.text()}")
}

test "only an analyst can set someone else's name" {
  expect broken_rule("ann", :manager, db => db.names.put("ann", "Ann")) is none
  expect broken_rule("ida", :analyst, db => db.names.put("ann", "Ann")) is none
  expect broken_rule("bo", :manager, db => db.names.put("ann", "Ann"))
    == "only an analyst can set someone else's name"
}

test "only an analyst sets up a chain" {
  (id, chain) = (each("alder", "cedar"), Chain { typed_name: "Cedar", scale: out_of_five })
  expect broken_rule("ida", :analyst, db => db.chains.put(id, chain)) is none
  expect broken_rule("ann", :manager, db => db.chains.put(id, chain))
    == "only an analyst sets up a chain"
}

test "only an analyst says who manages a chain" {
  rule = "only an analyst says who manages a chain"
  expect broken_rule("ida", :analyst, db => db.managers.put("ann", "birch")) is none
  expect broken_rule("ann", :manager, db => db.managers.put("ann", "birch")) == rule
  expect broken_rule("ann", :manager, db => db.managers.remove("bo")) == rule
}

test "a manager's chain exists, and stays" {
  expect broken_rule("ida", :analyst, db => db.managers.put("ann", "cedar"))
    == "a manager's chain exists"
  expect broken_rule("ida", :analyst, db => db.chains.remove("alder")) == "a chain is never removed"
}

test "only an analyst opens or closes a quarter" {
  rule = "only an analyst opens or closes a quarter"
  current = Quarter { year: 2027, number: 1 }
  expect broken_rule("ida", :analyst, db => db.quarters.put(current, :open)) is none
  expect broken_rule("ida", :analyst, db => db.quarters.put(q4, closed)) is none
  expect broken_rule("ann", :manager, db => db.quarters.put(current, :open)) == rule
  expect broken_rule("ann", :manager, db => db.quarters.put(q4, closed)) == rule
}

test "a closed quarter stays closed" {
  rule = "a closed quarter stays closed"
  expect broken_rule("ida", :admin, db => db.quarters.put(q3, :open)) == rule
  expect broken_rule("ida", :admin, db => db.quarters.remove(q3)) == rule
}

test "a quarter isn't opened before it begins" {
  quarter = each(Quarter { year: 2027, number: 2 }, Quarter { year: 9999, number: 1 })
  expect broken_rule("ida", :admin, db => db.quarters.put(quarter, :open))
    == "a quarter isn't opened before it begins"
}

test "a quarter isn't closed with no saves, but may be with only withdrawn counts" {
  rule = "a quarter isn't closed with no saves"
  expect broken_rule("ida", :analyst, db => db.quarters.put(q2, closed)) == rule

  var start = sample_state()
  withdraw(edit start, q4, "alder")
  expect broken_rule_from(start, "ida", :analyst, db => db.quarters.put(q4, closed)) is none
  enter(edit start, (q4, "birch", 1), "bo")
  expect broken_rule_from(start, "ida", :analyst, db => db.quarters.put(q4, closed)) is none
}

test "a closing says who made it, and when" {
  untrue = each(Closing { by: "al", at: now }, Closing { by: "ida", at: now - 1s })
  expect broken_rule("ida", :analyst, db => db.quarters.put(q4, :closed(untrue)))
    == "a closing says who made it, and when"
}

test "a scale doesn't change under an open quarter's counts" {
  rescaled = Chain {
    typed_name: "Other",
    scale: each(Scale { lowest: 0, highest: 5 }, Scale { lowest: 1, highest: 6 }),
  }

  expect broken_rule("ida", :analyst, db => db.chains.put("birch", rescaled)) is none
  expect broken_rule("ida", :analyst, db => db.chains.put("alder", rescaled))
    == "a scale doesn't change under an open quarter's counts"

  // That leaves Alder with counts only in a closed quarter.
  var start = sample_state()
  withdraw(edit start, q4, "alder")
  expect broken_rule_from(start, "ida", :analyst, db => db.chains.put("alder", rescaled)) is none
}

test "a retired chain's counts don't change" {
  rule = "a retired chain's counts don't change"
  var start = sample_state()
  start.chains.put("alder", Chain { typed_name: "alder", scale: out_of_five, is_retired: true })
  expect broken_rule_from(start, "ann", :manager, db => enter(edit db, (q4, "alder", 2), "ann"))
    == rule
  expect broken_rule_from(start, "ann", :manager, db => withdraw(edit db, q4, "alder")) == rule
  expect broken_rule_from(start, "bo", :manager, db => enter(edit db, (q4, "birch", 1), "bo"))
    is none
}

test "only a chain's own manager changes its counts" {
  rule = "only a chain's own manager changes its counts"
  expect broken_rule("ann", :manager, db => enter(edit db, (q4, "alder", 2), "ann")) is none
  expect broken_rule("bo", :manager, db => enter(edit db, (q4, "alder", 2), "bo")) == rule
  expect broken_rule("cy", :manager, db => enter(edit db, (q4, "alder", 2), "cy")) == rule
  expect broken_rule("ann", :analyst, db => enter(edit db, (q4, "alder", 2), "ann")) == rule
}

test "counts change only while their quarter is open" {
  quarter = each(q3, Quarter { year: 2020, number: 1 })
  expect broken_rule("ann", :manager, db => enter(edit db, (quarter, "alder", 2), "ann"))
    == "counts change only while their quarter is open"
}

test "every save of counts is kept" {
  rule = "every save of counts is kept"
  key = (q4, Text("alder"), 1)
  expect broken_rule("ann", :manager, db => db.saves.remove(key)) == rule
  expect broken_rule("ann", :manager, db => enter(edit db, key, "ann", counts: [5, 4, 3, 2, 1]))
    == rule
}

test "counts are saved on their chain's scale, in the saver's name" {
  rule = "counts are saved on their chain's scale, in the saver's name"
  key = (q4, Text("alder"), 2)
  expect broken_rule("ann", :manager, db => enter(edit db, key, "ann", counts: [1, 2, 3])) == rule
  expect broken_rule("ann", :manager, db => enter(edit db, key, "bo")) == rule
}

test "a save says when it was made" {
  backdated = Save { tally: none, by: "ann", at: now - 1s }
  expect broken_rule("ann", :manager, db => db.add_save(q4, "alder", backdated))
    == "a save says when it was made"
}

// Birch has made `count` saves for Q4, the first `age` ago and the rest just now.
fn busy_state(count: Int, age: Duration) -> State {
  var busy = sample_state()
  for i in 0..count {
    at = if i == 0 { now - age } else { now }
    busy.add_save(q4, "birch", Save { tally: none, by: "bo", at })
  }

  busy
}

test "a quarter gets at most 100 saves an hour from a chain" {
  rule = "a quarter gets at most 100 saves an hour from a chain"
  cases: List<(Int, Duration, Bool)> = [
    (99, 0s, true),
    (100, 0s, false),
    (100, 60m - 1ms, false),
    (100, 60m, true),
    (100, -2h, false),
    (101, 60m, false),
  ]
  for (count, age, is_allowed) in cases {
    key = (q4, Text("birch"), count + 1)
    broken =
      broken_rule_from(busy_state(count, age), "bo", :manager, db => enter(edit db, key, "bo"))
    expect if is_allowed { broken is none } else { broken == rule }
  }

  // Nor can one change add two saves where there's room for one.
  expect broken_rule_from(busy_state(99, 0s), "bo", :manager, db => {
    for number in [100, 101] { enter(edit db, (q4, "birch", number), "bo") }
  }) == rule
}

test "a history that's already over the limit is valid, and stops no other change" {
  busy = busy_state(150, 0s)
  expect busy.has_valid_saves()
  expect broken_rule_from(busy, "ann", :manager, db => enter(edit db, (q4, "alder", 2), "ann"))
    is none
  expect broken_rule_from(busy, "ida", :analyst, db => db.quarters.put(q4, closed)) is none
}

test "saves are numbered from 1, with no gaps" {
  rule = "saves are numbered from 1, with no gaps"
  for number in [-1, 0, 3] {
    expect broken_rule("ann", :manager, db => enter(edit db, (q4, "alder", number), "ann")) == rule
  }

  expect broken_rule("bo", :manager, db => enter(edit db, (q4, "birch", 2), "bo")) == rule
  expect broken_rule("bo", :manager, db => enter(edit db, (q4, "birch", 1), "bo")) is none
}

test "a start refuses saves that have a gap, or that their chain doesn't own" {
  var gapped = sample_state(), misplaced = sample_state()
  enter(edit gapped, (q3, "alder", 3), "ann")
  misplaced.saves.put((q3, "birch", 1), Private("alder", Save { tally: none, by: "bo", at: now }))

  expect sample_state().has_valid_saves()
  expect not gapped.has_valid_saves() and not misplaced.has_valid_saves()
}

test "a quarter that has saves isn't removed, even if its counts were withdrawn" {
  var start = sample_state()
  if each(false, true) { withdraw(edit start, q4, "alder") }
  expect broken_rule_from(start, "ida", :analyst, db => db.quarters.remove(q4))
    == "a quarter that has saves isn't removed"
}
