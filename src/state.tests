// These tests break each rule in `State.rules` on purpose. The mutations never do, so nothing else
// would notice if a rule were weakened or removed.

import ../share/quarter { autumn, summer }
import ../share/tally { Count, tally_of }

const closed = QuarterStatus.closed(Closing { by: "ida", at: Moment.epoch() })
const out_of_five = Scale { lowest: 1, highest: 5 }

fn sample_state() -> State {
  var sample = State {}
  for id in ["alder", "birch"] {
    sample.chains.insert(id, Chain { name: id, scale: out_of_five })
  }

  sample.managers.insert("ann", "alder")
  sample.managers.insert("bo", "birch")
  sample.quarters.insert(summer, closed)
  sample.quarters.insert(autumn, :open)
  for quarter in [summer, autumn] { enter(edit sample, (quarter, "alder", 1), "ann") }
  sample
}

fn enter(edit db: State, key: EntryKey, by: Str, counts: List<Count> = [1, 2, 3, 4, 5]) {
  db.entries.put(key, Private(key.1, Entry { tally: tally_of(counts), by, at: Moment.epoch() }))
}

// Returns the name of the rule that stops this edit of the sample, or none if it's allowed.
fn broken_rule(user_id: Str, role: Role, make_edit: fn(edit State)) -> Text? {
  before = sample_state()
  var after = copy before, tx = saved_state.fake_tx(user_id, Moment.epoch(), role.rank())
  make_edit(edit after)
  saved_state.run_rules(before, after, edit tx)
  tx.broken_rule.map(rule => "{rule.text()}")
}

test "only an analyst can set someone else's name" {
  expect broken_rule("ann", :manager, db => db.names.put("ann", "Ann")) is none
  expect broken_rule("ida", :analyst, db => db.names.put("ann", "Ann")) is none
  expect broken_rule("bo", :manager, db => db.names.put("ann", "Ann"))
    == "only an analyst can set someone else's name"
}

test "only an analyst sets up a chain" {
  (id, chain) = (each("alder", "cedar"), Chain { name: "Cedar", scale: out_of_five })
  expect broken_rule("ida", :analyst, db => db.chains.put(id, chain)) is none
  expect broken_rule("ann", :manager, db => db.chains.put(id, chain))
    == "only an analyst sets up a chain"
}

test "only an analyst says who manages a chain" {
  rule = "only an analyst says who manages a chain"
  expect broken_rule("ida", :analyst, db => db.managers.put("ann", "birch")) is none
  expect broken_rule("ann", :manager, db => db.managers.put("ann", "birch")) == rule
  expect broken_rule("ann", :manager, db => db.managers.remove("bo")) == rule
}

test "a manager's chain exists, and stays" {
  expect broken_rule("ida", :analyst, db => db.managers.put("ann", "cedar"))
    == "a manager's chain exists"
  expect broken_rule("ida", :analyst, db => db.chains.remove("alder")) == "a chain is never removed"
}

test "only an analyst opens or closes a quarter" {
  rule = "only an analyst opens or closes a quarter"
  winter = Quarter { year: 2027, number: 1 }
  expect broken_rule("ida", :analyst, db => db.quarters.put(winter, :open)) is none
  expect broken_rule("ida", :analyst, db => db.quarters.put(autumn, closed)) is none
  expect broken_rule("ann", :manager, db => db.quarters.put(winter, :open)) == rule
  expect broken_rule("ann", :manager, db => db.quarters.put(autumn, closed)) == rule
}

test "a closed quarter stays closed" {
  rule = "a closed quarter stays closed"
  expect broken_rule("ida", :admin, db => db.quarters.put(summer, :open)) == rule
  expect broken_rule("ida", :admin, db => db.quarters.remove(summer)) == rule
}

test "only a chain's own manager changes its counts" {
  rule = "only a chain's own manager changes its counts"
  expect broken_rule("ann", :manager, db => enter(edit db, (autumn, "alder", 2), "ann")) is none
  expect broken_rule("bo", :manager, db => enter(edit db, (autumn, "alder", 2), "bo")) == rule
  expect broken_rule("cy", :manager, db => enter(edit db, (autumn, "alder", 2), "cy")) == rule
  expect broken_rule("ann", :analyst, db => enter(edit db, (autumn, "alder", 2), "ann")) == rule
}

test "counts change only while their quarter is open" {
  quarter = each(summer, Quarter { year: 2020, number: 1 })
  expect broken_rule("ann", :manager, db => enter(edit db, (quarter, "alder", 2), "ann"))
    == "counts change only while their quarter is open"
}

test "every save of counts is kept" {
  rule = "every save of counts is kept"
  key = (autumn, Text("alder"), 1)
  expect broken_rule("ann", :manager, db => db.entries.remove(key)) == rule
  expect broken_rule("ann", :manager, db => enter(edit db, key, "ann", counts: [5, 4, 3, 2, 1]))
    == rule
}

test "counts are saved on their chain's scale, in the saver's name" {
  rule = "counts are saved on their chain's scale, in the saver's name"
  key = (autumn, Text("alder"), 2)
  expect broken_rule("ann", :manager, db => enter(edit db, key, "ann", counts: [1, 2, 3])) == rule
  expect broken_rule("ann", :manager, db => enter(edit db, key, "bo")) == rule
}

test "saves are numbered from 1, with no gaps" {
  rule = "saves are numbered from 1, with no gaps"
  for number in [-1, 0, 3] {
    expect broken_rule("ann", :manager, db => enter(edit db, (autumn, "alder", number), "ann"))
      == rule
  }

  expect broken_rule("bo", :manager, db => enter(edit db, (autumn, "birch", 2), "bo")) == rule
  expect broken_rule("bo", :manager, db => enter(edit db, (autumn, "birch", 1), "bo")) is none
}

test "a quarter that has counts isn't removed" {
  expect broken_rule("ida", :analyst, db => db.quarters.remove(autumn))
    == "a quarter that has counts isn't removed"
}
