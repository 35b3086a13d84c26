// Takes generated steps on the server, and on a plain model that's written from NOTES.md. They have
// to accept the same steps, show each person the same counts, list the same managers, and send the
// same mail.
import calls { CallError, Edit, Seen }
import server/scenarios { TestClient, checkpoint, kill, start, wait }
import ../share/pooling { Gap, PooledChain }
import ../share/quarter { q2, q3, q4, Quarter }
import ../share/scale { Scale }
import ../share/totals { Total, Totals }
import ../share/typed_counts { MarkCount }
import ./chains { Details }
import ./comparison
import ./comparison { LeftOut }
import ./counts
import ./helpers/accounts { signed_in }
import ./helpers/group { chain_named, closing, Group, small_group }
import ./helpers/inbox { mail_to, mailed, translations }
import ./main { play }
import ./people
import ./quarters { Standing }
import ./roles { Role }

// Ann begins as Alder's manager, and Bo as Birch's. Each goes on trying to change that chain.
type Who = ann | bo
type Hotel = alder | birch

// A scene takes place in Q1 2027.
table When | quarter: Quarter {
  oldest   | q2
  earlier  | q3
  latest   | q4
  future   | Quarter { year: 2027, number: 2 }
}

table Name | text: Str | lower: Str {
  shouted  | "BIRCH"   | "birch"
  fresh    | "Cedar"   | "cedar"
}

type Guests = Int where 0 <= it <= 2

type Step =
  | save(Who, When, Guests)
  | withdraw(Who, When)
  | open(When)
  | close(When)
  | remove(When)
  | rescale(Hotel)
  | retire_or_restore(Hotel)
  | rename(Hotel, Name)
  | assign(Who, Hotel?)
  | promote_or_demote(Who)
  | disable_or_enable(Who)
  | crash
  | wait_20_minutes

type Steps = List<Step> where it.size <= 24

data Person { hotel: Hotel?, is_analyst: Bool = false, is_disabled: Bool = false }

data Model {
  people: List<Person> = [Person { hotel: :alder }, Person { hotel: :birch }],
  hotels: List<Details> = [chain_named("Alder"), chain_named("Birch", 0, 10)],
  is_open: Map<When, Bool> = Map(),  // for each quarter that's been opened

  minute: Int = 0,

  // Every save and its minute, from the oldest. A withdrawal is empty.
  saves: List<(When, Hotel, List<Int>, Int)> = [],
}

fn home(who: Who) -> Hotel { Hotel.all[Int(who)] }

fn Model.counts(self, when: When, hotel: Hotel) -> List<Int> {
  @saves.last_where(it => it.0 == when and it.1 == hotel)?.2 else []
}

fn Model.may_count(self, who: Who, when: When) -> Bool {
  @people[Int(who)].hotel == home(who)
    and @is_open.get(when) == true
    and not @hotels[Int(home(who))].is_retired
}

fn Model.is_within_limit(self, who: Who, when: When, guests: List<Int>) -> Bool {
  counted = @saves.count(it => it.0 == when and it.1 == home(who) and @minute - it.3 < 60)
  counted < 100 or @counts(when, home(who)) == guests
}

fn Model.record(edit self, who: Who, when: When, guests: List<Int>) {
  if @counts(when, home(who)) != guests { @saves.push((when, home(who), guests, @minute)) }
}

// The lowest mark has `guests`, the next has twice as many, and so on.
fn Model.typed(self, who: Who, guests: Guests) -> List<Int> {
  scale = @hotels[Int(home(who))].scale
  List.filled_by(scale.highest - scale.lowest + 1, i => (i + 1) * guests)
}

fn changed(details: Details, step: Step) -> Details {
  match step {
    :rescale(_) => {
      Details { ..details, scale: Scale { ..details.scale, lowest: 1 - details.scale.lowest } }
    }
    :rename(_, name) => Details { ..details, typed_name: name.text }
    else => Details { ..details, is_retired: not details.is_retired }
  }
}

fn Model.allows(self, step: Step) -> Bool {
  match step {
    :save(who, when, guests) => {
      @may_count(who, when) and guests > 0 and @is_within_limit(who, when, @typed(who, guests))
    }
    :withdraw(who, when) => @may_count(who, when) and @is_within_limit(who, when, [])
    :open(when) => when is not :future and not @is_open.has(when)
    :close(when) => @is_open.get(when) == true and @saves.any(it => it.0 == when)
    :remove(when) => @is_open.get(when) == true and @saves.all(it => it.0 != when)
    :rescale(hotel) =>
      @is_open.all((when, is_open) => not is_open or @counts(when, hotel).is_empty())
    :rename(hotel, name) => @hotels[1 - Int(hotel)].typed_name.lower_ascii() != name.lower
    :assign(who, hotel) => {
      hotel is none or not (@people[Int(who)].is_analyst or @people[Int(who)].is_disabled)
    }
    :retire_or_restore(_) | :promote_or_demote(_) | :disable_or_enable(_) => true
    :crash | :wait_20_minutes => true
  }
}

fn Model.apply(edit self, step: Step) {
  match step {
    :save(who, when, guests) => @record(who, when, @typed(who, guests))
    :withdraw(who, when) => @record(who, when, [])
    :open(when) => @is_open[when] = true
    :close(when) => @is_open[when] = false
    :remove(when) => _ = @is_open.swap_remove(when)
    :rescale(hotel) | :retire_or_restore(hotel) | :rename(hotel, _) => {
      @hotels[Int(hotel)] = changed(@hotels[Int(hotel)], step)
    }
    :assign(who, hotel) => @people[Int(who)].hotel = hotel
    :promote_or_demote(who) => {
      was = copy @people[Int(who)]
      @people[Int(who)] = Person { ..was, hotel: none, is_analyst: not was.is_analyst }
    }
    :disable_or_enable(who) => {
      was = copy @people[Int(who)]
      @people[Int(who)] = Person { ..was, hotel: none, is_disabled: not was.is_disabled }
    }
    :crash => {}
    :wait_20_minutes => @minute += 20
  }
}

fn Model.has_retired_chain(self, person: Person) -> Bool {
  person.hotel is some(hotel) and @hotels[Int(hotel)].is_retired
}

// The counts of each chain that has some, or none if the person may not compare that quarter.
fn Model.compared(self, person: Person, when: When) -> List<List<Int>>? {
  is_open = try @is_open.get(when)
  if person.is_disabled or @has_retired_chain(person) { return none }
  if not person.is_analyst and (is_open or person.hotel is none) { return none }
  by_name = Hotel.all.sorted_by(hotel => @hotels[Int(hotel)].typed_name.lower_ascii())
  by_name.map(hotel => @counts(when, hotel)).filter(it => not it.is_empty())
}

// A scale here is told by its number of marks, since only its lowest mark ever changes.
fn Model.scale(self, when: When, hotel: Hotel) -> Scale? {
  (marks, highest) = (@counts(when, hotel).size, @hotels[Int(hotel)].scale.highest)
  if marks == 0 { none } else { Scale { lowest: highest + 1 - marks, highest } }
}

// Goes back from the newest quarter, and keeps to the first scale that it meets.
fn Model.pooled(self, remaining: [When], hotel: Hotel, id: Str) -> PooledChain? {
  var scale: Scale? = none, sums = List<Int>(), used = List<Quarter>(), gaps = List<Gap>()
  for when in remaining.reversed() {
    if scale is none {
      scale = @scale(when, hotel)
      sums = List.filled(@counts(when, hotel).size, 0)
    }

    if scale is not none and @scale(when, hotel) == scale {
      for i, guests in @counts(when, hotel) { sums[i] += guests }
      used.insert(0, when.quarter)
    } else {
      gaps.insert(0, Gap { quarter: when.quarter, scale: @scale(when, hotel) })
    }
  }

  totals = Totals { scale: try scale, counts: sums.map(it => Total(it)) }
  PooledChain { id, name: @hotels[Int(hotel)].typed_name, totals, used, gaps }
}

// What an analyst goes by in closing a quarter: its saves, and the chains that it would be without.
fn Model.standing(self, when: When) -> Standing {
  missing = Hotel.all.filter(it => @counts(when, it).is_empty() and not @hotels[Int(it)].is_retired)
  Standing {
    quarter_save_count: @saves.count(it => it.0 == when),
    missing: missing
      .map(it => Text(@hotels[Int(it)].typed_name))
      .sorted_by(it => it.lower_ascii())
      .join(", "),
  }
}

// The names of those who can sign in and enter a chain's counts.
fn Model.managers(self, hotel: Hotel) -> List<Text> {
  Who.all.filter(who => @people[Int(who)] == Person { hotel }).map(who => Text(who.name))
}

// Each guest's mark, from the lowest up.
fn Model.guests(self, when: When, hotel: Hotel) -> List<Int> {
  var marks = List<Int>()
  scale = @scale(when, hotel) else return marks
  for i, count in @counts(when, hotel) { marks.append(List.filled(count, scale.lowest + i)) }
  marks
}

data Mail { to: Text, subject: Text, lines: List<Text> }

// The mail that a person gets when a quarter closes, if any.
fn Model.mail(self, who: Who, when: When) -> Mail? {
  person = @people[Int(who)]
  hotel = try person.hotel
  ours = @guests(when, hotel)
  mark = try ours.min_by(mark => (-ours.count(it => it == mark), mark))
  (other, subject) = (
    Hotel.all[1 - Int(hotel)],
    "{@hotels[Int(hotel)].typed_name}'s results for {when.quarter.label()}",
  )
  theirs = @guests(when, other)
  if theirs.is_empty() or @has_retired_chain(person) {
    return Mail { to: who.name, subject, lines: [] }
  }

  // Their guest who stands as far along the line as the middle of ours with that mark.
  twice_middle = 2 * ours.count(it => it < mark) + ours.count(it => it == mark)
  equivalent = theirs[(twice_middle * theirs.size).ceil_div(2 * ours.size) - 1]
  scale = try @scale(when, other)
  flag = if theirs.size < 100 { " (only {theirs.size} guests)" } else { "" }
  line = "{@hotels[Int(other)].typed_name}: {equivalent} on {scale.lowest} to {scale.highest}{flag}"
  Mail { to: who.name, subject, lines: [line] }
}

// ## The server's side

fn id_of(group: Group, hotel: Hotel) -> Text { [group.ann, group.bo][Int(hotel)].chain_id }

fn form(scale: Scale, guests: [Int]) -> List<MarkCount> {
  scale.marks().map(mark => MarkCount { mark, guests: guests.get(mark - scale.lowest) })
}

// Sends the step from a screen that shows what the model has.
fn send(edit group: Group, admin: TestClient, model: Model, step: Step) fails CallError {
  managers = [copy group.ann, copy group.bo]
  match step {
    :save(who, when, guests) => {
      (manager, scale) = (managers[Int(who)], model.hotels[Int(home(who))].scale)
      typing =
        Edit.of(form(scale, model.counts(when, home(who))), form(scale, model.typed(who, guests)))
      _ = manager.client.send(Server.counts.save(when.quarter, manager.chain_id, typing))
    }
    :withdraw(who, when) => {
      seen = Seen.of(Int(model.saves.count(it => it.0 == when and it.1 == home(who))))
      manager = managers[Int(who)]
      manager.client.send(Server.counts.withdraw(when.quarter, manager.chain_id, seen))
    }
    :open(when) => group.ida.send(Server.quarters.open(when.quarter))
    :close(when) =>
      group.ida.send(Server.quarters.close(when.quarter, Seen.of(model.standing(when))))
    :remove(when) => group.ida.send(Server.quarters.remove(when.quarter))
    :rescale(hotel) | :retire_or_restore(hotel) | :rename(hotel, _) => {
      was = model.hotels[Int(hotel)]
      _ = group.ida.send(
        Server.chains.update(id_of(group, hotel), Edit.of(was, changed(was, step)))
      )
    }
    :assign(who, hotel) => {
      was = model.people[Int(who)].hotel.map(it => id_of(group, it))
      moving = Edit.of(was, hotel.map(it => id_of(group, it)))
      _ = group.ida.send(Server.people.assign(managers[Int(who)].id, moving))
    }
    :promote_or_demote(who) => {
      role: Role = if model.people[Int(who)].is_analyst { :manager } else { :analyst }
      admin.send(Server.people.set_role(managers[Int(who)].id, role))
    }
    :disable_or_enable(who) => {
      was_disabled = model.people[Int(who)].is_disabled
      admin.send(Server.people.set_disabled(managers[Int(who)].id, not was_disabled))
      edit manager = if who is :ann { group.ann } else { group.bo }
      if was_disabled { manager.client = signed_in(who.name) }
    }
    :crash => {
      kill()
      start([])
    }
    :wait_20_minutes => wait(20m)
  }
}

fn is_by_someone_disabled(model: Model, step: Step) -> Bool {
  match step {
    :save(who, _, _) | :withdraw(who, _) => model.people[Int(who)].is_disabled
    else => false
  }
}

fn is_accepted(edit group: Group, admin: TestClient, model: Model, step: Step) -> Bool {
  send(edit group, admin, model, step) catch e {
    expect if is_by_someone_disabled(model, step) {
      e.kind is :signed_out
    } else {
      e.kind is :invalid | :forbidden | :not_found
    }

    return false
  }

  true
}

fn take_step(edit group: Group, admin: TestClient, edit model: Model, step: Step) {
  expect is_accepted(edit group, admin, model, step) == model.allows(step)
  if model.allows(step) { model.apply(step) }
}

fn compared(client: TestClient, model: Model, person: Person, when: When) -> List<List<Int>>? {
  outcome = client.send(Server.comparison.of_span(when.quarter)) catch e {
    expect not model.has_retired_chain(person)
    expect if person.is_disabled { e.kind is :signed_out } else { e.kind is :not_found }
    return none
  }

  expect (outcome is :own_chain_retired) == model.has_retired_chain(person)
  if outcome is :own_chain_retired { return none }
  :compared(found) = outcome else panic("a quarter that's asked for is compared or refused")
  expect found.remaining.map(it => it.chains) == [found.chains]
  found.chains.map(chain => chain.totals.counts.map(count => Int(count)))
}

fn listed_managers(group: Group, hotel: Hotel) -> List<Text> {
  listed = group.ida.send(Server.chains.list()).filter(it => it.id == id_of(group, hotel))
  listed[0].managers.sorted()
}

test "the server agrees with a plain model of NOTES.md" (steps: Steps) with scenarios {
  set_time_limit(2m)
  play(() => {
    var group = small_group(), model = Model {}
    admin = signed_in("admin")
    model.is_open[:latest] = true
    first: List<Step> = [
      :open(:oldest), :open(:earlier), :save(:ann, :latest, 1), :save(:bo, :earlier, 2),
    ]
    for step in first + steps {
      take_step(edit group, admin, edit model, step)
      for hotel in Hotel.all {
        expect listed_managers(group, hotel) == model.managers(hotel)
      }

      readers = [
        (group.ida, Person { hotel: none, is_analyst: true }),
        (group.ann.client, model.people[0]),
        (group.bo.client, model.people[1]),
      ]
      for (client, person) in readers {
        for when in [When.oldest, :earlier, :latest] {
          expect compared(client, model, person, when) == model.compared(person, when)
        }
      }
    }
  })
}

fn expect_span(group: Group, client: TestClient, model: Model, person: Person, ends: (When, When)) {
  (first, last) = ends
  may_compare = [first, last].all(end => model.compared(person, end) is not none)
  outcome = client.send(Server.comparison.of_span(first.quarter, last.quarter)) catch e {
    expect not may_compare and not model.has_retired_chain(person)
    expect if person.is_disabled { e.kind is :signed_out } else { e.kind is :not_found }
    return
  }

  expect (outcome is :own_chain_retired) == model.has_retired_chain(person)
  if outcome is :own_chain_retired { return }
  :compared(found) = outcome else panic("a span that's asked for is compared or refused")
  expect may_compare and found.earlier.is_empty()
  span = When.all.filter(it => Int(first) <= Int(it) <= Int(last))
  remaining = span.filter(it => model.compared(person, it) is not none)
  by_name = Hotel.all.sorted_by(hotel => model.hotels[Int(hotel)].typed_name.lower_ascii())
  expect found.chains == by_name.filter_map(it => model.pooled(remaining, it, id_of(group, it)))
  expect found.remaining.map(it => it.quarter) == remaining.map(it => it.quarter)
  expect found.left_out == span
    .filter(it => not remaining.has(it))
    .map(it => LeftOut { quarter: it.quarter, is_open: model.is_open.has(it) })
}

test "the server pools a span as the model does" (steps: Steps) with scenarios {
  set_time_limit(2m)
  play(() => {
    var group = small_group(), model = Model {}
    admin = signed_in("admin")
    model.is_open[:latest] = true

    // A manager can compare the two ends from the start, and Birch has changed its scale between.
    first: List<Step> = [
      :open(:oldest), :save(:ann, :oldest, 1), :save(:bo, :oldest, 2), :close(:oldest),
      :rescale(:birch), :save(:ann, :latest, 2), :close(:latest), :open(:earlier),
      :save(:bo, :earlier, 1), :save(:ann, :earlier, 1),
    ]
    spans: List<(When, When)> = [
      (:oldest, :latest), (:oldest, :earlier), (:earlier, :latest), (:latest, :oldest),
    ]
    for step in first + steps {
      take_step(edit group, admin, edit model, step)
      for ends in spans {
        expect_span(group, group.ida, model, Person { hotel: none, is_analyst: true }, ends)
        expect_span(group, group.ann.client, model, model.people[0], ends)
      }
    }
  })
}

test "the server agrees with the model when a chain is at its limit of saves" (steps: Steps)
    with scenarios {
  set_time_limit(2m)
  play(() => {
    var group = small_group(), model = Model {}
    admin = signed_in("admin")
    model.is_open[:latest] = true
    one: Step = :save(:ann, :latest, 1)
    two: Step = :save(:ann, :latest, 2)

    // Ann makes two saves, two more 20 minutes later, and 94 after another 20.
    first: List<Step> = [:open(:earlier), one, two, :wait_20_minutes, one, two, :wait_20_minutes]
    burst = List.filled_by(94, i => if i % 2 == 0 { one } else { two })

    // Few generated steps are her saves, so she tries two after each.
    for step in first + burst + steps.flat_map(step => [step, one, two]) {
      take_step(edit group, admin, edit model, step)
    }

    expect group.ida.send(Server.counts.sheet(q4, group.ann.chain_id)).chain_save_count
      == model.saves.count(it => it.0 is :latest and it.1 is :alder)
  })
}

test "a quarter is closed from an old screen only if it stands as it did then" (
  earlier: Steps,
  meanwhile: [Step; 3],
) with scenarios {
  set_time_limit(2m)
  play(() => {
    var group = small_group(), model = Model {}
    admin = signed_in("admin")
    model.is_open[:latest] = true
    first: List<Step> = [:save(:ann, :latest, 1)]
    for step in first + earlier { take_step(edit group, admin, edit model, step) }
    if not model.allows(:close(:latest)) { return }

    (from_old_screen, was) = (closing(group.ida), model.standing(:latest))
    for step in meanwhile { take_step(edit group, admin, edit model, step) }
    reply = group.ida.post_call(from_old_screen)
    expect (reply.status() < 300)
      == (model.allows(:close(:latest)) and model.standing(:latest) == was)
  })
}

test "the server sends the mail that the model does, and no other" (steps: Steps) with scenarios {
  set_time_limit(2m)
  play(() => {
    var group = small_group(), model = Model {}
    admin = signed_in("admin")
    model.is_open[:latest] = true
    first: List<Step> = [
      :open(:earlier), :save(:ann, :latest, 1), :save(:bo, :latest, 2), :save(:bo, :earlier, 1),
    ]
    last: List<Step> = [:close(:latest), :close(:earlier), :close(:oldest)]
    for step in first + steps + last {
      expected: List<Mail> = if step is :close(when) and model.allows(step) {
        Who.all.filter_map(who => model.mail(who, when))
      } else {
        []
      }

      since = checkpoint()
      take_step(edit group, admin, edit model, step)
      sent = mailed(since, after: 1s).map(to => {
        mail = mail_to(to, since)
        Mail { to, subject: mail.header("subject"), lines: translations(mail) }
      })

      expect sent == expected
    }
  })
}
