import calls { Seen }
import server/scenarios { TestClient }
import ../share/quarter { q3, q4 }
import ./counts
import ./helpers/accounts { invited }
import ./helpers/group { small_group }
import ./main { play }
import ./quarters

with scenarios

fn compared(person: TestClient, first: Quarter?, last: Quarter? = none) -> Comparison? {
  match person.send(Server.comparison.of_span(first, last)) {
    :compared(found) => found
    :no_choices => none
    :own_chain_retired => panic("no chain is retired here")
  }
}

// From the oldest.
fn quarters_shown(person: TestClient, quarter: Quarter? = none) -> List<Quarter> {
  found = compared(person, quarter) else return []
  (found.earlier + found.remaining).map(it => it.quarter)
}

fn period_of(person: TestClient, quarter: Quarter) -> Period {
  [only] = (compared(person, quarter)?.remaining else []) else panic("it isn't one quarter")
  only
}

test "a manager compares a quarter only once it's closed, and only if they have a chain" {
  play(() => {
    (group, (newcomer, _)) = (small_group(), invited("new"))
    group.ann.save([1, 2, 3, 4, 5])
    expect quarters_shown(group.ida) == [q4] and quarters_shown(group.bo.client).is_empty()
    expect quarters_shown(group.bo.client, q4) fails e
      and e.message == "Q4 2026 isn't ready for you to compare."

    group.close()
    shown = period_of(group.bo.client, q4)
    expect shown.chains.map(it => it.name) == ["Alder"] and shown.awaited.is_empty()
    expect shown.chains[0].totals.counts == [1, 2, 3, 4, 5]
    expect group.bo.client.send(Server.counts.sheet(q4, group.ann.chain_id)) fails _
    expect quarters_shown(newcomer).is_empty()
    expect quarters_shown(newcomer, q4) fails e and e.kind is :not_found
  })
}

test "the newest quarter with two chains comes up first, and withdrawn counts are left out" {
  play(() => {
    group = small_group()
    group.ida.send(Server.quarters.open(q3))
    for quarter in [q3, q4] {
      group.ann.save([1, 2, 3, 4, 5], quarter)
      group.bo.save(List.filled(11, 7), quarter)
    }

    expect quarters_shown(group.ida) == [q3, q4]
    group.bo.client.send(Server.counts.withdraw(q4, group.bo.chain_id, Seen.of(1)))
    expect quarters_shown(group.ida) == [q3]
    expect period_of(group.ida, q4).awaited == ["Birch"]
  })
}

test "a span is refused for either end, before it's found to be backward" {
  play(() => {
    group = small_group()
    group.ida.send(Server.quarters.open(q3))
    group.ann.save([1, 2, 3, 4, 5], q3)
    group.close(quarter: q3)
    (first, last) = each((q3, q4), (q4, q3))
    expect compared(group.ann.client, first, last) fails e
      and e.message == "Q4 2026 isn't ready for you to compare."
  })
}

test "a span whose ends are the same is that one quarter" {
  play(() => {
    group = small_group()
    group.ida.send(Server.quarters.open(q3))
    for quarter in [q3, q4] { group.ann.save([1, 2, 3, 4, 5], quarter) }
    alone = compared(group.ida, q4) else panic("there are choices")
    expect alone.chains.map(it => it.used) == [[q4]] and alone.earlier.map(it => it.quarter) == [q3]
    expect compared(group.ida, q4, q4) == alone
  })
}
