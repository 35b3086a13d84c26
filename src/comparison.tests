import calls { Seen }
import server/scenarios { TestClient }
import ../share/quarter { q3, q4 }
import ./helpers/accounts { invited }
import ./helpers/group { small_group }
import ./main { play }
import ./quarters

with scenarios

fn quarters_shown(person: TestClient, quarter: Quarter? = none) -> List<Quarter> {
  person.send(Server.comparison.around(quarter)).periods.map(it => it.quarter)
}

test "a manager compares a quarter only once it's closed, and only if they have a chain" {
  play(() => {
    (group, (newcomer, _)) = (small_group(), invited("new"))
    group.ann.save([1, 2, 3, 4, 5])
    expect quarters_shown(group.ida) == [q4] and quarters_shown(group.bo.client).is_empty()
    expect quarters_shown(group.bo.client, q4) fails e
      and e.message == "Q4 2026 isn't ready for you to compare."

    group.close()
    shown = group.bo.client.send(Server.comparison.around(q4)).periods[0]
    expect shown.chains.map(it => it.name) == ["Alder"] and shown.awaited.is_empty()
    expect shown.chains[0].tally.counts == [1, 2, 3, 4, 5]
    expect group.bo.client.send(Server.counts.sheet(q4, group.ann.chain_id)) fails _
    expect quarters_shown(newcomer).is_empty()
    expect quarters_shown(newcomer, q4) fails e and e.kind is :not_found
  })
}

test "the newest quarter with two chains comes up first, and withdrawn counts are left out" {
  play(() => {
    group = small_group()
    group.ida.send(Server.quarters.open(q3))
    for quarter in [q3, q4] {
      group.ann.save([1, 2, 3, 4, 5], quarter)
      group.bo.save(List.filled(11, 7), quarter)
    }

    expect quarters_shown(group.ida) == [q4, q3]
    group.bo.client.send(Server.counts.withdraw(q4, group.bo.chain_id, Seen.of(1)))
    expect quarters_shown(group.ida) == [q3]
    expect group.ida.send(Server.comparison.around(q4)).periods[0].awaited == ["Birch"]
  })
}

test "a span is refused for either end, before it's found to be backward" {
  play(() => {
    group = small_group()
    group.ida.send(Server.quarters.open(q3))
    group.ann.save([1, 2, 3, 4, 5], q3)
    group.close(quarter: q3)
    (first, last) = each((q3, q4), (q4, q3))
    expect group.ann.client.send(Server.comparison.around(first, last)) fails e
      and e.message == "Q4 2026 isn't ready for you to compare."
  })
}

test "a span whose ends are the same is that one quarter" {
  play(() => {
    group = small_group()
    group.ida.send(Server.quarters.open(q3))
    for quarter in [q3, q4] { group.ann.save([1, 2, 3, 4, 5], quarter) }
    alone = group.ida.send(Server.comparison.around(q4))
    expect alone.chains.map(it => it.used) == [[q4]] and alone.periods.size == 2
    expect group.ida.send(Server.comparison.around(q4, q4)) == alone
  })
}
