import ./quarter { q1, q2, q3, q4 }
import ./tally { Count, tally_of }

// The first is for Q1 2026.
fn pooled(tallies: [Tally?]) -> PooledChain? {
  pool("id", "Alder", List.filled_by(tallies.size, i => Report {
    quarter: Quarter { year: 2026 + i / 4, number: i % 4 + 1 },
    tally: tallies[i],
  }))
}

test "counts are added mark for mark, over the quarters that have some" {
  chain = pooled([tally_of([1, 2, 3]), none, tally_of([100, 0, 20]), none]) else panic("absent")
  expect chain.totals.counts == [101, 2, 23] and chain.used == [q1, q3]
  expect chain.gaps == [q2, q4].map(quarter => Gap { quarter, scale: none })
}

test "a chain with no counts at all is absent" {
  expect pooled([none, none]) is none and pooled([]) is none
}

test "a chain is pooled on its newest scale, including from before it tried another" {
  ten = tally_of(List.filled(10, Count(1)))
  chain =
    pooled([tally_of([1, 2, 3, 4, 5]), ten, tally_of([5, 4, 3, 2, 1]), none]) else panic("absent")
  expect chain.totals.counts == [6, 6, 6, 6, 6] and chain.used == [q1, q3]
  expect chain.gaps[0] == Gap { quarter: q2, scale: ten.scale }
}

test "scales differ if either end does, even with as many marks" {
  newest = tally_of(List.filled(10, Count(1)))
  older = tally_of(List.filled(each(10, 11), Count(7)), lowest: 0)
  expect pooled([older, newest])?.totals == newest.totals()
}

test "twelve of the largest counts add up exactly" {
  full: Tally? = tally_of(List.filled(11, Count(99_999_999)), lowest: 0)
  totals = pooled(List.filled(12, full))?.totals else panic("absent")
  expect totals.counts[10] == 1_199_999_988 and totals.guests() == 13_199_999_868
}
