// Adding up a chain's counts over several quarters, so that every guest weighs the same.
import ./quarter { Quarter }
import ./scale { Mark, Scale }
import ./span { most_quarters }
import ./tally { Tally }
import ./totals { Total, Totals }

// A chain's current counts for a quarter, if it has any.
pub data Report { quarter: Quarter, tally: Tally? }

// A quarter that a chain's totals lack. It used that other scale then, or else has no counts.
pub data Gap { quarter: Quarter, scale: Scale? }

// `used` and `gaps` each begin with the oldest.
pub data PooledChain {
  key id: Text,
  name: Text,
  totals: Totals,
  used: List<Quarter>,
  gaps: List<Gap>,
}

// `reports` begins with the oldest. Returns none if the chain has no counts in any of them.
pub fn pool(id: Str, name: Str, reports: [Report]) -> PooledChain? {
  require reports.size <= most_quarters

  // A mark means something else on another scale, so those counts are never converted.
  scale = try reports.last_where(it => it.tally is not none)?.tally?.scale
  used = reports.filter(it => it.tally?.scale == scale)
  unused = reports.filter(it => it.tally?.scale != scale)
  counts = scale.marks().map(mark => Total(used.sum(it => guests_at(it.tally, mark))))
  PooledChain {
    id,
    name,
    totals: Totals { scale, counts },
    used: used.map(it => it.quarter),
    gaps: unused.map(it => Gap { quarter: it.quarter, scale: it.tally?.scale }),
  }
}

fn guests_at(tally: Tally?, mark: Mark) -> Int {
  counted = tally else return 0
  if counted.scale.has(mark) { counted.counts[mark - counted.scale.lowest] } else { 0 }
}
