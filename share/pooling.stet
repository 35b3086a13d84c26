// Adding up a chain's counts over several quarters, so that every guest weighs the same.
import ./quarter { Quarter }
import ./scale { Mark, Scale }
import ./span { most_quarters }
import ./tally { Tally }
import ./totals { Total, Totals }
import ./translation

// A chain's current counts for a quarter, if it has any.
pub data Report { quarter: Quarter, tally: Tally? }

// A quarter that a chain's totals lack. It used that other scale then, or else has no counts.
pub data Gap { quarter: Quarter, scale: Scale? }

// `used` and `gaps` each begin with the oldest.
pub data PooledChain {
  key id: Text,
  name: Text,
  totals: Totals,
  used: List<Quarter>,
  gaps: List<Gap>,
}

// `reports` begins with the oldest. Returns none if the chain has no counts in any of them.
pub fn pool(id: Str, name: Str, reports: [Report]) -> PooledChain? {
  require reports.size <= most_quarters

  claim never panics
  claim (result is none) == every report in reports { report.tally is none }
  claim if result is some(chain) {
    chain.id == id and chain.name == name and is_pool_of(chain, reports)
  }

  // A mark means something else on another scale, so those counts are never converted.
  newest = try reports.last_where(it => it.tally is not none)?.tally
  scale = newest.scale
  used = reports.filter(it => it.tally?.scale == scale)
  unused = reports.filter(it => it.tally?.scale != scale)
  counts = List.filled_by(scale.size(), i => total_at(used, i))

  // The newest counts have a guest, so the totals do.
  prove any report in used { report.tally == newest }
  prove every i, count in newest.counts { counts[i] >= count }
  prove any count in newest.counts { count > 0 }

  PooledChain {
    id,
    name,
    totals: Totals { scale, counts },
    used: used.map(it => it.quarter),
    gaps: unused.map(it => Gap { quarter: it.quarter, scale: it.tally?.scale }),
  }
}

// Over any span, a mark is only ever translated to one that a real guest gave, on that same scale.
pub proof fn lands_on_a_given_mark(
  source: Totals,
  mark: Mark,
  target: PooledChain,
  reports: [Report],
) {
  require source.scale.has(mark) and is_pool_of(target, reports)

  spec scale = target.totals.scale
  spec index = translation.translate(source, mark, target.totals) - scale.lowest
  claim any report in reports {
    report.tally?.scale == scale and count_at(report.tally, index) > 0
  }

  prove 0 <= index < target.totals.counts.size and target.totals.counts[index] > 0
}

pub spec fn is_pool_of(chain: PooledChain, reports: [Report]) -> Bool {
  scale = chain.totals.scale
  used = reports.filter(it => it.tally?.scale == scale)
  unused = reports.filter(it => it.tally?.scale != scale)
  reports.last_where(it => it.tally is not none)?.tally?.scale == scale
    and chain.used == used.map(it => it.quarter)
    and chain.gaps == unused.map(it => Gap { quarter: it.quarter, scale: it.tally?.scale })
    and every i, total in chain.totals.counts { total == used.sum(it => count_at(it.tally, i)) }
}

// The count for a scale's lowest mark is at 0.
pub spec fn count_at(tally: Tally?, index: Int) -> Int {
  counted = tally else return 0
  if 0 <= index < counted.counts.size { counted.counts[index] } else { 0 }
}

// Adds up one mark's counts.
fn total_at(reports: [Report], index: Int) -> Total {
  require reports.size <= most_quarters

  claim never panics
  claim result == reports.sum(it => count_at(it.tally, index))
  claim every report in reports { result >= count_at(report.tally, index) }

  var total = 0
  for report in reports {
    if report.tally is some(tally) and tally.counts.get(index) is some(count) { total += count }
  }

  total
}
