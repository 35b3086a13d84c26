// Twelve made-up chains, for trying the translation before there are real counts. They exist only
// in the page, so they can never be mistaken for a manager's figures.
import ../../share/pooling
import ../../share/pooling { PooledChain, Report }
import ../../share/quarter { Quarter }
import ../../share/scale { Scale }
import ../../share/span { Span }
import ../../share/tally { Count, Tally }
import ../../src/comparison { Comparison, Period }

// `counts` begins at the mark `lowest`.
table Example | title: Str             | lowest: Int | counts: List<Int> {
  alpenhof    | "Alpenhof Lodges"      | 1           | [14, 31, 88, 240, 512, 395]
  bellamy     | "Bellamy Grand"        | 1           | [4, 3, 7, 11, 26, 48, 130, 410, 760, 905]
  cityline    | "Cityline Express"     | 1           | [310, 520, 1480, 2150, 940]
  driftwood   | "Driftwood Resorts"    | 0           | [22, 9, 18, 30, 44, 120, 165, 390, 720, 610, 680]
  elmstead    | "Elmstead Inns"        | 1           | [38, 66, 215, 690, 1010]
  fjord       | "Fjord & Fell"         | 1           | [9, 20, 41, 118, 260, 372, 190]
  gatehouse   | "Gatehouse Airport"    | 1           | [160, 140, 230, 340, 610, 790, 980, 720, 290, 130]
  harbor      | "Harbor House"         | 1           | [21, 48, 190, 820, 640]
  isola       | "Isola Boutique"       | 1           | [1, 2, 5, 21, 53]
  juniper     | "Juniper Suites"       | 0           | [12, 8, 15, 28, 52, 140, 230, 480, 530, 290, 150]
  kestrel     | "Kestrel Motor Lodges" | 1           | [190, 430, 1120, 560]
  lantern     | "Lantern Hostels"      | 1           | [95, 40, 52, 70, 115, 160, 290, 430, 380, 470]
}

// The quarters of 2026, from the newest, whose age is 0.
pub const quarters: List<Quarter> =
  List.filled_by(4, age => Quarter { year: 2026, number: 4 - age })

// What the server would send for these chains. Returns none if an end isn't one of their quarters.
pub fn comparison_for(span: Span) -> Comparison? {
  if not quarters.has(span.first) or not quarters.has(span.last) { return none }
  Comparison {
    choices: quarters,
    span,
    chains: pooled_over(span.quarters()),
    remaining: span.quarters().map(period),
    earlier: span.earlier_among(quarters).map(period),
  }
}

fn period(quarter: Quarter) -> Period {
  Period { quarter, is_open: false, chains: pooled_over([quarter]), awaited: [] }
}

fn pooled_over(chosen: [Quarter]) -> List<PooledChain> {
  Example.all.filter_map(chain => {
    reports = chosen.map(quarter => Report { quarter, tally: tally_at(chain, 4 - quarter.number) })
    pooling.pool(chain.name, chain.title, reports)
  })
}

// Going back in time, some chains' guests lean toward the low marks and others' toward the high.
fn tally_at(chain: Example, age: Int) -> Tally {
  size = chain.counts.size
  lean = F64(age * (Int(chain) % 5 - 2)) * 0.12
  counts = List.filled_by(size, i => {
    weight = 1.0 + lean * (2.0 * F64(i) / F64(size - 1) - 1.0)
    Count((F64(chain.counts[i]) * weight).to_int_clamped(0, 9999))
  })

  Tally { scale: Scale { lowest: chain.lowest, highest: chain.lowest + size - 1 }, counts }
}
