// Several quarters, in words.
import ../../share/quarter { Quarter }

// As in "Q1 2026, Q3 2026 and Q4 2026".
pub fn in_full(quarters: [Quarter]) -> Text { listed(quarters.map(it => it.label())) }

// As in "Q1, Q3 and Q4 2026" or "Q1 2024 to Q2 2025 and Q4 2025". `quarters` begins with the
// oldest. A range never passes over a quarter that isn't among them.
pub fn in_short(quarters: [Quarter]) -> Text {
  newest = quarters.last() else return ""
  is_one_year = quarters.all(it => it.year == newest.year)
  parts = runs(quarters).flat_map(run => {
    names = run.map(it => if is_one_year and it != newest { "Q{it.number}" } else { it.label() })
    if names.size >= 3 { ["{names[0]} to {names[names.size - 1]}"] } else { names }
  })

  listed(parts)
}

// Groups the quarters that follow one another.
fn runs(quarters: [Quarter]) -> List<List<Quarter>> {
  var found = List<List<Quarter>>()
  for i, quarter in quarters {
    if i == 0 or quarter.previous() != quarters[i - 1] { found.push([]) }
    found[found.size - 1].push(quarter)
  }

  found
}

fn listed(parts: [Text]) -> Text {
  last = parts.last() else return ""
  if parts.size == 1 { last } else { "{parts[..parts.size - 1].join(", ")} and {last}" }
}
