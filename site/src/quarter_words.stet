// Several quarters, in words.
import ../../share/quarter { Quarter }

// As in "Q1 2026, Q3 2026 and Q4 2026".
pub fn in_full(quarters: [Quarter]) -> Text { listed(quarters.map(it => it.label())) }

fn listed(parts: [Text]) -> Text {
  last = parts.last() else return ""
  if parts.size == 1 { last } else { "{parts[..parts.size - 1].join(", ")} and {last}" }
}
