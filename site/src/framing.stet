// The page says more about a span of several quarters than about one. No other file of the page
// tells the two apart.
import ../../src/comparison { Comparison }

pub type Download = marks_only | with_basis

pub data Framing {
  when: Text,             // what a title calls the quarter or the span
  names_quarters: Bool,   // whether each chain and each list of missing ones says which it's for
  has_span_column: Bool,  // whether Over time ends with the whole span
  download: Download,
}

pub fn Framing.of(compared: Comparison) -> Framing {
  label = compared.span.label()
  if compared.span.is_one_quarter() {
    when = if compared.remaining.any(it => it.is_open) { "{label} (open)" } else { label }
    Framing { when, names_quarters: false, has_span_column: false, download: :marks_only }
  } else {
    Framing { when: label, names_quarters: true, has_span_column: true, download: :with_basis }
  }
}
