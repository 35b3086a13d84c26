import ./quarter { q1, q2, quarter_of }

fn span_of(first: Str, last: Str) -> Span {
  Span { first: quarter_of(first), last: quarter_of(last) }
}

test "a span has its two ends and the quarters between, across a new year too" {
  expect span_of("2025-Q3", "2026-Q2").quarters().map(it => "{it}")
    == ["2025-Q3", "2025-Q4", "2026-Q1", "2026-Q2"]
  expect span_of("9999-Q4", "9999-Q4").quarters() == [quarter_of("9999-Q4")]
}

test "a span has twelve quarters at most" {
  twelve = span_of("2024-Q1", "2026-Q4")
  expect twelve.fault() is none and twelve.quarters().size == 12
  longer = each(span_of("2023-Q4", "2026-Q4"), span_of("2000-Q1", "9999-Q4"))
  expect longer.fault() == :too_long and longer.quarters().is_empty()
}

test "a span can't be backward" {
  backward = each(span_of("2026-Q2", "2026-Q1"), span_of("2026-Q1", "2025-Q4"))
  expect backward.fault() == :backward and backward.quarters().is_empty()
}

test "one quarter comes with the five choices before it, and a span of several with none" {
  choices = span_of("2024-Q1", "2026-Q4").quarters().reversed().filter(it => it != q1)
  expect span_of("2026-Q3", "2026-Q3").earlier_among(choices)
    == span_of("2025-Q1", "2025-Q4").quarters() + [q2]
  expect span_of("2024-Q2", "2024-Q2").earlier_among(choices) == [quarter_of("2024-Q1")]
  expect span_of("2026-Q3", each("2026-Q4", "2026-Q2")).earlier_among(choices).is_empty()
}
