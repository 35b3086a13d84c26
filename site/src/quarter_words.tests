fn short(texts: Str) -> Text {
  in_short(texts.split_text(" ").filter_map(it => Quarter.read(it)))
}

test short {
  "2026-Q2"                         => "Q2 2026"
  "2026-Q1 2026-Q2"                 => "Q1 and Q2 2026"
  "2026-Q1 2026-Q3 2026-Q4"         => "Q1, Q3 and Q4 2026"
  "2026-Q1 2026-Q2 2026-Q3 2026-Q4" => "Q1 to Q4 2026"
  "2025-Q4 2026-Q1"                 => "Q4 2025 and Q1 2026"
  "2024-Q1 2025-Q2 2026-Q3"         => "Q1 2024, Q2 2025 and Q3 2026"
  "2024-Q4 2025-Q1 2025-Q2 2025-Q4" => "Q4 2024 to Q2 2025 and Q4 2025"
}
