// The scale starts at `lowest`, and has as many marks as there are counts.
pub fn totals_of(counts: List<Total>, lowest: Int = 1) -> Totals {
  Totals { scale: Scale { lowest, highest: lowest + counts.size - 1 }, counts }
}

test "the guests are split around each mark" {
  totals = totals_of([10, 0, 30, 100, 60])
  expect totals.split(1) == Split { below: 0, at: 10, above: 190 }
  expect totals.split(2) == Split { below: 10, at: 0, above: 190 }
  expect totals.split(4) == Split { below: 40, at: 100, above: 60 }
  expect totals.split(5) == Split { below: 140, at: 60, above: 0 }
}

test "a scale that starts at 0 has its first count there" {
  totals = totals_of([1, 2, 5], lowest: 0)
  expect totals.split(1) == Split { below: 1, at: 2, above: 5 }
  expect totals.average() == "1.50"
}

test "the average is rounded to the nearest hundredth" {
  expect totals_of([10, 0, 30, 100, 60]).average() == "4.00"
  expect totals_of([1, 2]).average() == "1.67"
  expect totals_of([199, 1]).average() == "1.01"
  expect totals_of(List.filled(11, Total(12 * 99_999_999)), lowest: 0).average() == "5.00"
}

test "a share is rounded to a tenth, but never to none or all" {
  expect [percent(1, 3), percent(2, 3), percent(1, 16)] == ["33.3%", "66.7%", "6.3%"]
  expect [percent(0, 7), percent(7, 7)] == ["0.0%", "100.0%"]
  expect [percent(1, 5000), percent(4999, 5000)] == ["<0.1%", ">99.9%"]
}

test "the commonest mark is the lowest of those that tie" {
  expect totals_of([10, 20, 40, 70, 60]).commonest() == 4
  expect totals_of([10, 35, 35]).commonest() == 2
  expect totals_of([7, 7, 7], lowest: 0).commonest() == 0
  expect totals_of([0, 0, 1]).commonest() == 3
}
