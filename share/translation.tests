import ./totals { Total, totals_of }

fn translate_all(source: Totals, target: Totals) -> List<Mark> {
  source.scale.marks().map(mark => translate(source, mark, target))
}

test "a mark goes to the one at the same place, and not the same fraction of the scale" {
  // The marks' places are 2.5%, 10%, 25%, 52.5% and 85%.
  five = totals_of([5, 10, 20, 35, 30])

  // The marks' stretches end at 1%, 2%, 4%, 7%, 12%, 20%, 40%, 70%, 90% and 100%.
  ten = totals_of([2, 2, 4, 6, 10, 16, 40, 60, 40, 20])
  expect translate_all(five, ten) == [3, 5, 7, 8, 9]
  expect translate_all(ten, five) == [1, 1, 1, 2, 2, 3, 3, 4, 5, 5]
  expect overlapping(five, 4, ten) == [7, 8]
  expect overlapping(five, 5, ten) == [9, 10]
}

test "a place that's exactly between two marks gets the lower one" {
  expect translate(totals_of([1, 2, 1]), 2, totals_of([5, 0, 0, 5])) == 1
  expect translate(totals_of([1, 2, 1]), 2, totals_of([49_999_999, 0, 0, 50_000_000])) == 4
}

test "a mark that nobody gave still translates, to one that somebody did" {
  (source, target) = (totals_of([0, 3, 0, 1, 0]), totals_of([0, 0, 1, 1, 0, 1, 0], lowest: 0))
  expect translate_all(source, target) == [2, 3, 5, 5, 5]
  expect overlapping(source, 3, target) == []
}

test "the largest counts don't overflow" {
  full = totals_of(List.filled(11, Total(12 * 99_999_999)), lowest: 0)
  expect translate_all(full, full) == full.scale.marks()
  expect overlapping(full, 10, full) == [10]
}

test "one guest in billions still decides a close case" {
  most = 12 * 99_999_999
  even = totals_of(List.filled(5, Total(most)))
  expect translate(even, 3, totals_of([most, 0, most])) == 1
  expect translate(even, 3, totals_of([most - 1, 0, most])) == 3
  expect overlapping(even, 3, totals_of([most, 1, most])) == [1, 2, 3]
}

type FewGuests = Int where 0 <= it <= 4

// Each guest's mark, in order, with every guest standing `copies` times.
fn line_of(chain: Totals, copies: Int) -> List<Int> {
  var line = List<Int>()
  for i, count in chain.counts {
    line.extend(List.filled(count * copies, chain.scale.lowest + i))
  }

  line
}

test "it agrees with lining up the guests and walking to the middle one" (
  five: [FewGuests; 5],
  eleven: [FewGuests; 11],
  is_swapped: Bool,
) {
  if five.sum() == 0 or eleven.sum() == 0 { return }
  (short, long) =
    (totals_of(five.map(n => Total(n))), totals_of(eleven.map(n => Total(n)), lowest: 0))
  (source, target) = if is_swapped { (long, short) } else { (short, long) }

  // The copies make the two lines equally long, and every stretch's length even.
  (from, to) = (line_of(source, 2 * target.guests()), line_of(target, 2 * source.guests()))
  for mark in source.scale.marks() {
    (start, length) = (from.count(it => it < mark), from.count(it => it == mark))
    expect translate(source, mark, target) == to[max(start + length / 2 - 1, 0)]
    beside = to[start..start + length]
    expect overlapping(source, mark, target) == target.scale.marks().filter(it => beside.has(it))
  }
}
