// The scale starts at `lowest`, and has as many marks as there are counts.
pub fn tally_of(counts: List<Count>, lowest: Int = 1) -> Tally {
  Tally { scale: Scale { lowest, highest: lowest + counts.size - 1 }, counts }
}

test "a tally needs a count for each mark, and a guest" {
  scale = Scale { lowest: 1, highest: 3 }
  expect Tally.on(scale, [0, 1, 0]) is not none
  expect Tally.on(scale, [0, 0, 0]) is none
  expect Tally.on(scale, [1, 1]) is none
  expect Tally.on(scale, [1, 1, 1, 1]) is none
}
