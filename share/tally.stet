// How many of a chain's guests gave each mark in one quarter, as it's saved.
import ./scale { Scale }
import ./totals { Total, Totals }

pub type Count = Int where 0 <= it <= 99_999_999, "Enter a number of guests from 0 to 99,999,999."

// `counts` has one count for each mark, from the lowest up. Without a guest there would be nothing
// to take a share of.
pub data Tally { scale: Scale, counts: List<Count> }
  where counts.size == scale.size() and counts.sum() > 0

// Returns none if the counts don't fit the scale, or are all 0.
pub fn Tally.on(scale: Scale, counts: List<Count>) -> Tally? {
  if counts.size != scale.size() or counts.sum() == 0 { return none }
  Tally { scale, counts }
}

pub fn Tally.guests(self) -> Int { @counts.sum() }

pub fn Tally.totals(self) -> Totals {
  claim result.scale == @scale and result.counts.size == @counts.size
  claim every i, count in @counts { result.counts[i] == count }

  Totals { scale: @scale, counts: @counts.map(count => Total(count)) }
}
