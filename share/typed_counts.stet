// Counts as they stand in a manager's form, where a blank means that nobody gave the mark.
import ./scale { Mark, Scale }
import ./tally { Count, Tally }

pub data MarkCount { key mark: Mark, guests: Count? }

// Every count is blank if there's no tally.
pub fn of(scale: Scale, tally: Tally?) -> List<MarkCount> {
  // A form that began with a count beside the wrong mark would save it there.
  spec shown = tally?.scale else scale
  claim result.size == shown.highest - shown.lowest + 1
  claim every i, row in result {
    row.mark == shown.lowest + i
      and if tally is some(counted) { row.guests == counted.counts[i] } else { row.guests is none }
  }

  saved = tally else return scale.marks().map(mark => MarkCount { mark, guests: none })
  saved.scale.marks()
    .map(mark => MarkCount { mark, guests: saved.counts[mark - saved.scale.lowest] })
}

pub fn to_tally(scale: Scale, typed: [MarkCount]) -> Tally? {
  Tally.on(scale, typed.map(row => row.guests else 0))
}
