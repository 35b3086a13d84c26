// Translating a mark from one chain's scale to another's.
//
// Picture each chain's guests in a line, from the lowest mark to the highest. Those who gave one
// mark stand together in a stretch of that line, and the mark's place is the middle of its stretch.
// Its equivalent is the mark that was given at the same place in the other chain's line.
//
// All of this is in whole numbers, so that no rounding can decide a close case.
import ./scale { Mark }
import ./tally { most_guests, Tally }

// A place in a line of guests, which is `part / whole` of the way along it.
pub type Place { pub readonly part: Int, pub readonly whole: Int }
  where 0 <= part <= whole and 0 < whole <= 2 * most_guests

pub fn place_of(tally: Tally, mark: Mark) -> Place {
  require tally.scale.has(mark)

  split = tally.split(mark)
  Place { part: 2 * split.below + split.at, whole: 2 * tally.guests() }
}

// Whether some guests gave this mark, and their stretch of the line goes as far as the place.
fn reaches(tally: Tally, mark: Mark, place: Place) -> Bool {
  require tally.scale.has(mark)

  split = tally.split(mark)
  split.at > 0 and (split.below + split.at) * place.whole >= place.part * tally.guests()
}

// The mark that was given at a place. Exactly between two marks, it's the lower one.
fn mark_at(tally: Tally, place: Place) -> Mark {
  claim tally.scale.has(result) and reaches(tally, result, place)
  claim every lower in tally.scale.lowest..result { not reaches(tally, lower, place) }
  spec below = tally.split(result).below
  claim below == 0 or below * place.whole < place.part * tally.guests()

  for mark in tally.scale.lowest..tally.scale.highest {
    // The place isn't among the guests who have been passed, unless it's the start of the line.
    spec passed = tally.counts[..mark - tally.scale.lowest].sum()

    invariant passed == 0 or passed * place.whole < place.part * tally.guests()

    if reaches(tally, mark, place) { return mark }
  }

  tally.scale.highest
}

pub fn translate(source: Tally, mark: Mark, target: Tally) -> Mark {
  require source.scale.has(mark)

  // There's always a result. It's a real mark of the other scale, which some guest there gave.
  claim never panics
  claim target.scale.lowest <= result <= target.scale.highest
  claim target.counts[result - target.scale.lowest] > 0

  // The middle one of the mark's guests stands within the result's stretch of the other line.
  spec from = source.split(mark)
  spec to = target.split(result)
  claim 2 * to.below * source.guests() <= (2 * from.below + from.at) * target.guests()
  claim (2 * from.below + from.at) * target.guests() <= 2 * (to.below + to.at) * source.guests()

  // Where two stretches meet it's the lower mark, so that only one result meets these claims.
  claim to.below == 0
    or 2 * to.below * source.guests() != (2 * from.below + from.at) * target.guests()

  mark_at(target, place_of(source, mark))
}

// A higher mark never translates to a lower result than a lesser mark does.
pub proof fn keeps_order(source: Tally, lesser: Mark, higher: Mark, target: Tally) {
  require source.scale.has(lesser) and source.scale.has(higher) and lesser <= higher
  claim translate(source, lesser, target) <= translate(source, higher, target)
}

// Between two chains with the same counts, no mark that a guest gave is raised or lowered.
pub proof fn keeps_marks_between_equals(tally: Tally, mark: Mark) {
  require tally.scale.has(mark) and tally.split(mark).at > 0
  claim translate(tally, mark, tally) == mark
}

// The target's marks whose stretches overlap this one's, from the lowest up. A popular mark on a
// short scale covers several, which shows how rough its one equivalent is.
pub fn overlapping(source: Tally, mark: Mark, target: Tally) -> List<Mark> {
  require source.scale.has(mark)

  claim never panics
  claim every other in result { target.scale.has(other) }
  claim every other in target.scale.marks() {
    result.has(other) == do_overlap(source, mark, target, other)
  }

  claim every i in 1..result.size { result[i - 1] < result[i] }

  from = source.split(mark)
  target.scale.marks().filter(other => {
    to = target.split(other)
    start = max(from.below * target.guests(), to.below * source.guests())
    end = min((from.below + from.at) * target.guests(), (to.below + to.at) * source.guests())
    start < end
  })
}

// Some guests gave each of the two marks, and each stretch begins before the other ends.
spec fn do_overlap(source: Tally, mark: Mark, target: Tally, other: Mark) -> Bool {
  require source.scale.has(mark) and target.scale.has(other)

  (from, to) = (source.split(mark), target.split(other))
  from.at > 0
    and to.at > 0
    and from.below * target.guests() < (to.below + to.at) * source.guests()
    and to.below * source.guests() < (from.below + from.at) * target.guests()
}

// The page shows the two together, so they mustn't disagree. A mark that nobody gave overlaps none.
pub proof fn overlaps_its_equivalent(source: Tally, mark: Mark, target: Tally) {
  require source.scale.has(mark)
  claim if source.split(mark).at > 0 {
    overlapping(source, mark, target).has(translate(source, mark, target))
  } else {
    overlapping(source, mark, target).is_empty()
  }

  equivalent = translate(source, mark, target)
  prove target.scale.marks()[equivalent - target.scale.lowest] == equivalent
  prove if source.split(mark).at > 0 { do_overlap(source, mark, target, equivalent) }
}
