// Translating a mark from one chain's scale to another's.
//
// Picture each chain's guests in a line, from the lowest mark to the highest. Those who gave one
// mark stand together in a stretch of that line, and the mark's place is the middle of its stretch.
// Its equivalent is the mark that was given at the same place in the other chain's line.
//
// All of this is in whole numbers, so that no rounding can decide a close case.
import ./scale { Mark }
import ./totals { most_guests, Totals }

// A place in a line of guests, which is `part / whole` of the way along it.
pub type Place { pub readonly part: Int, pub readonly whole: Int }
  where 0 <= part <= whole and 0 < whole <= 2 * most_guests

pub fn place_of(chain: Totals, mark: Mark) -> Place {
  require chain.scale.has(mark)

  split = chain.split(mark)
  Place { part: 2 * split.below + split.at, whole: 2 * chain.guests() }
}

// Over a span, the product of two chains' guests can be too large for an Int.
fn times(a: Int, b: Int) -> i128 { i128(a) * i128(b) }

// Whether some guests gave this mark, and their stretch of the line goes as far as the place.
fn reaches(chain: Totals, mark: Mark, place: Place) -> Bool {
  require chain.scale.has(mark)

  split = chain.split(mark)
  split.at > 0 and times(split.below + split.at, place.whole) >= times(place.part, chain.guests())
}

// The mark that was given at a place. Exactly between two marks, it's the lower one.
fn mark_at(chain: Totals, place: Place) -> Mark {
  claim chain.scale.has(result) and reaches(chain, result, place)
  claim every lower in chain.scale.lowest..result { not reaches(chain, lower, place) }
  spec below = chain.split(result).below
  claim below == 0 or below * place.whole < place.part * chain.guests()

  for mark in chain.scale.lowest..chain.scale.highest {
    // The place isn't among the guests who have been passed, unless it's the start of the line.
    spec passed = chain.counts[..mark - chain.scale.lowest].sum()

    invariant passed == 0 or passed * place.whole < place.part * chain.guests()

    if reaches(chain, mark, place) { return mark }
  }

  chain.scale.highest
}

pub fn translate(source: Totals, mark: Mark, target: Totals) -> Mark {
  require source.scale.has(mark)

  // There's always a result. It's a real mark of the other scale, which some guest there gave.
  claim never panics
  claim target.scale.lowest <= result <= target.scale.highest
  claim target.counts[result - target.scale.lowest] > 0

  // The middle one of the mark's guests stands within the result's stretch of the other line.
  spec from = source.split(mark)
  spec to = target.split(result)
  claim 2 * to.below * source.guests() <= (2 * from.below + from.at) * target.guests()
  claim (2 * from.below + from.at) * target.guests() <= 2 * (to.below + to.at) * source.guests()

  // Where two stretches meet it's the lower mark, so that only one result meets these claims.
  claim to.below == 0
    or 2 * to.below * source.guests() != (2 * from.below + from.at) * target.guests()

  mark_at(target, place_of(source, mark))
}

// A higher mark never translates to a lower result than a lesser mark does.
pub proof fn keeps_order(source: Totals, lesser: Mark, higher: Mark, target: Totals) {
  require source.scale.has(lesser) and source.scale.has(higher) and lesser <= higher
  claim translate(source, lesser, target) <= translate(source, higher, target)
}

// Between two chains with the same counts, no mark that a guest gave is raised or lowered.
pub proof fn keeps_marks_between_equals(chain: Totals, mark: Mark) {
  require chain.scale.has(mark) and chain.split(mark).at > 0
  claim translate(chain, mark, chain) == mark
}

// The target's marks whose stretches overlap this one's, from the lowest up. A popular mark on a
// short scale covers several, which shows how rough its one equivalent is.
pub fn overlapping(source: Totals, mark: Mark, target: Totals) -> List<Mark> {
  require source.scale.has(mark)

  claim never panics
  claim every other in result { target.scale.has(other) }
  claim every other in target.scale.marks() {
    result.has(other) == do_overlap(source, mark, target, other)
  }

  claim every i in 1..result.size { result[i - 1] < result[i] }

  from = source.split(mark)
  target.scale.marks().filter(other => {
    to = target.split(other)
    start = max(times(from.below, target.guests()), times(to.below, source.guests()))
    end = min(
      times(from.below + from.at, target.guests()),
      times(to.below + to.at, source.guests()),
    )
    start < end
  })
}

// Some guests gave each of the two marks, and each stretch begins before the other ends.
spec fn do_overlap(source: Totals, mark: Mark, target: Totals, other: Mark) -> Bool {
  require source.scale.has(mark) and target.scale.has(other)

  (from, to) = (source.split(mark), target.split(other))
  from.at > 0
    and to.at > 0
    and from.below * target.guests() < (to.below + to.at) * source.guests()
    and to.below * source.guests() < (from.below + from.at) * target.guests()
}

// The page shows the two together, so they mustn't disagree. A mark that nobody gave overlaps none.
pub proof fn overlaps_its_equivalent(source: Totals, mark: Mark, target: Totals) {
  require source.scale.has(mark)
  claim if source.split(mark).at > 0 {
    overlapping(source, mark, target).has(translate(source, mark, target))
  } else {
    overlapping(source, mark, target).is_empty()
  }

  equivalent = translate(source, mark, target)
  prove target.scale.marks()[equivalent - target.scale.lowest] == equivalent
  prove if source.split(mark).at > 0 { do_overlap(source, mark, target, equivalent) }
}
