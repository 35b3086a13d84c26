// How many of a chain's guests gave each mark, in one quarter or several, and the figures that
// follow from that. Totals are worked out when they're needed, and never saved.
import ./scale { Mark, Scale }

// A span has up to twelve quarters, and each has a count of up to 99,999,999.
pub type Total = Int where 0 <= it <= 12 * 99_999_999

// `counts` has one total for each mark, from the lowest up.
pub data Totals { scale: Scale, counts: List<Total> }
  where counts.size == scale.size() and counts.sum() > 0

// The longest scale has eleven marks.
pub const most_guests = 11 * 12 * 99_999_999

pub fn Totals.guests(self) -> Int {
  claim 0 < result <= most_guests

  @counts.sum()
}

// With fewer reviews than this, a handful of guests can move a translation.
const few_guests = 100

pub fn Totals.has_few_guests(self) -> Bool { @guests() < few_guests }

// A chain's guests, in three groups around one mark.
pub data Split { below: Int, at: Int, above: Int }

pub fn Totals.split(self, mark: Mark) -> Split {
  require @scale.has(mark)

  // Every guest is counted once.
  claim result.below + result.at + result.above == @guests()
  claim result.below >= 0 and result.at >= 0 and result.above >= 0

  // Each is counted in the right group.
  claim result.at == @counts[mark - @scale.lowest]
  claim result.below == @counts[..mark - @scale.lowest].sum()
  claim result.above == @counts[mark - @scale.lowest + 1..].sum()

  index = mark - @scale.lowest
  Split { below: @counts[..index].sum(), at: @counts[index], above: @counts[index + 1..].sum() }
}

// The mark that the most guests gave. If several tie, it's the lowest of them.
pub fn Totals.commonest(self) -> Mark {
  claim @scale.has(result)
  spec index = result - @scale.lowest
  claim every i, count in @counts {
    if i < index { count < @counts[index] } else { count <= @counts[index] }
  }

  @scale.marks().max_by(mark => @split(mark).at) else panic("every scale has marks")
}

// The average mark, to two decimal places.
pub fn Totals.average(self) -> Text {
  points = @scale.marks().sum(mark => mark * @split(mark).at)
  hundredths = nearest(points * 100, @guests())
  "{hundredths / 100}.{(hundredths % 100).zero_pad(2)}"
}

// A share as it's shown, such as "12.5%". Rounding never turns a few guests into none, or nearly
// all of them into all.
pub fn percent(part: Int, whole: Int) -> Text {
  tenths = nearest(part * 1000, whole)
  if tenths == 0 and part > 0 { return "<0.1%" }
  if tenths == 1000 and part < whole { return ">99.9%" }
  "{tenths / 10}.{tenths % 10}%"
}

// The whole number that's nearest to a fraction. A half goes up.
fn nearest(numerator: Int, denominator: Int) -> Int {
  require numerator >= 0 and denominator > 0
  claim -denominator < 2 * (result * denominator - numerator) <= denominator

  (2 * numerator + denominator) / (2 * denominator)
}
