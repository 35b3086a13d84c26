// A first and a last quarter, and every calendar quarter between them.
import ./quarter { Quarter }

// It's whatever someone asked for, so it may have a fault.
pub data Span { first: Quarter, last: Quarter }

pub type Fault = backward | too_long

pub const most_quarters = 12

pub fn Span.size(self) -> Int { number_of(@last) - number_of(@first) + 1 }

pub fn Span.fault(self) -> Fault? {
  // The thirteenth quarter is the first one again, three years on.
  spec is_too_long = (@last.year - 3, @last.number) >= (@first.year, @first.number)
  claim (result == :backward) == (@last < @first) and (result == :too_long) == is_too_long

  if @last < @first { return :backward }
  if @size() > most_quarters { return :too_long }
  none
}

pub fn Span.is_one_quarter(self) -> Bool { @first == @last }

// From the oldest. A span that has a fault has none.
pub fn Span.quarters(self) -> List<Quarter> {
  claim never panics
  claim result.size <= if @fault() is none { 12 } else { 0 }
  claim every quarter: Quarter {
    result.has(quarter) == (@fault() is none and @first <= quarter <= @last)
  }

  claim is_ascending(result)

  if @fault() is not none { return [] }
  List.filled_by(@size(), i => {
    number = number_of(@first) + i
    Quarter { year: number / 4, number: number % 4 + 1 }
  })
}

const most_earlier = 5

// One quarter is shown over time with a few of the choices before it, and a span of several with
// none. `choices` begins with the newest, and the result with the oldest.
pub fn Span.earlier_among(self, choices: [Quarter]) -> List<Quarter> {
  claim every quarter in result { choices.has(quarter) and quarter < @first }

  if not @is_one_quarter() { return [] }
  earlier = choices.filter(it => it < @first)
  earlier[..min(most_earlier, earlier.size)].reversed()
}

pub fn Span.label(self) -> Text {
  if @is_one_quarter() { @first.label() } else { "{@first.label()} to {@last.label()}" }
}

// So none comes twice.
pub spec fn is_ascending(quarters: [Quarter]) -> Bool {
  every i in 0..quarters.size {
    every j in 0..i { quarters[j] < quarters[i] }
  }
}

// Counts on through the years, so that the next quarter always has the next number.
fn number_of(quarter: Quarter) -> Int { 4 * quarter.year + quarter.number - 1 }
