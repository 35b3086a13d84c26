// A quarter of the calendar year.
import time

pub type Year = Int where 2000 <= it <= 9999, "Enter a year from 2000 on."
pub type QuarterNumber = Int where 1 <= it <= 4

pub data Quarter { year: Year, number: QuarterNumber }

pub Quarter is Ordered

// In an address, a quarter is written as 2026-Q4.
pub Quarter is Shown {
  fn text(self) -> Text { "{@year}-Q{@number}" }
}

pub Quarter is FromText {
  fn read(text: Str) -> Quarter? {
    (year, some(number)) = text.cut_text("-Q") else return none
    Quarter {
      year: try Year.of(try year.to_int()),
      number: try QuarterNumber.of(try number.to_int()),
    }
  }
}

// The quarter that a moment is in, by UTC.
pub fn Quarter.at(moment: Moment) -> Quarter? {
  day = time.date(moment)
  Quarter { year: try Year.of(day.year), number: (day.month + 2) / 3 }
}

pub fn Quarter.label(self) -> Text { "Q{@number} {@year}" }

pub fn Quarter.months(self) -> Str {
  match @number {
    1 => "January to March"
    2 => "April to June"
    3 => "July to September"
    else => "October to December"
  }
}

pub fn Quarter.has_begun(self, now: Moment) -> Bool {
  // The rules and the code both call this, so only this claim would notice a mistake in it.
  spec today = time.date(now)
  claim if today.year <= 9999 {
    result == (12 * @year + 3 * @number - 2 <= 12 * today.year + today.month)
  }

  Quarter.at(now) is some(current) and self <= current
}

pub fn Quarter.has_ended(self, now: Moment) -> Bool {
  Quarter.at(now) is some(current) and self < current
}

pub fn Quarter.previous(self) -> Quarter? {
  if @number > 1 { return Quarter { year: @year, number: @number - 1 } }
  Quarter { year: try Year.of(@year - 1), number: 4 }
}
