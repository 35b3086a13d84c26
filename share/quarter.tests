// The quarters of 2026. A scene takes place just after them, on 2027-03-01.
pub const q1 = Quarter { year: 2026, number: 1 }
pub const q2 = Quarter { year: 2026, number: 2 }
pub const q3 = Quarter { year: 2026, number: 3 }
pub const q4 = Quarter { year: 2026, number: 4 }

pub fn quarter_of(text: Str) -> Quarter { Quarter.read(text) else panic("that isn't a quarter") }

pub fn moment(text: Str) -> Moment { time.parse(text) else panic("that isn't a time") }

test "a quarter is read back from its text" (quarter: Quarter) {
  expect Quarter.read("{quarter}") == quarter
}

test "text that isn't a quarter is refused" {
  expect Quarter.read(each("", "2026", "2026-Q0", "2026-Q5", "26-Q1", "Q1-2026")) is none
}

test "a quarter begins and ends at midnight" {
  expect not q4.has_begun(moment("2026-09-30T23:59:59Z"))
  expect q4.has_begun(moment("2026-10-01T00:00:00Z"))
  expect not q4.has_ended(moment("2026-12-31T23:59:59Z"))
  expect q4.has_ended(moment("2027-01-01T00:00:00Z"))
}
