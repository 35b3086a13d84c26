pub const autumn = Quarter { year: 2026, number: 4 }
pub const summer = Quarter { year: 2026, number: 3 }

pub fn quarter_of(text: Str) -> Quarter { Quarter.read(text) else panic("that isn't a quarter") }

pub fn moment(text: Str) -> Moment { time.parse(text) else panic("that isn't a time") }

test "a quarter is read back from its text" (quarter: Quarter) {
  expect Quarter.read("{quarter}") == quarter
}

test "text that isn't a quarter is refused" {
  expect Quarter.read(each("", "2026", "2026-Q0", "2026-Q5", "26-Q1", "Q1-2026")) is none
}

test "a quarter begins and ends at midnight" {
  expect not autumn.has_begun(moment("2026-09-30T23:59:59Z"))
  expect autumn.has_begun(moment("2026-10-01T00:00:00Z"))
  expect not autumn.has_ended(moment("2026-12-31T23:59:59Z"))
  expect autumn.has_ended(moment("2027-01-01T00:00:00Z"))
}
