// Helpers that the tests share.
import time { Date }

// Returns the night that's `number` days after 1 January 2020.
pub fn night(number: Int) -> Date {
  Date { year: 2020, month: 1, day: 1 }.plus_days(number) else panic("that's not a date")
}
