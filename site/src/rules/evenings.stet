// Which night it is. A night has its evening's date, and keeps it until the next noon.
import time { Date, Hour }

// What the observer's own clock says.
pub data LocalTime { date: Date, hour: Hour }

const noon = 12

pub fn LocalTime.tonight(self) -> Date {
  if @hour >= noon { @date } else { @date.plus_days(-1) else panic("the clock is out of range") }
}

// If the small hours could have their own date, one night could be logged as two.
pub fn LocalTime.has_reached(self, night: Date) -> Bool {
  night < @date or (night == @date and @hour >= noon)
}
