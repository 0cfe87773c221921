// Which night it is. A night has its evening's date, and keeps it until 15:00 the next day.
import time { Date, Hour }

// What the observer's own clock says.
pub data LocalTime { date: Date, hour: Hour }

// This leaves time to write up last night after lunch.
const turnover_hour = 15

// `offset` is how far that clock is ahead of UT.
pub fn LocalTime.at(moment: Moment, offset: Duration) -> LocalTime {
  LocalTime { date: time.date(moment + offset), hour: time.time_of_day(moment + offset).hour }
}

// Only the first morning of the year 0 has no evening before it.
pub fn LocalTime.night(self) -> Date? {
  if @hour >= turnover_hour { @date } else { @date.plus_days(-1) }
}

pub fn LocalTime.tonight(self) -> Date { @night() else panic("the clock is out of range") }

// If the small hours could have their own date, one night could be logged as two.
pub fn LocalTime.has_reached(self, night: Date) -> Bool {
  night < @date or (night == @date and @hour >= turnover_hour)
}
