// A date and time in UT, to the minute, as a comet report gives it.
import time { Date, Hour, MinuteOrSecond, TimeOfDay }

pub data UtTime { date: Date, hour: Hour, minute: MinuteOrSecond }

pub fn UtTime.of_day(self) -> TimeOfDay {
  TimeOfDay { hour: @hour, minute: @minute, second: 0, ms: 0 }
}

// When this minute begins.
pub fn UtTime.start(self) -> Moment { @date.at(@of_day()) }

pub fn UtTime.minutes_from(self, other: UtTime) -> Int {
  days = Int(@date.day_number()) - other.date.day_number()
  (60 * (24 * days + @hour - other.hour) + @minute - other.minute).abs()
}

// A time as it's being filled in.
pub data UtDraft { date: Date?, of_day: TimeOfDay? }

pub fn UtDraft.of(ut: UtTime) -> UtDraft { UtDraft { date: ut.date, of_day: ut.of_day() } }

// The minute that a moment falls in.
pub fn UtDraft.at(moment: Moment) -> UtDraft {
  UtDraft { date: time.date(moment), of_day: time.time_of_day(moment.round_down(1m)) }
}

pub fn UtDraft.value(self) -> UtTime? {
  of_day = try @of_day
  UtTime { date: try @date, hour: of_day.hour, minute: of_day.minute }
}

// The time of day in hundredths of a day, which is 100 in its last seven minutes.
fn UtTime.hundredths(self) -> Int {
  // It's the nearest, and a half rounds up. A hundredth is 864 seconds.
  claim -432 < result * 864 - (@hour * 3600 + @minute * 60) <= 432

  ((@hour * 60 + @minute) * 100 + 720) / 1440
}

// Writes it with a decimal day, as in 2025 01 31.62.
pub fn UtTime.for_report(self) -> Text {
  rounded = @hundredths()

  // No Date holds the day after the last of 9999.
  day = @date.plus_days(rounded / 100) else return "10000 01 01.00"
  "{day.year.zero_pad(4)} {day.month.zero_pad(2)} {day.day.zero_pad(2)}.{(rounded % 100).zero_pad(2)}"
}
