// The edges of a chart, and where things fall between them. Positions are percentages from the top
// left corner, and brighter is higher.
import time { Date }

pub data Frame { first_day: Int, last_day: Int, brightest: F64, faintest: F64 }
  where first_day < last_day

const least_height = 2.0
const first_date = Date { year: 0, month: 1, day: 1 }
const last_date = Date { year: 9999, month: 12, day: 31 }

// Leaves a margin round the magnitudes, and keeps a flat curve's noise from filling the chart.
pub fn Frame.around(first_day: Int, last_day: Int, magnitudes: [F64]) -> Frame {
  (low, high) = (magnitudes.min() else 8.0, magnitudes.max() else 8.0)
  margin = max(0.12 * (high - low), (least_height - (high - low)) / 2.0)
  Frame { first_day, last_day, brightest: low - margin, faintest: high + margin }
}

pub fn Frame.x(self, date: Date) -> F64 {
  100.0 * F64(date.day_number() - @first_day) / F64(@last_day - @first_day)
}

pub fn Frame.y(self, magnitude: F64) -> F64 {
  100.0 * (magnitude - @brightest) / (@faintest - @brightest)
}

pub fn Frame.magnitude_ticks(self) -> List<F64> {
  step = [0.5, 1.0, 2.0, 5.0].first_where(step => (@faintest - @brightest) / step <= 9.0) else 10.0
  var ticks = List<F64>()
  for n in (@brightest / step).ceil().to_int_clamped()..=(@faintest / step).floor()
      .to_int_clamped() {
    ticks.push(F64(n) * step)
  }

  ticks
}

// Returns up to about eight round dates: days for a short chart, and months for a long one.
pub fn Frame.date_ticks(self) -> List<Date> {
  span = @last_day - @first_day
  var ticks = List<Date>()
  if [1, 2, 7, 14].first_where(step => span / step <= 6) is some(step) {
    for day in @first_day + 1..@last_day by step { ticks.push(date_of(day)) }
    return ticks
  }

  months = span.ceil_div(7 * 30)
  var next = date_of(@first_day).with_day(1).plus_months(1)
  while next is some(date) and date.day_number() < @last_day {
    ticks.push(date)
    next = date.plus_months(months)
  }

  ticks
}

// A margin may reach past the ends of the calendar.
pub fn date_of(day: Int) -> Date {
  Date.from_day_number(day.clamp(first_date.day_number(), last_date.day_number()))
}
