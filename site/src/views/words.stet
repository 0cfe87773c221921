// How numbers, dates and verdicts are written on the page.
import locale
import time { Date }
import ../rules/magnitude { to_hundredths }

pub fn day(date: Date) -> Text { locale.date(date, :month_and_day) }

pub fn span(first: Date, last: Date) -> Text {
  if first == last { return locale.date(first) }
  start = if first.year == last.year { day(first) } else { locale.date(first) }
  "{start} – {locale.date(last)}"
}

pub fn signed(value: F64) -> Text {
  rounded = to_hundredths(value)
  if rounded == 0 { "0.00" } else if rounded > 0 { "+{rounded}" } else { "−{rounded.abs()}" }
}

expect signed(0.126) == "+0.13"
expect signed(-1.5) == "−1.50"
expect signed(-0.001) == "0.00"
