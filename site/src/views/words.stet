// How numbers, dates and verdicts are written on the page.
import locale
import time { Date }
import ../rules/analysis { Standing }
import ../rules/breaks { BreakRefusal, Span }
import ../rules/curve
import ../rules/diary { Diary, Refusal, Sighting }
import ../rules/magnitude { to_hundredths }
import ../rules/readings { Reading }
import ../rules/stretches { Stretch }
import ../rules/ut { UtTime }

pub fn day(date: Date) -> Text { locale.date(date, :month_and_day) }

// UT is on a 24-hour clock in any language.
pub fn ut_time(it: UtTime) -> Text {
  "{locale.date(it.date)}, {it.hour.zero_pad(2)}:{it.minute.zero_pad(2)} UT"
}

pub fn span(first: Date, last: Date) -> Text {
  if first == last { return locale.date(first) }
  start = if first.year == last.year { day(first) } else { locale.date(first) }
  "{start} – {locale.date(last)}"
}

pub fn stretch_dates(it: Span) -> Text {
  last = it.end?.plus_days(-1)
  match (it.start, last) {
    (some(from), some(to)) => span(from, to)
    (some(from), none) => "Since {locale.date(from)}"
    (none, some(to)) => "Until {locale.date(to)}"
    (none, none) => "The whole diary"
  }
}

// What a stretch that has no curve still lacks.
pub fn nights_lacking(stretch: Stretch) -> Text {
  (curve.nights_needed - stretch.good_nights).with_noun("more good night", "more good nights")
}

pub fn signed(value: F64) -> Text {
  rounded = to_hundredths(value)
  if rounded == 0 { "0.00" } else if rounded > 0 { "+{rounded}" } else { "−{rounded.abs()}" }
}

pub fn reading(it: Reading) -> Text {
  match it {
    :measured(magnitude) => "{magnitude}"
    :fainter_than(limit) => "fainter than {limit}"
  }
}

// A comparison is written as observers do, with the tenths on each side of the comet.
pub fn comparison(diary: Diary, sighting: Sighting) -> Text {
  match sighting {
    :seen(brighter, fainter, tenths) =>
      "{diary.stars[brighter].name} ({tenths}) comet ({10 - tenths}) {diary.stars[fainter].name}"
    :missed(faintest) => "Not seen, though {diary.stars[faintest].name} was"
  }
}

// Only a limit has no standing.
pub fn standing(it: Standing?) -> Str {
  known = it else return "Limit"
  match known {
    :ordinary => "Ordinary"
    :outburst => "Outburst"
    :unconfirmed => "Unconfirmed"
    :off_curve => "Off the curve"
    :hazy => "Set aside: haze"
    :unmatched => "Set aside: no offset"
    :no_distances => "Set aside: no distances"
  }
}

pub table refusal(it: Refusal) -> Str {
  :blank_name => "Give it a name."
  :name_taken => "That name is already in the diary."
  :in_use     => "It can’t be removed while an entry uses it."
  :gone       => "Something that this needs has been removed, perhaps in another tab."
  :same_star  => "Choose two different stars."
}

pub table break_refusal(it: BreakRefusal) -> Str {
  :no_date         => "Give the break’s date."
  :evening_to_come => "That evening hasn’t come yet."
  :date_taken      => "There’s already a break on that date."
  :gone            => "That break has been moved or removed, perhaps in another tab."
}

expect signed(0.126) == "+0.13"
expect signed(-1.5) == "−1.50"
expect signed(-0.001) == "0.00"
