import test_tabs { BrowserTab, css }
import ../pages { Listed, PerFigure, figures, listed_outbursts, open_with, verdicts }
import ../rules/diary { Instrument, Sky }
import ../rules/fixtures {
  Desk, after_short_outburst, day_of, every_fifth_night, long_outburst, quiet_comet,
  six_quiet_nights,
}

with test_tabs

// Opens the quiet comet with some more nights, each with how much too bright it was.
fn open_after(nights: [(Str, F64, Sky)]) -> BrowserTab {
  var desk = quiet_comet()
  for (date, excess, sky) in nights { desk.judge_above(date, excess, sky: sky) }
  open_with(desk.diary)
}

fn confirmed(dates: Str, detail: Str) -> Listed {
  Listed { dates, verdict: "Confirmed outburst", detail }
}

const one_magnitude = "Up to 1.0 magnitudes above the curve, or 2.5 times as bright."

test "a quiet comet has none" { expect listed_outbursts(open_after([])) == [] }

test "several estimates on the latest night only ask for another look" {
  tab = open_after([("2020-02-12", 1.0, :clear), ("2020-02-12", 1.0, :clear)])
  detail = "{one_magnitude} A second bright night by Feb 22, 2020 would confirm it."
  expect listed_outbursts(tab)
    == [Listed { dates: "Feb 12, 2020", verdict: "Needs another night", detail }]
}

test "a second night confirms it" {
  tab = open_after([("2020-02-12", 0.7, :clear), ("2020-02-14", 1.0, :moonlit)])
  detail = "{one_magnitude} Seen on 2 good nights, and not yet seen to end."
  expect listed_outbursts(tab) == [confirmed("Feb 12 – Feb 14, 2020", detail)]
}

test "a quiet night after it leaves it unconfirmed" {
  tab = open_after([("2020-02-12", 1.0, :clear), ("2020-02-13", 0.0, :clear)])
  detail = "{one_magnitude} No second good night backed it up."
  expect listed_outbursts(tab) == [Listed { dates: "Feb 12, 2020", verdict: "Unconfirmed", detail }]
}

test "two hazy nights confirm nothing" {
  tab = open_after([
    ("2020-02-11", 1.0, :hazy), ("2020-02-12", 1.0, :hazy), ("2020-02-13", 0.0, :clear),
  ])
  expect listed_outbursts(tab)[0].verdict == "Unconfirmed"
}

test "an outburst of two months is listed whole, beside the figures of the quiet comet" {
  tab = open_with(every_fifth_night(six_quiet_nights + long_outburst).diary)
  detail = "Up to 3.0 magnitudes above the curve, or 15.7 times as bright. Seen on 14 good nights, and not yet seen to end."
  expect listed_outbursts(tab) == [confirmed("Jan 31 – Apr 6, 2025", detail)]
  expect figures(tab) == PerFigure { latest: "6.60", h: "6.1", n: "3.9", until: "Sep 1, 2025" }
  expect (tab.count(css(".estimate")), tab.count(css(".bursting"))) == (20, 14)
}

test "a lone bright night months after an outburst is listed by itself, as unconfirmed" {
  tab = open_with(after_short_outburst([7.5, 9.2, 9.4, 9.6]).diary)
  expect verdicts(tab)
    == [("May 31, 2025", "Unconfirmed"), ("Jan 31 – Feb 10, 2025", "Confirmed outburst")]
  expect tab.texts(css(".standing"))[3..7] == ["Unconfirmed", "Outburst", "Outburst", "Outburst"]
  expect (tab.texts(css(".episode")), tab.count(css(".bursting"))) == (["Outburst", "?"], 3)
}

test "a bright night after a long gap asks for another, which carries the outburst on" {
  tab = open_with(after_short_outburst([7.5]).diary)
  expect verdicts(tab)
    == [("May 31, 2025", "Needs another night"), ("Jan 31 – Feb 10, 2025", "Confirmed outburst")]
  expect tab.has_text(css(".episodes"), "Seen on 3 good nights, and not yet seen to end.")
  expect verdicts(open_with(after_short_outburst([7.5, 7.7]).diary))
    == [("Jan 31 – Jun 5, 2025", "Confirmed outburst")]
}

test "a hazy night in an outburst isn't counted among its good ones" {
  tab = open_after([
    ("2020-02-11", 1.0, :clear), ("2020-02-12", 1.0, :hazy), ("2020-02-13", 1.0, :clear),
  ])
  expect listed_outbursts(tab)[0].detail
    == "{one_magnitude} Seen on 2 good nights, and not yet seen to end."
}

test "an outburst is over once a fresh one is confirmed" {
  tab = open_after([
    ("2020-02-11", 1.0, :clear), ("2020-02-12", 1.0, :clear),
    ("2020-03-01", 3.0, :clear), ("2020-03-02", 3.0, :clear),
  ])
  [second, first] = listed_outbursts(tab) else panic("there are two")
  expect second.detail.ends_with("Seen on 2 good nights, and not yet seen to end.")
  expect first.detail == "{one_magnitude} Seen on 2 good nights."
}

test "an outburst runs until a break, with no notice, and a lone night before one asks for nothing" {
  desk = every_fifth_night(six_quiet_nights + [6.9, 6.9, 6.8, 6.7, 6.6])
  tab = open_with(desk.with_break("2025-02-10").diary)
  expect verdicts(tab) == [("Jan 31 – Feb 5, 2025", "Confirmed outburst")]
  expect listed_outbursts(tab)[0].detail
    .ends_with("Seen on 2 good nights, and running until the break on Feb 10, 2025.")
  expect tab.count(css(".findings .alert, .caveat")) == 0
  expect figures(tab).h == "3.3"

  moved = open_with(desk.with_break("2025-02-05").diary)
  expect verdicts(moved) == [("Jan 31, 2025", "Unconfirmed")]
  expect listed_outbursts(moved)[0].detail.ends_with("No second good night backed it up.")
}

test "each stretch's outbursts are listed, latest first, and one that ended doesn't run on" {
  magnitudes = six_quiet_nights + [6.9, 6.9, 9.7, 9.6] + [8.5, 8.4, 8.3, 6.3, 6.3]
  tab = open_with(every_fifth_night(magnitudes).with_break("2025-02-20").diary)
  expect listed_outbursts(tab).map(it => it.dates)
    == ["Mar 7 – Mar 12, 2025", "Jan 31 – Feb 5, 2025"]
  expect listed_outbursts(tab).map(it => it.detail.cut_text("Seen on ").1 else "")
    == ["2 good nights, and not yet seen to end.", "2 good nights."]
  expect tab.has_text(css(".findings .alert"), "above its curve on Mar 12, 2025")
  expect tab.screen().contains("A night since Feb 20, 2025 is unusual if it jumps 0.5")
}

test "a comet that only fades has no outburst listed, after any of its nights" {
  set_time_limit(120s)

  // Each has its quiet nights, and then more that start on a date and are so far apart.
  (quiet, first, step, later) = each<(List<F64>, Str, Int, List<F64>)>(
    ([], "2025-05-11", 5, [8.0, 8.3, 8.5, 8.7, 9.0, 10.5, 11.0, 11.5, 12.0]),
    (six_quiet_nights, "2025-02-02", 7, [10.1, 11.1, 11.4, 11.5, 11.7, 11.8, 12.0]),
    (six_quiet_nights, "2025-01-31", 5, [11.5, 11.9, 12.3, 12.6, 12.9, 12.9]),
  )
  var desk = every_fifth_night(quiet)
  for i, magnitude in later {
    desk.judge(day_of(first) + step * i, magnitude)
    expect open_with(desk.diary).texts(css(".episodes strong, .episode")) == []
  }
}

test "a night that's set aside doesn't bring a far brighter one into an outburst" {
  var desk = after_short_outburst([])
  desk.judge(day_of("2025-02-26"), 6.0)
  if each(true, false) {
    desk.judge(day_of("2025-02-18"), 8.8, sky: :hazy)
  } else {
    other = desk.diary.add_instrument(Instrument { name: "Other", reach: 12 })
    desk.judge(day_of("2025-02-18"), 8.8, instrument: other)
  }

  first = "Up to 1.9 magnitudes above the curve, or 5.7 times as bright. Seen on 3 good nights"
  tab = open_with(desk.diary)
  expect verdicts(tab)[0] == ("Feb 26, 2025", "Needs another night")
  expect listed_outbursts(tab)[1..]
    == [confirmed("Jan 31 – Feb 18, 2025", "{first}, and not yet seen to end.")]

  // The second of these is within ten days of the night that was set aside.
  (date, dates) =
    each(("2025-03-01", "Feb 26 – Mar 1, 2025"), ("2025-02-27", "Feb 26 – Feb 27, 2025"))
  desk.judge(day_of(date), 6.2)
  later = open_with(desk.diary)
  expect verdicts(later)[0] == (dates, "Confirmed outburst")
  expect listed_outbursts(later)[1..] == [confirmed("Jan 31 – Feb 18, 2025", "{first}.")]
}

test "a second flare is an outburst of its own, and moves neither the curve nor the date" {
  flares: List<F64> = [6.9, 8.2, 8.9, 6.6, 7.9, 8.7, 9.1, 9.1, 9.0]
  desk = every_fifth_night(six_quiet_nights + flares)
  tab = open_with(desk.diary)
  expect verdicts(tab) == [
    ("Feb 15 – Feb 25, 2025", "Confirmed outburst"),
    ("Jan 31 – Feb 10, 2025", "Confirmed outburst"),
  ]
  for it in listed_outbursts(tab) {
    expect it.detail.starts_with("Up to 3.0 magnitudes")
      and it.detail.ends_with("Seen on 3 good nights.")
  }

  expect figures(tab) is PerFigure { h: "6.2", n: "3.8", until: "Sep 2, 2025", .. }

  // The first is over as soon as the second is confirmed.
  so_far = open_with(every_fifth_night(six_quiet_nights + flares[..5]).diary)
  [second, first] = listed_outbursts(so_far) else panic("there are two")
  expect second.detail.ends_with("Seen on 2 good nights, and not yet seen to end.")
  expect first.detail.ends_with("Seen on 3 good nights.")
}

test "a flare that its next night doesn't bear out, or a rise in two steps, is one outburst" {
  magnitudes =
    each<List<F64>>([6.9, 8.2, 8.9, 6.6, 8.8, 8.7, 9.1, 9.1, 9.0], [8.9, 8.8, 6.7, 6.9, 7.4])
  expect verdicts(open_with(every_fifth_night(six_quiet_nights + magnitudes).diary))
    == [("Jan 31 – Feb {if magnitudes.size == 5 { 20 } else { 25 }}, 2025", "Confirmed outburst")]
}

test "with a curve and no outburst, the page says how far a night has to jump" {
  rule = open_with(every_fifth_night(six_quiet_nights).diary).texts(css(".findings .rule"))[0]
  expect rule.starts_with("None so far. A night is unusual if it jumps 0.5 magnitudes")
}

test "a bright night in haze is said to confirm nothing, before and after a quiet one follows it" {
  var desk = every_fifth_night(six_quiet_nights)
  desk.judge(day_of("2025-01-31"), 8.0, sky: :hazy)
  [awaiting] = listed_outbursts(open_with(desk.diary)) else panic("there's one")
  expect (awaiting.dates, awaiting.verdict) == ("Jan 31, 2025", "Needs another night")
  expect awaiting.detail.starts_with("Up to 1.9 magnitudes above the curve")
  reason = "The sky was hazy or the instrument isn’t matched yet, so this confirms nothing."
  expect awaiting.detail.ends_with(reason)

  desk.judge(day_of("2025-02-05"), 9.8)
  [settled] = listed_outbursts(open_with(desk.diary)) else panic("there's one")
  expect (settled.dates, settled.verdict) == ("Jan 31, 2025", "Unconfirmed")
  expect settled.detail.ends_with(reason)
}
