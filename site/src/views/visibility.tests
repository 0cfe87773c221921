import test_tabs { BrowserTab, css }
import ../pages { PerFigure, figures, listed_outbursts, open_with, remarks, spreadsheet }
import ../rules/diary { Instrument, InstrumentId, Sky, Star }
import ../rules/distance_text
import ../rules/fixtures {
  Desk, after_quiet_nights, breaking_up, day_of, every_fifth_night, found_fading, found_in_outburst,
  long_outburst, quiet_comet, receding_magnitude, six_quiet_nights,
}
import ../rules/magnitude { Magnitude }
import ../rules/watches { Watch }

with test_tabs

test "each instrument gets its own date" {
  var desk = quiet_comet()
  _ = desk.diary.add_instrument(Instrument { name: "Observatory", reach: 18 })
  _ = desk.diary.add_instrument(Instrument { name: "Eye", reach: 5 })
  tab = open_with(desk.diary)
  expect tab.texts(css(".verdict")) == [
    "Until about Apr 5, 2020 (Mar 25 to Apr 18).",
    "Until about May 29, 2020 (May 11 to Jun 22).",
    "Until at least Jul 19, 2020, where the forecast ends. Its offset isn’t known, so this is rough.",
    "Too faint. Its offset isn’t known, so this is rough.",
  ]
  expect tab.texts(css(".ends span")) == ["Feb 10, 2020", "Jul 19, 2020"]
}

test "a miss that the curve can't explain puts a warning on the forecast" {
  var desk = quiet_comet()
  expect open_with(desk.diary).count(css(".alert.warning")) == 0
  faint = desk.diary.add_star(Star { name: "Faint", magnitude: 11 })
  desk.log(day_of("2020-02-15"), :missed(faint))
  expect open_with(desk.diary).has_text(css(".alert.warning"), "It wasn’t seen on Feb 15, 2020")
}

test "there's no forecast past the table" {
  var desk = quiet_comet()
  desk.judge(200, receding_magnitude(200))
  expect open_with(desk.diary)
    .is_visible("Extend the table of distances past the latest night to get a forecast.")
}

test "a comet that has broken up puts a warning on the forecast, but one faint night doesn't" {
  var desk = quiet_comet()
  desk.judge(42, receding_magnitude(42) + 2.0)
  expect open_with(desk.diary).count(css(".alert.warning")) == 0
  desk.judge(44, receding_magnitude(44) + 2.0)
  tab = open_with(desk.diary)
  expect tab.texts(css(".alert.warning")) == [
    "Lately it has been 2.0 magnitudes fainter than its curve, so treat these dates with doubt. Add a break",
  ]
  expect tab.texts(css(".standing"))[..3] == ["Off the curve", "Off the curve", "Ordinary"]
}

test "an instrument's bar has a part for each chance, as long as its nights" {
  tab = open_with(quiet_comet().diary)

  // The 161 nights from 10 February change chance after 25 March, 5 April and 18 April.
  for (chance, nights) in [("sure", 45), ("likely", 11), ("unlikely", 13), ("too_faint", 92)] {
    expect tab.attribute(css(".bands.tone-0 [data-chance={chance}]"), "style")
      == "flex-grow: {nights};"
  }
}

test "a comet that's found fading has its dots but no forecast, and the page says why" {
  tab = open_with(every_fifth_night(found_fading).diary)
  expect figures(tab) is PerFigure { n: "-2.2", until: "–", .. }
  expect remarks(tab) is PerFigure {
    n: "Below 0. Most are near 4",
    until: "Its brightness isn’t following its distance",
    ..,
  }

  expect tab.count(css(".estimate")) == 8
  expect tab.count(css(".verdict, .ends, .ahead, .doubt, .future")) == 0
  expect not tab.is_visible("Show the forecast")
  expect tab.is_visible("No forecast: its brightness isn’t following its distance.")
  expect tab.texts(css(".alert.warning")) == [
    "There’s no forecast, because the comet’s brightness isn’t following its distance, as when it’s fading from an outburst or breaking up. The forecast will come back once n is 0 or more. Add a break",
  ]
}

test "a page that refuses a forecast casts no doubt on dates that it doesn't give" {
  var desk = every_fifth_night(found_fading)
  desk.log(
    day_of("2025-02-10"),
    :missed(desk.diary.add_star(Star { name: "Faint", magnitude: 12 })),
  )
  expect open_with(desk.diary).count(css(".alert.warning")) == 1
}

test "deleting the quiet nights takes the outburst and the forecast away, until that's undone" {
  tab = open_with(every_fifth_night(six_quiet_nights + long_outburst).diary)
  before = (figures(tab), listed_outbursts(tab), tab.texts(css(".verdict")))
  for day in [1, 6, 11, 16, 21, 26] {
    tab.click(css(`.estimate[data-tip^="Jan ` + "{day},\"]"))
    tab.click("Delete")
  }

  expect figures(tab) is PerFigure { n: "-1.0", until: "–", .. }
  expect listed_outbursts(tab) == [] and tab.count(css(".verdict")) == 0
  for _ in 0..6 { tab.click("Undo") }
  expect (figures(tab), listed_outbursts(tab), tab.texts(css(".verdict"))) == before
}

test "the page forecasts, and calls n assumed, just when the n that it shows isn't below 0" {
  // Each hundredth on the last night takes 0.06 from n, which goes from 0.2 to -0.3.
  tab = open_with(every_fifth_night([9.5, 9.5, 9.5, 9.4, 9.4, F64(each(952..=961)) / 100.0]).diary)
  (activity, last_day) = (figures(tab).n, figures(tab).until)
  is_forecast = not activity.starts_with("-")
  expect activity != "-0.0"
  expect (last_day != "–") == is_forecast
  expect tab.count(css(".verdict, .ahead")) == if is_forecast { 2 } else { 0 }
  expect tab.is_visible("Mostly assumed, so far") == is_forecast
  expect tab.screen().contains("isn’t following its distance") != is_forecast
}

const low_n_warning = "Its n is unusually low, as when a comet was found in outburst. It may be lost much sooner than its curve says. Add a break"
const low_n_mark = "Doubtful: n is unusually low"

test "a comet that was found in outburst keeps its dates, with a warning of its low n" {
  tab = open_with(every_fifth_night(found_in_outburst).diary)
  expect figures(tab) is PerFigure { n: "0.4", until: "May 1, 2026", .. }
  expect tab.texts(css(".verdict")) == ["Until at least May 1, 2026, where the forecast ends."]
  expect tab.texts(css(".findings .alert")) == [low_n_warning]
  expect tab.texts(css(".figures .caveat")) == [low_n_mark]
}

// Whether the forecast has the warning of a low n, and whether the figure has its mark.
fn low_n_signs(tab: BrowserTab) -> (Bool, Bool) {
  (tab.is_visible(low_n_warning), tab.is_visible(low_n_mark))
}

test "an n of 1.9 is low, and one of 2.0 isn't" {
  (magnitudes, shown, is_low) = each<(List<F64>, Str, Bool)>(
    ([10.5, 10.4, 10.2, 10.1, 9.9, 9.8, 9.6, 9.4, 9.3, 9.1, 8.9, 8.7, 8.5], "1.9", true),
    ([10.5, 10.4, 10.3, 10.1, 10.0, 9.8, 9.7, 9.5, 9.3, 9.1, 8.9, 8.7, 8.5], "2.0", false),
  )
  var desk = Desk.approaching()
  desk.judge_from("2025-01-01", 10, magnitudes)
  tab = open_with(desk.diary)
  expect figures(tab).n == shown
  expect low_n_signs(tab) == (is_low, is_low)
}

test "the page warns just when the n that it shows is from 0.0 to 1.9, whatever the forecast says" {
  set_time_limit(120s)
  (activity, shown) =
    each((-0.1, "-0.1"), (-0.03, "0.0"), (1.0, "1.0"), (1.93, "1.9"), (1.97, "2.0"), (4.0, "4.0"))

  // It stays visible, it's out of reach, or the table has no more nights to forecast.
  (absolute, last_night) = each((6.0, 180), (13.0, 180), (6.0, 200))
  var desk = Desk.receding()
  for number in 0..=last_night by 20 {
    traveled = F64(number) / 100.0
    distance = 5.0 * (0.5 + traveled).log10() + 2.5 * activity * (1.0 + traveled).log10()
    desk.judge(number, absolute + distance)
  }

  tab = open_with(desk.diary)
  is_low = shown.starts_with("0.") or shown.starts_with("1.")
  expect figures(tab).n == shown
  expect low_n_signs(tab) == (is_low, is_low)
}

fn outburst_notice(height: Str, night: Str) -> Text {
  "The comet is in outburst, and stood {height} magnitudes above its curve on {night}. It may be visible when these dates say it isn’t."
}

const outburst_mark = "Leaves the outburst out"

test "a comet in outburst keeps the dates of its curve, under a notice that it may be visible" {
  (reach, remark, verdict) = each<(Magnitude, Str, Str)>(
    (9, "In Binoculars", "From Mar 11, 2025 until about May 31, 2025"),
    (7.2, "Out of every instrument’s reach", "Probably too faint."),
  )
  tab = open_with(after_quiet_nights([6.9, 6.9], reach).diary)
  expect remarks(tab).until == remark
  expect tab.texts(css(".verdict"))[0].starts_with(verdict)
  expect tab.texts(css(".findings .alert, .verdict"))[0] == outburst_notice("2.9", "Feb 5, 2025")
  expect tab.texts(css(".figures .caveat")) == [outburst_mark]
}

fn outburst_notices(tab: BrowserTab) -> List<Text> {
  tab.texts(css(".findings .alert")).filter(it => it.starts_with("The comet is in outburst"))
}

test "the notice follows an outburst down, and goes when it ends or if it's unconfirmed" {
  (magnitudes, notices) = each<(List<F64>, List<Text>)>(
    ([6.9, 6.9, 7.5, 8.2], [outburst_notice("1.4", "Feb 15, 2025")]),
    ([6.9, 6.9, 9.7, 9.6], []),
    ([6.9], []),
  )
  tab = open_with(after_quiet_nights(magnitudes, 9).diary)
  expect tab.texts(css(".findings .alert")) == notices
  expect tab.is_visible(outburst_mark) == not notices.is_empty()
}

// What can come next in a diary: how many days later, how far above the curve, and in what sky.
table Sequel | days: Int | excess: F64 | sky: Sky {
  bright     | 2         | 2.0         | :clear
  fading     | 2         | 1.2         | :clear
  hazy       | 2         | 2.6         | :hazy
  quiet      | 2         | 0.0         | :clear
  after_gap  | 35        | 1.6         | :clear
}

test "the notice shows just while an outburst is listed as going on, with its latest good night" {
  set_time_limit(120s)
  var desk = quiet_comet(), number = 40
  for sequel in [each(Sequel.bright, :hazy), :bright, each(Sequel.all), each(Sequel.all)] {
    number += sequel.days
    desk.judge(number, receding_magnitude(number) - sequel.excess, sky: sequel.sky)
  }

  tab = open_with(desk.diary)
  is_going_on = tab.has_text(css(".episodes"), "not yet seen to end")
  expect tab.is_visible(outburst_mark) == is_going_on
  if not is_going_on {
    expect outburst_notices(tab) == []
    return
  }

  // The log has the latest night first.
  row = tab.texts(css(".standing")).find("Outburst") else panic("the log has no outburst")
  height = tab.texts(css(".excess"))[row].to_float() else panic("that's not a height")
  night = tab.texts(css("tbody td:first-child"))[row]
  expect outburst_notices(tab) == [outburst_notice(height.to_fixed(1), night)]
}

test "there's no notice of an outburst without a forecast" {
  var desk = after_quiet_nights([6.9, 6.9], 9)
  desk.log(day_of("2026-05-16"), :missed(desk.a))
  tab = open_with(desk.diary)
  expect tab.has_text(css(".episodes"), "not yet seen to end")
  expect tab.count(css(".verdict, .findings .alert, .caveat")) == 0
}

test "the notice of an outburst shows alongside the other warnings" {
  var desk = every_fifth_night(found_in_outburst + [6.0, 6.0])
  desk.log(
    day_of("2025-04-17"),
    :missed(desk.diary.add_star(Star { name: "Faint", magnitude: 12 })),
  )

  tab = open_with(desk.diary)
  expect tab.texts(css(".findings .alert")) == [
    outburst_notice("2.3", "Apr 16, 2025"),
    low_n_warning,
    "It wasn’t seen on Apr 17, 2025, when the curve says that it should have been. It may be fading faster than this.",
  ]
  expect tab.texts(css(".figures .caveat")) == [outburst_mark, low_n_mark]
}

const drifted: List<F64> = six_quiet_nights + [9.9, 9.8, 9.7, 11.6, 11.5]

test "the warnings of an n below 0, a low n and a drift each offer a break, and add none" {
  tab = open_with(every_fifth_night(each(found_fading, found_in_outburst, drifted)).diary)
  tab.click("Add a break")
  expect tab.texts(css("dialog h2")) == ["Add a break"]
  tab.click("Cancel")
  expect tab.count(css(".break")) == 0 and tab.is_disabled("Undo")
}

test "no warning of an earlier stretch is put on the forecast" {
  var desk = every_fifth_night(each(found_fading, found_in_outburst, drifted))
  expect open_with(desk.diary).count(css(".findings .alert")) == 1

  desk.judge_from("2025-05-31", 5, [9.0, 9.2, 9.4])
  tab = open_with(desk.with_break("2025-05-01").diary)
  expect (tab.count(css(".verdict")), tab.count(css(".alert, .caveat"))) == (1, 0)
}

fn warnings(desk: Desk) -> List<Text> { open_with(desk.diary).texts(css(".findings .alert")) }

fn fainter_warning(amount: Str) -> Text {
  "Lately it has been {amount} magnitudes fainter than its curve, so treat these dates with doubt. Add a break"
}

const off_curve_warning = "More of its good nights are off the curve than on it, so treat these dates with doubt. Add a break"

test "a comet that goes on breaking up keeps its curve and its warning" {
  (nights, expected) = each<(Int, List<Text>)>(
    (9, [fainter_warning("2.2")]),
    (10, [fainter_warning("2.7")]),
    (11, [fainter_warning("3.4"), off_curve_warning]),
  )
  tab = open_with(breaking_up(nights).diary)
  expect spreadsheet(tab).count(row => row.has("Ordinary")) == 5
  expect tab.texts(css(".findings .alert")) == expected
}

test "the forecast warns once more good nights are off the curve than on it" {
  // The first three nights are off the curve, and the latest three are on it.
  var desk = every_fifth_night([8.0, 8.9, 8.4, 10.2, 10.1, 10.0])
  desk.judge(day_of("2025-01-02"), 9.0, sky: :hazy)
  expect warnings(desk) == []
  desk.judge(day_of("2025-01-03"), 6.0)
  expect warnings(desk) == [off_curve_warning]
}

test "however a comet breaks up, it's doubted just when more nights are off its curve than on it" {
  set_time_limit(120s)
  var watch = Watch.at_random(each(0..12), 0.1)
  tab = open_with(watch.break_up()[each(3, 9)].diary)
  rows = spreadsheet(tab)
  (off, on) = (rows.count(row => row.has("Off the curve")), rows.count(row => row.has("Ordinary")))
  expect tab.is_visible(off_curve_warning) == (off > on and not figures(tab).n.starts_with("-"))
}

const miss_warning = "It wasn’t seen on Feb 1, 2025, when the curve says that it should have been. It may be fading faster than this."

// Six quiet nights, a second instrument that reaches 14, and perhaps a miss in the first on 1
// February.
fn with_larger_instrument(is_missed: Bool) -> (Desk, InstrumentId) {
  var desk = every_fifth_night(six_quiet_nights)
  larger = desk.diary.add_instrument(Instrument { name: "Larger", reach: 14 })
  faint = desk.diary.add_star(Star { name: "Faint", magnitude: 12 })
  if is_missed { desk.log(day_of("2025-02-01"), :missed(faint)) }
  (desk, larger)
}

test "finding it far too faint keeps a miss's warning, and three such nights bring their own" {
  is_missed = each(true, false)
  var (desk, larger) = with_larger_instrument(is_missed)
  for i, (magnitude, drift) in [(12.5, ""), (12.8, ""), (13.1, "3.0"), (13.4, "3.5")] {
    desk.judge(day_of("2025-02-01") + 5 * i, magnitude, instrument: larger)
    tab = open_with(desk.diary)
    var expected = List<Text>()
    if is_missed { expected.push(miss_warning) }
    if not drift.is_empty() { expected.push(fainter_warning(drift)) }
    expect tab.texts(css(".findings .alert")) == expected
    expect figures(tab) is PerFigure { h: "6.1", n: "3.9", .. }
    expect tab.texts(css(".verdict"))[0] == "Until about Sep 1, 2025 (Aug 12 to Oct 24)."
  }
}

test "only a sighting that's near the curve ends a miss's warning" {
  (magnitude, expected) = each<(F64, List<Text>)>((11.9, [miss_warning]), (9.8, []))
  var (desk, _) = with_larger_instrument(true)
  desk.judge(day_of("2025-02-06"), magnitude)
  expect warnings(desk) == expected
}

test "an unmatched instrument that reads a little fainter brings no warning" {
  var (desk, larger) = with_larger_instrument(false)
  desk.judge_from("2025-02-01", 5, [10.7, 10.6, 10.5], instrument: larger)
  expect warnings(desk) == []
}

test "a range that outlasts the forecast has only its first day" {
  expect open_with(after_quiet_nights([], 14).diary).texts(css(".verdict"))
    == ["Until about Dec 2, 2025 (any time from Oct 9)."]
}

test "a comet that drifts above its held curve has no outburst, but a warning that offers a break" {
  brightening: List<F64> = [9.9, 9.8, 9.7, 9.5, 9.3, 9.0, 8.7, 8.4, 8.1, 7.9]
  tab = open_with(every_fifth_night(six_quiet_nights + brightening).with_held(3.9).diary)
  expect tab.count(css(".episodes")) == 0 and figures(tab).h == "6.0"
  expect tab.texts(css(".alert, .caveat")) == [
    "Lately it has been 0.8 magnitudes brighter than its curve, so treat these dates with doubt. Add a break",
  ]
  tab.click("Add a break")
  expect tab.texts(css("dialog h2")) == ["Add a break"]
}

test "a comet that passes behind the Sun has a spell on each side" {
  var desk = every_fifth_night([7.0, 7.0, 7.0])
  desk.diary.distances = distance_text.read("""
    2025-01-01  1.0  1.0
    2025-02-01  1.0  1.0
    2025-03-01  1.9  1.0
    2025-03-15  2.0  1.0
    2025-04-01  1.9  1.0
    2025-05-01  1.0  1.0
    """)
  expect open_with(desk.diary).texts(css(".verdict")) == [
    "Until Feb 28, 2025, when it gets too near the Sun. From Apr 2, 2025 until at least May 1, 2025, where the forecast ends.",
  ]
}
