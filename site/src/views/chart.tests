import test_tabs { BrowserTab, css }
import ../pages { figures, open_with }
import ../rules/diary { Instrument }
import ../rules/fixtures {
  Desk, day_of, every_fifth_night, quiet_comet, receding_magnitude, six_quiet_nights,
}

with test_tabs

fn percent(tab: BrowserTab, target: Str, side: Str) -> F64 {
  style = tab.attribute(target, "style") else panic("it has no style")
  rest = style.cut_text("{side}:").1 else panic("it has no {side}")
  rest.cut('%').0.trim().to_float() else panic("that's not a number")
}

// Reads a height off the chart as a person would, by the labels on its axis.
fn magnitude_at(tab: BrowserTab, top: F64) -> F64 {
  labels = tab.texts(css(".y-tick"))[..2]
  values = labels.map(label => label.to_float() else panic("that's not a number"))
  tops = labels.map(label => percent(tab, css(".y-tick", text: label), "top"))
  values[0] + (top - tops[0]) * (values[1] - values[0]) / (tops[1] - tops[0])
}

fn height_of(tab: BrowserTab, target: Str) -> F64 { magnitude_at(tab, percent(tab, target, "top")) }

fn last_point(tab: BrowserTab, line: Str) -> (F64, F64) {
  path = tab.attribute(css(line), "d") else panic("it has no path")
  numbers = (path.replace("Z", "").cut_last(' ').1 else "").split(',')
    .list()
    .filter_map(it => it.to_float())
  (numbers[0], numbers[1])
}

test "each stage takes its own effect out of an estimate, and out of the curve" {
  tab = open_with(quiet_comet().diary)
  dot = css(`.estimate[data-tip^="Feb 10"][data-tip$="Reflector"]`)

  // On that night the comet is 0.9 au from Earth and 1.4 from the Sun.
  for (stage, estimate, curve) in [
    ("As judged", 8.37, 7.87), ("Instruments matched", 7.87, 7.87),
    ("Earth’s distance out", 8.10, 8.10), ("Sun’s distance out", 7.0, 7.0),
  ] {
    tab.click(stage)
    (x, y) = last_point(tab, ".curve")
    expect height_of(tab, dot).is_near(estimate, 0.02)
    expect magnitude_at(tab, y).is_near(curve, 0.02) and x.is_near(percent(tab, dot, "left"), 0.01)
  }
}

test "a missed night is an arrow at its star's magnitude, and never a dot" {
  var desk = quiet_comet()
  desk.log(day_of("2020-01-28"), :missed(desk.a))
  tab = open_with(desk.diary)
  expect (tab.count(css(".estimate")), tab.count(css(".limit"))) == (12, 1)
  expect height_of(tab, css(".limit")).is_near(7.0, 0.01)
  expect percent(tab, css(".limit"), "left") == percent(tab, css(".x-tick", text: "Jan 28"), "left")
}

test "the forecast line follows the law for another 48 nights" {
  tab = open_with(quiet_comet().diary)
  expect magnitude_at(tab, last_point(tab, ".ahead").1).is_near(9.76, 0.03)
  expect height_of(tab, css(".reach")).is_near(10.0, 0.01)
}

test "an outburst's band covers just its nights, and a hazy estimate is hollow" {
  var desk = quiet_comet()
  for date in ["2020-02-01", "2020-02-03"] { desk.judge_above(date, 1.0) }
  desk.judge(38, 8.5, sky: :hazy)
  tab = open_with(desk.diary)
  left = percent(tab, css(".episode.confirmed"), "left")
  right = left + percent(tab, css(".episode.confirmed"), "width")
  expect left == percent(tab, css(`.bursting[data-tip^="Feb 1,"]`), "left")
  expect right.is_near(percent(tab, css(`.bursting[data-tip^="Feb 3,"]`), "left"), 0.01)
  expect tab.count(css(".estimate .hollow")) == 1
}

test "without distances, the later stages say what they need" {
  var desk = Desk()
  desk.judge(0, 8.0)
  tab = open_with(desk.diary)
  expect tab.count(css(".estimate")) == 1
  tab.click("Sun’s distance out")
  expect tab.is_visible("This step needs the comet’s distances on the nights that you logged.")
}

test "the forecast can be put away" {
  tab = open_with(quiet_comet().diary)
  expect tab.count(css(".ahead")) == 1
  tab.click("Show the forecast")
  expect tab.count(css(".ahead")) == 0
}

test "a chart of more than a year says which year each date is in" {
  var desk = Desk()
  for number in [0, 400] { desk.judge(number, 8.0) }
  expect open_with(desk.diary).texts(css(".x-tick"))
    == ["2020", "Mar 2020", "May 2020", "Jul 2020", "Sep 2020", "Nov 2020", "2021"]
}

test "the forecast's band is its uncertainty, and a reach allows for the instrument's offset" {
  var desk = quiet_comet()
  desk.diary.correct_instrument(desk.reflector(), Instrument { name: "Reflector", reach: 9.5 })
  tab = open_with(desk.diary)
  expect height_of(tab, css(".reach.tone-1")).is_near(9.0, 0.01)

  // The band ends where it began, on the faint side of the latest night.
  expect magnitude_at(tab, last_point(tab, ".doubt").1).is_near(7.87 + 0.24, 0.02)
}

test "every estimate is drawn however it counts, and at every stage that has its distances" {
  var desk = quiet_comet()
  eye = desk.diary.add_instrument(Instrument { name: "Eye", reach: 6 })
  for (number, excess) in [(12, 1.0), (27, -2.0), (41, 1.0), (42, 1.0), (42, 1.0)] {
    desk.judge(number, receding_magnitude(number) - excess)
  }

  desk.judge(43, 8.0, sky: :hazy)
  desk.judge(44, 8.0, instrument: eye)
  desk.judge(-9, 6.0)
  for number in [42, -8] { desk.log(number, :missed(desk.a)) }
  tab = open_with(desk.diary)
  for (stage, dots, arrows) in [
    ("As judged", 20, 2),
    ("Instruments matched", 20, 2),
    ("Earth’s distance out", 19, 1),
    ("Sun’s distance out", 19, 1),
  ] {
    tab.click(stage)
    expect (tab.count(css(".mark.estimate")), tab.count(css(".mark.limit"))) == (dots, arrows)
  }
}

test "a bright night that only a hazy one follows isn't marked as an outburst" {
  var desk = quiet_comet()
  desk.judge(41, receding_magnitude(41) - 1.0)
  desk.judge(42, receding_magnitude(42) - 1.0, sky: :hazy)
  tab = open_with(desk.diary)
  expect tab.texts(css(".episode")) == ["?"]
  expect tab.count(css(".episode.confirmed, .bursting")) == 0
}

test "a break is marked on its own night, between two curves, and an earlier outburst stays marked" {
  desk = every_fifth_night(six_quiet_nights + [6.9, 6.9, 6.8, 6.7, 6.6])
  tab = open_with(desk.with_break("2025-02-10", note: "It split").diary)
  expect percent(tab, css(".break"), "left")
    == percent(tab, css(`.estimate[data-tip^="Feb 10"]`), "left")
  expect tab.attribute(css(".break span"), "data-tip") == "Feb 10, 2025: It split"
  expect (tab.count(css(".curve")), tab.count(css(".estimate"))) == (2, 11)
  expect (tab.texts(css(".episode")), tab.count(css(".bursting"))) == (["Outburst"], 2)
}

test "on a phone the chart starts without the forecast, though its date is given" {
  tab = open_with(every_fifth_night(six_quiet_nights).diary, width: 390)
  expect not tab.is_checked("Show the forecast") and tab.count(css(".ahead")) == 0
  expect figures(tab).until == "Sep 1, 2025"
  tab.click("Show the forecast")
  expect tab.count(css(".ahead")) == 1
}
