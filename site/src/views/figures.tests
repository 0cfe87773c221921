import test_tabs { css }
import ../pages { PerFigure, figures, open_with, remarks }
import ../rules/distances { Distance, Row, Table }
import ../rules/fixtures {
  Desk, day_of, every_fifth_night, night, quiet_comet, six_quiet_nights, slow_fader,
}

with test_tabs

test "the figures are the comet's own, and a later miss isn't the latest estimate" {
  var desk = quiet_comet()
  desk.log(day_of("2020-02-11"), :missed(desk.a))
  tab = open_with(desk.diary)

  // The reflector loses it when the curve reaches 12 less its offset, which is on night 149.
  expect figures(tab) == PerFigure { latest: "8.37", h: "7.0", n: "3.0", until: "May 29, 2020" }
  expect tab.is_visible("Feb 10, Reflector") and tab.is_visible("In Reflector")
}

test "a few nights close together can't measure n, and the page says so" {
  var desk = Desk.receding()
  for number in 0..3 { desk.judge(number, 5.5) }
  expect open_with(desk.diary).is_visible("Mostly assumed, so far")
}

test "a diary with only a miss has no figures" {
  var desk = Desk.receding()
  desk.log(0, :missed(desk.a))
  expect figures(open_with(desk.diary)) == PerFigure { latest: "–", h: "–", n: "–", until: "–" }
}

// What's said under "Visible until" of a steady comet that's 1 au from Earth, in binoculars that
// reach 10. It's 15° from the Sun at 0.26 au, and 60° at 1.
fn last_chance(magnitude: F64, sun: Distance) -> Text {
  var desk = Desk()
  desk.diary.distances = Table.of([0, 30].map(it => Row { date: night(it), earth: 1, sun }))
  for number in 0..3 { desk.judge(number, magnitude) }
  remarks(open_with(desk.diary)).until
}

test "a brilliant comet beside the Sun isn't said to be out of reach" {
  expect last_chance(1.0, 0.26) == "Too near the Sun, or too faint"
}

test "a comet is called out of reach just when it's too faint, wherever the Sun is" {
  (magnitude, sun) = (each(-1.0, 5.0, 9.5, 10.5, 15.0), each<Distance>(0.05, 0.26, 0.4, 1, 1.9))
  expect (last_chance(magnitude, sun) == "Out of every instrument’s reach") == (magnitude > 10.0)
}

test "after a break the figures are the last stretch's, and say since when" {
  expect open_with(slow_fader().diary).count(css(".since")) == 0
  tab = open_with(slow_fader().with_break("2025-05-01").diary)
  expect figures(tab) == PerFigure { latest: "10.20", h: "6.4", n: "2.5", until: "Oct 31, 2025" }
  expect tab.texts(css(".figures .since")) == ["Since May 1, 2025", "Since May 1, 2025"]
  expect tab.count(css(".episodes, .alert, .caveat")) == 0
}

test "until the last stretch has a curve, the page counts the good nights that it still needs" {
  var desk = every_fifth_night(six_quiet_nights + [8.9, 8.8]).with_break("2025-01-31")
  desk.log(day_of("2025-02-07"), :missed(desk.a))
  desk.judge(day_of("2025-02-08"), 8.8, sky: :hazy)
  tab = open_with(desk.diary)
  expect figures(tab) is PerFigure { h: "–", n: "–", until: "–", .. }
  expect remarks(tab) is PerFigure {
    h: "Needs 1 more good night",
    n: "Needs 1 more good night",
    until: "No forecast yet",
    ..,
  }

  expect tab.is_visible(
    "There’s no forecast until the stretch since Jan 31, 2025 has a curve. It needs 1 more good night."
  )
  expect tab.count(css(".verdict, .ahead, .steps")) == 0

  // The new stretch's estimates are drawn, but only the first six have a height.
  expect (tab.count(css(".estimate")), tab.count(css(".excess"))) == (9, 6)

  desk.judge(day_of("2025-02-10"), 8.7)
  expect figures(open_with(desk.diary))
    is PerFigure { h: "5.1", n: "3.9", until: "Oct 12, 2025", .. }
}

test "with two nights, the figures, the outbursts and the forecast each say what they wait for" {
  tab = open_with(every_fifth_night(six_quiet_nights[..2]).diary)
  expect remarks(tab) is PerFigure { h: "Needs 3 good nights", n: "Needs 3 good nights", .. }
  expect tab.is_visible("Outbursts can be told from ordinary nights once there’s a curve.")
  expect tab.is_visible("A forecast follows from the curve, once there is one.")
}

test "nights over a range of distances measure n, and the page says how well" {
  var desk = every_fifth_night(six_quiet_nights)
  for (date, magnitude) in [("2025-03-01", 9.4), ("2025-04-01", 8.5), ("2025-05-01", 7.6)] {
    desk.judge(day_of(date), magnitude)
  }

  tab = open_with(desk.diary)
  expect figures(tab) is PerFigure { h: "6.2", n: "3.7", .. }
  expect remarks(tab).n == "Give or take 0.4. Most are near 4"
}
