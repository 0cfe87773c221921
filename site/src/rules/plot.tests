import ./diary { Instrument, Sighting, Star }
import ./fixtures { Desk, followed, night, receding_magnitude, slow_fader }
import ./magnitude { Magnitude }

fn plot(desk: Desk, stage: Stage) -> Plot {
  analysis = Analysis.of(desk.diary)
  Plot.of(desk.diary, analysis, Forecast.of(desk.diary, analysis), stage) else panic("no plot")
}

fn six_nights() -> Desk { followed(50, 10) }

test "at every stage, a quiet comet's dots lie on its curve" {
  drawn = plot(six_nights(), each(Stage.as_judged, :matched, :without_earth, :without_sun))
  expect drawn.dots.size == 6
  for dot in drawn.dots {
    sample =
      drawn.curves[0].first_where(it => it.date == dot.measurement.entry.night) else panic("a gap")
    expect sample.magnitude.is_near(dot.magnitude, 0.02)
  }
}

test "the forecast carries on from the last night, until distance is taken out" {
  ahead = plot(six_nights(), :matched).ahead
  expect (ahead[0].date, ahead[ahead.size - 1].date) == (night(50), night(110))
  expect ahead[ahead.size - 1].magnitude.is_near(receding_magnitude(110), 0.03)
  expect plot(six_nights(), :without_earth).ahead.is_empty()
}

test "a night outside the table is drawn only where distance isn't needed" {
  var desk = six_nights()
  desk.judge(-5, 6.0)
  desk.log(300, :missed(desk.a))
  (before, after) = (plot(desk, :matched), plot(desk, :without_sun))
  expect (before.dots.size, before.arrows.size) == (7, 1)
  expect (after.dots.size, after.arrows.size) == (6, 0)
}

test "at every stage, each dot and arrow is inside the frame, however far it is from the curve" {
  var desk = six_nights()
  desk.judge(25, each(-1.0, 20.0))
  desk.log(35, :missed(desk.diary.add_star(Star {
    name: "Limit",
    magnitude: each<Magnitude>(-2, 22),
  })))

  drawn = plot(desk, each(Stage.as_judged, :matched, :without_earth, :without_sun))
  marks = drawn.dots.map(it => (it.measurement.entry.night, it.magnitude))
    + drawn.arrows.map(it => (it.limit.entry.night, it.magnitude))
  expect marks.size == 8
  for (date, magnitude) in marks {
    expect 0.0 < drawn.frame.x(date) < 100.0 and 0.0 < drawn.frame.y(magnitude) < 100.0
  }
}

test "an arrow is corrected just as a dot of the same magnitude, night and instrument is" {
  var desk = six_nights()
  reflector = desk.diary.add_instrument(Instrument { name: "Reflector", reach: 12 })
  for number in [0, 10, 20] {
    desk.judge(number, receding_magnitude(number) + 0.5, instrument: reflector)
  }

  for sighting in [Sighting.seen(desk.b, desk.c, 0), :missed(desk.b)] {
    _ = desk.diary.add_entry(Entry {
      night: night(33),
      instrument: reflector,
      sky: :clear,
      sighting,
    })
  }

  drawn = plot(desk, each(Stage.as_judged, :matched, :without_earth, :without_sun))
  expect drawn.arrows[0].magnitude == drawn.dots[drawn.dots.size - 1].magnitude
}

fn ends(line: [Sample]) -> Text { "{line[0].date} to {line[line.size - 1].date}" }

test "at every stage, each stretch's curve runs over its own dates and through its own dots" {
  desk = slow_fader().with_break("2025-05-01")
  drawn = plot(desk, each(Stage.as_judged, :matched, :without_earth, :without_sun))
  expect drawn.curves.map(it => ends(it))
    == ["2025-01-01 to 2025-04-30", "2025-05-01 to 2025-07-30"]
  for dot in drawn.dots {
    samples =
      drawn.curves.flat_map(line => line.filter(it => it.date == dot.measurement.entry.night))
    expect not samples.is_empty() and samples.all(it => it.magnitude.is_near(dot.magnitude, 0.1))
  }
}

test "a stretch with no curve has no line and no forecast, and its Sun is taken out by an n of 4" {
  drawn = plot(six_nights().with_break("2020-02-10"), each(Stage.matched, :without_sun))
  expect drawn.curves.map(it => ends(it)) == ["2020-01-01 to 2020-02-09"] and drawn.ahead.is_empty()

  // Its n is really 3, and on night 50 that leaves 2.5 log 1.5, which is 0.44.
  dots = plot(six_nights().with_break("2020-02-10"), :without_sun).dots
  expect dots[5].magnitude.is_near(7.0 - 0.44, 0.01)
}

test "the frame has every break, but no curve runs past the logged nights to meet one" {
  desk = six_nights().with_break(each("2019-06-01", "2020-06-01"))
  drawn = plot(desk, :matched)
  expect 0.0 < drawn.frame.x(desk.diary.breaks.all[0].date) < 100.0
  expect drawn.curves == plot(six_nights(), :matched).curves
}
