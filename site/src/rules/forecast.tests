import ./diary { Instrument }
import ./fixtures { Desk, every_other_night, night, receding_magnitude }

fn forecast_of(desk: Desk) -> Forecast? { Forecast.of(desk.diary, Analysis.of(desk.diary)) }

fn windows_of(desk: Desk, instrument: Int) -> List<Window> {
  forecast_of(desk)?.outlooks[instrument].windows else panic("no forecast")
}

test "the comet stays visible until the curve passes the instrument's reach" {
  [window] = windows_of(every_other_night(), 0) else panic("there's one window")
  expect (window.first, window.last) == (night(40), night(95))
  expect window.ending is :fades(earliest, some(latest))
    and earliest < night(90)
    and latest > night(100)
}

test "an instrument that reads fainter loses the comet sooner than its reach suggests" {
  var desk = every_other_night()
  reflector = desk.diary.add_instrument(Instrument { name: "Reflector", reach: 10.5 })
  for number in [0, 10, 20] {
    desk.judge(number, receding_magnitude(number) + 0.5, instrument: reflector)
  }

  expect windows_of(desk, 1).map(window => window.last) == [night(95)]
}

test "the forecast stops where the table does" {
  var desk = every_other_night()
  _ = desk.diary.add_instrument(Instrument { name: "Observatory", reach: 20 })
  _ = desk.diary.add_instrument(Instrument { name: "Eye", reach: 5 })
  expect windows_of(desk, 1)
    == [Window { first: night(40), last: night(200), ending: :forecast_ends }]
  expect windows_of(desk, 2) == []

  desk.judge(200, receding_magnitude(200))
  expect forecast_of(desk) is none
}

test "a comet can be lost near the Sun and come back" {
  chances = [Chance.sure, :likely, :near_sun, :sure, :likely, :likely, :unlikely, :too_faint]
  days = List.filled_by(chances.size, i => Day { date: night(i), chance: chances[i] })
  expect windows(days) == [
    Window { first: night(0), last: night(1), ending: :nears_sun },
    Window { first: night(3), last: night(5), ending: :fades(night(3), night(6)) },
  ]
  expect windows(days[..7])[1].ending == :fades(night(3), none)
  expect bands(days)[4] == Band { first: night(4), last: night(5), chance: :likely }
}

test "a bright comet can't be seen beside the Sun" {
  fitted = Analysis.of(every_other_night().diary).latest().curve else panic("no curve")
  expect chance(fitted, Row { date: night(0), earth: 1, sun: 0.33 }, 10.0) == :near_sun
  expect chance(fitted, Row { date: night(0), earth: 1, sun: 0.36 }, 10.0) == :sure
}

test "the forecast stops after two years, however long the table is" {
  var desk = every_other_night()
  desk.diary.distances =
    Table.of(desk.diary.distances.rows + [Row { date: night(3000), earth: 20, sun: 20 }])
  expect forecast_of(desk)?.last == night(40 + 730)
}
