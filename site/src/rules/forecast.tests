import ./diary { Entry, Instrument, Sky, Star }
import ./fixtures { Desk, night, receding_magnitude }

// The comet is of magnitude 7.87 on night 40, and passes 10 between nights 95 and 96.
fn followed() -> Desk {
  var desk = Desk.receding()
  for number in 0..=40 by 2 { desk.judge(number, receding_magnitude(number)) }
  desk
}

fn forecast_of(desk: Desk) -> Forecast? { Forecast.of(desk.diary, Analysis.of(desk.diary)) }

fn windows_of(desk: Desk, instrument: Int) -> List<Window> {
  forecast_of(desk)?.outlooks[instrument].windows else panic("no forecast")
}

test "the comet stays visible until the curve passes the instrument's reach" {
  [window] = windows_of(followed(), 0) else panic("there's one window")
  expect (window.first, window.last) == (night(40), night(95))
  expect window.ending is :fades(earliest, some(latest))
    and earliest < night(90)
    and latest > night(100)
}

test "an instrument that reads fainter loses the comet sooner than its reach suggests" {
  var desk = followed()
  reflector = desk.diary.add_instrument(Instrument { name: "Reflector", reach: 10.5 })
  for number in [0, 10, 20] {
    desk.judge(number, receding_magnitude(number) + 0.5, instrument: reflector)
  }

  expect windows_of(desk, 1).map(window => window.last) == [night(95)]
}

test "the forecast stops where the table does" {
  var desk = followed()
  _ = desk.diary.add_instrument(Instrument { name: "Observatory", reach: 20 })
  _ = desk.diary.add_instrument(Instrument { name: "Eye", reach: 5 })
  expect windows_of(desk, 1)
    == [Window { first: night(40), last: night(200), ending: :forecast_ends }]
  expect windows_of(desk, 2) == []

  desk.judge(200, receding_magnitude(200))
  expect forecast_of(desk) is none
}

test "a comet can be lost near the Sun and come back" {
  chances = [Chance.sure, :likely, :near_sun, :sure, :likely, :likely, :unlikely, :too_faint]
  days = List.filled_by(chances.size, i => Day { date: night(i), chance: chances[i] })
  expect windows(days) == [
    Window { first: night(0), last: night(1), ending: :nears_sun },
    Window { first: night(3), last: night(5), ending: :fades(night(3), night(6)) },
  ]
  expect windows(days[..7])[1].ending == :fades(night(3), none)
  expect bands(days)[4] == Band { first: night(4), last: night(5), chance: :likely }
}

test "a bright comet can't be seen beside the Sun" {
  fitted = Analysis.of(followed().diary).latest().curve else panic("no curve")
  expect chance(fitted, Row { date: night(0), earth: 1, sun: 0.33 }, 10.0) == :near_sun
  expect chance(fitted, Row { date: night(0), earth: 1, sun: 0.36 }, 10.0) == :sure
}

test "only a deep miss in a clear sky, since the last sighting, casts doubt on the forecast" {
  (number, sky, is_deep, is_surprise) = each(
    (44, Sky.clear, true, true),
    (44, Sky.hazy, true, false),
    (44, Sky.clear, false, false),
    (39, Sky.clear, true, false),
    (150, Sky.clear, true, false),
  )
  var desk = followed()
  star = desk.diary.add_star(Star { name: "Faintest", magnitude: if is_deep { 13 } else { 8 } })
  _ = desk.diary.add_entry(Entry {
    night: night(number),
    instrument: desk.binoculars,
    sky,
    sighting: :missed(star),
  })

  expect (surprising_miss(desk.diary, Analysis.of(desk.diary)) is not none) == is_surprise
}

test "the forecast stops after two years, however long the table is" {
  var desk = followed()
  desk.diary.distances =
    Table.of(desk.diary.distances.rows + [Row { date: night(3000), earth: 20, sun: 20 }])
  expect forecast_of(desk)?.last == night(40 + 730)
}

// How much fainter than the curve a sighting is. Two of these are on either side of 1.5.
table Shortfall | amount: F64 | is_far: Bool {
  on_curve      | 0.0         | false
  nearly_far    | 1.45        | false
  just_far      | 1.55        | true
  very_far      | 4.0         | true
}

data Look { shortfall: Shortfall, sky: Sky, is_unmatched: Bool }

// Logs up to six looks, on every fourth night from night 44. That's too far apart to match a second
// instrument, and too few to move the curve.
fn Desk.look(edit self, looks: [Look]) {
  larger = @diary.add_instrument(Instrument { name: "Larger", reach: 16 })
  for i, look in looks {
    @judge(
      44 + 4 * i,
      receding_magnitude(44 + 4 * i) + look.shortfall.amount,
      instrument: if look.is_unmatched { larger } else { @binoculars },
      sky: look.sky,
    )
  }
}

test "a miss's warning lasts until the comet is seen within 1.5 of its curve, in any way" (
  drawn: List<Look>,
) {
  looks = drawn[..min(6, drawn.size)]
  var desk = followed()
  desk.log(44, :missed(desk.diary.add_star(Star { name: "Faintest", magnitude: 13 })))
  desk.look(looks)
  expect (surprising_miss(desk.diary, Analysis.of(desk.diary)) is not none)
    == looks.all(look => look.shortfall.is_far)
}

test "three nights without haze that are far too faint are a drift, in any instrument" (
  drawn: List<Look>,
) {
  looks = drawn[..min(6, drawn.size)]
  var desk = followed()
  desk.look(looks)
  drift = Analysis.of(desk.diary).latest().drift()
  if looks.filter(look => look.sky != :hazy) is [.., a, b, c]
      and [a, b, c].all(look => look.shortfall.is_far) {
    expect drift is some(amount) and amount <= -1.5
  } else if looks.all(look => look.is_unmatched or look.sky == :hazy) {
    expect drift is none
  }
}
