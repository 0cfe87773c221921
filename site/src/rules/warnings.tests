import ./diary { Entry, Instrument, Sky, Star }
import ./fixtures {
  Desk, day_of, every_fifth_night, every_other_night, found_fading, night, receding_magnitude,
}

fn has_surprising_miss(desk: Desk) -> Bool {
  diary = desk.diary
  surprising_miss(diary, readings.measurements(diary), Analysis.of(diary)) is not none
}

fn drift_of(desk: Desk) -> Hundredths? {
  drift(readings.measurements(desk.diary), Analysis.of(desk.diary))
}

test "an n below 0 leaves no warnings, even of a miss that its curve can't explain" {
  var desk = every_fifth_night(found_fading)
  desk.log(
    day_of("2025-02-10"),
    :missed(desk.diary.add_star(Star { name: "Faint", magnitude: 12 })),
  )
  expect has_surprising_miss(desk)
  expect Warnings.of(desk.diary, Analysis.of(desk.diary), none) == Warnings {}
}

test "only a deep miss in a clear sky, since the last sighting, casts doubt on the forecast" {
  (number, sky, is_deep, is_surprise) = each(
    (44, Sky.clear, true, true),
    (44, Sky.hazy, true, false),
    (44, Sky.clear, false, false),
    (39, Sky.clear, true, false),
    (150, Sky.clear, true, false),
  )
  var desk = every_other_night()
  star = desk.diary.add_star(Star { name: "Faintest", magnitude: if is_deep { 13 } else { 8 } })
  _ = desk.diary.add_entry(Entry {
    night: night(number),
    instrument: desk.binoculars,
    sky,
    sighting: :missed(star),
  })

  expect has_surprising_miss(desk) == is_surprise
}

// How much fainter than the curve a sighting is. Two of these are on either side of 1.5.
table Shortfall | amount: F64 | is_far: Bool {
  on_curve      | 0.0         | false
  nearly_far    | 1.45        | false
  just_far      | 1.55        | true
  very_far      | 4.0         | true
}

data Look { shortfall: Shortfall, sky: Sky, is_unmatched: Bool }

// Logs up to six looks, on every fourth night from night 44. That's too far apart to match a second
// instrument, and too few to move the curve.
fn Desk.look(edit self, looks: [Look]) {
  larger = @diary.add_instrument(Instrument { name: "Larger", reach: 16 })
  for i, look in looks {
    @judge(
      44 + 4 * i,
      receding_magnitude(44 + 4 * i) + look.shortfall.amount,
      instrument: if look.is_unmatched { larger } else { @binoculars },
      sky: look.sky,
    )
  }
}

test "a miss's warning lasts until the comet is seen within 1.5 of its curve, in any way" (
  drawn: List<Look>,
) {
  looks = drawn[..min(6, drawn.size)]
  var desk = every_other_night()
  desk.log(44, :missed(desk.diary.add_star(Star { name: "Faintest", magnitude: 13 })))
  desk.look(looks)
  expect has_surprising_miss(desk) == looks.all(look => look.shortfall.is_far)
}

test "three nights without haze that are far too faint are a drift, in any instrument" (
  drawn: List<Look>,
) {
  looks = drawn[..min(6, drawn.size)]
  var desk = every_other_night()
  desk.look(looks)
  if looks.filter(look => look.sky != :hazy) is [.., a, b, c]
      and [a, b, c].all(look => look.shortfall.is_far) {
    expect drift_of(desk) is some(amount) and amount <= -1.5
  } else if looks.all(look => look.is_unmatched or look.sky == :hazy) {
    expect drift_of(desk) is none
  }
}

test "a drift's size leaves out haze, misses, and nights that are past the table" {
  var desk = every_other_night()
  desk.look(List.filled(3, Look { shortfall: :very_far, sky: :clear, is_unmatched: true }))
  expect drift_of(desk) is some(amount) and F64(amount).is_near(-4.0, 0.02)

  before = drift_of(desk)
  for number in [44, 48, 52, 56] {
    desk.judge(number, receding_magnitude(number), sky: :hazy)
    desk.log(number, :missed(desk.a))
  }

  desk.judge(201, 9.0)
  expect drift_of(desk) == before
}
