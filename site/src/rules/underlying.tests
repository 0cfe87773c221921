import ./fixtures { quiet, season }

fn falling(from: F64, step: F64, nights: Int) -> List<F64> {
  List.filled_by(nights, i => from - step * F64(i))
}

// Returns n, and the position and the size of each confirmed outburst.
fn outcome(nights: [GoodNight]) -> (Text, List<(Int, Int)>) {
  fitted = curve_of(nights) else panic("no curve")
  found = confirmed_episodes(nights, fitted).map(episode => {
    (time.days_between(nights[0].date, episode.first().date) / 5, Int(episode.nights.size))
  })

  (fitted.law.activity.to_fixed(1), found)
}

test "a diary with no outburst gets the plain fit" {
  nights = season(5.0, [0.1, -0.1, 0.0, 0.2, 1.5, 0.0, -0.2, 0.1])
  expect curve_of(nights) == curve.fit(nights.map(night => night.point))
  expect curve_of(nights[..2]) is none
}

test "two long outbursts both stay, with hardly a quiet night between them" {
  one = falling(2.0, 0.1, 14)
  expect outcome(season(4.0, quiet(3) + one + quiet(2) + one)) == ("4.0", [(3, 14), (19, 14)])
}

test "a second flare on an outburst's tail doesn't shape the curve either" {
  excesses = quiet(3) + falling(2.0, 0.2, 8) + falling(1.5, 0.02, each(1..16))
  expect outcome(season(4.0, excesses)) == ("4.0", [(3, excesses.size - 3)])
}

test "a bump in an outburst's fading doesn't end it" {
  excesses = quiet(3) + falling(2.0, 0.2, 7) + [0.8, 0.9, 1.0, 1.1, 1.2, 1.2, 1.2, 1.1, 1.1, 1.0]
  expect outcome(season(4.0, excesses)) == ("4.0", [(3, 17)])
}

test "an outburst that takes three nights to reach its height stays too" {
  excesses = quiet(4) + [0.8, 1.8] + falling(3.0, 0.05, each(1..20))
  expect outcome(season(4.0, excesses)) == ("4.0", [(4, excesses.size - 4)])
}

test "a big outburst stays though a night just before it was far too faint" {
  excesses = quiet(3) + [-1.5, 0.0] + falling(2.0, 0.02, each(2..20))
  expect outcome(season(4.0, excesses)) == ("4.0", [(5, excesses.size - 5)])
}

test "the nights after a short outburst still measure n, though three before it couldn't" {
  expect outcome(season(8.0, quiet(3) + [2.0, 1.2, 0.6, 0.2] + quiet(20))) == ("8.0", [(3, 3)])

  // By the curve of the first three nights, this one never comes back under the threshold.
  expect outcome(season(8.0, quiet(3) + falling(3.0, 0.3, 10) + quiet(20))) == ("8.0", [(3, 9)])
}

test "a small outburst stays after its end, if its nights leave no doubt of it" {
  excesses = quiet(3) + falling(1.0, 0.02, 20) + quiet(2)
  expect outcome(season(4.0, excesses)) == ("4.0", [(3, 20)])
}

test "a rise that's barely confirmed, and perhaps only on its third night, stays as it fades" {
  before = each<List<F64>>(quiet(3), [0.1, -0.1, 0.0], [0.16, -0.1, -0.2, 0.14])
  (first, second) = (F64(each(5..=11)) / 10.0, F64(each(5..=11)) / 10.0)
  excesses = before + [first] + falling(second, 0.01, 12)
  var was_confirmed = false
  for size in before.size + 2..=excesses.size {
    is_confirmed = not outcome(season(4.0, excesses[..size])).1.is_empty()
    expect is_confirmed or not was_confirmed
    was_confirmed = is_confirmed
  }
}

test "a small rise is withdrawn if the nights after it show that it was scatter" {
  rise = quiet(3) + [0.7, 0.7]
  expect outcome(season(4.0, rise)).1 == [(3, 2)]
  expect outcome(season(4.0, rise + [0.1, -0.2, 0.4, 0.7, 0.3, -0.1, 0.5, 0.2, 0.4])).1 == []
}

test "later nights that no law would fit don't take an outburst away" {
  excesses = quiet(3) + falling(2.0, 0.25, 30)
  expect outcome(season(4.0, excesses)).1 == [(3, 7)]
}

test "any three nights or more make a finite curve" (steps: List<(u8, i8, i8)>) {
  var nights = season(4.0, quiet(3)), day = 10
  for (days, x, y) in steps {
    day += 1 + Int(days) % 14
    point = Point { sun_term: F64(x) / 64.0, level: 9.0 + F64(y) / 16.0, weight: 0.5 }
    nights.push(GoodNight { date: fixtures.night(day), point })
  }

  law = curve_of(nights)?.law else panic("no curve")
  expect law.absolute.is_finite() and law.activity.is_finite()
}
