import ./fixtures { season }

fn point(sun_term: F64, level: F64) -> Point { Point { sun_term, level, weight: 1.0 } }

// Whether the nights after the first five are clearly a rise. Each is this far above the usual law.
fn is_clear_after_five(excesses: [F64]) -> Bool {
  nights = season(usual_activity, excesses)
  is_clear(nights[..5].map(night => night.point), nights[5..])
}

test "a step is clear, but a dip, a steeper law or a step within the scatter isn't" {
  step = List.filled(5, 0.0) + List.filled(8, 0.8)
  expect is_clear_after_five(step)
  expect not is_clear_after_five(step.map(it => -it))
  expect not is_clear_after_five(List.filled_by(13, i => 0.12 * F64(i)))
  expect not is_clear_after_five(List.filled_by(13, i => step[i] + [0.3, -0.3][i % 2]))
}

test "no later nights make a clear rise unclear" (later: List<i8>) {
  step = List.filled(5, 0.0) + List.filled(8, 0.8)
  expect is_clear_after_five(step + later.map(it => F64(it) / 10.0))
}

test "a night may be unusual if any likely n would make it so" {
  quiet = List.filled(3, point(0.5, 8.0))
  expect may_be_unusual(point(0.5, 7.5), quiet) and not may_be_unusual(point(0.5, 7.6), quiet)

  // With an n of 12, the comet should have faded to 9.2 by here.
  expect may_be_unusual(point(0.6, 8.7), quiet) and not may_be_unusual(point(0.6, 8.8), quiet)
}
