// Magnitudes, and the way that a comparison with two stars becomes one. A larger magnitude is
// fainter.

pub type Hundredths = Decimal(2)

// The range runs from Sirius to well past what any amateur's telescope can show.
pub type Magnitude = Hundredths where -2 <= it <= 22, "must be from -2 to 22"

// How far the comet seemed to be along the way from the brighter star to the fainter one.
pub type Tenths = Int where 0 <= it <= 10

// This is the fractional method of variable-star observers, to the nearest hundredth.
pub fn between(brighter: Magnitude, fainter: Magnitude, tenths: Tenths) -> Magnitude {
  spec exact_thousandths = 10 * brighter.units + tenths * (fainter.units - brighter.units)
  claim -5 < 10 * result.units - exact_thousandths <= 5

  // A comet that was judged between two stars is never recorded outside them, even if a correction
  // has since put them in the other order.
  claim min(brighter, fainter) <= result <= max(brighter, fainter)

  thousandths = brighter.units * (10 - tenths) + fainter.units * tenths
  Hundredths.units((thousandths + 5).floor_div(10))
}

pub fn to_hundredths(value: F64) -> Hundredths {
  Hundredths.from_float(value, :half_up) else panic("a magnitude is finite")
}

expect between(7.2, 8.2, 3) == 7.5
expect between(7.2, 8.2, 0) == 7.2
expect between(7.2, 8.2, 10) == 8.2
expect between(7.0, 7.25, 3) == 7.08
expect between(-1.46, -0.72, 5) == -1.09
expect between(8.2, 7.2, 3) == 7.9
