// A comet that falls away below its curve is taken to be breaking up. That can bend the curve until
// ordinary nights seem to have risen, so each rise is also weighed by the curve from before.
import time { Date }
import ./curve { Curve, Point, nights_needed }
import ./grading { recent_nights }
import ./rises { GoodNight }

// Takes the nights in order, and returns none unless the comet fell plainly below a curve that the
// first ones kept to. A slow break-up bends those too, so this takes the one that it's furthest
// below.
pub fn curve_before(nights: [GoodNight]) -> Curve? {
  points = nights.map(night => night.point)
  var kept = List<Curve>(), size = nights_needed
  while size < points.size {
    so_far = curve.least_squares(points[..size])
    kept.push(so_far)

    // One more night hardly moves a long diary's curve, so that's fitted less often.
    next = min(points.size, size + 1 + size / 16)
    if points[size..next].any(point => departure(so_far, point).abs() > 1.0) { break }
    size = next
  }

  (before, depth) = try kept.map(it => (it, lowest(it, points))).min_by(it => it.1)
  if depth < -1.0 { before } else { none }
}

// How far above a curve a night is, where 1 is as far as scatter and a poorly known n may put it.
fn departure(fitted: Curve, point: Point) -> F64 {
  fitted.law.excess(point) / fitted.threshold().hypot(fitted.margin_at(point.sun_term))
}

// The lowest departure that the next night didn't take back, so that one slip is no break-up.
fn lowest(fitted: Curve, points: [Point]) -> F64 {
  all = points.map(point => departure(fitted, point))
  lasting = List.filled_by(all.size, i => max(all[i], all.get(i + 1) else all[i]))
  lasting.min() else panic("a curve has nights")
}

// Whether a night is brighter than one of the last few good nights, by more than this curve's
// scatter and distance explain.
pub fn has_risen(before: Curve, nights: [GoodNight], date: Date, point: Point) -> Bool {
  end = nights.partition_point(night => night.date < date)
  nights[max(0, end - recent_nights)..end].any(earlier => {
    rise = before.law.excess(point) - before.law.excess(earlier.point)
    doubt = 2.0 * before.activity_error * (point.sun_term - earlier.point.sun_term)
    rise >= before.jump_threshold().hypot(doubt)
  })
}
