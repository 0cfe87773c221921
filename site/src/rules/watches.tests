// An observer who follows a comet whose true curve is known, for tests that generate their diaries.
import random
import ./curve { Law }
import ./diary { InstrumentId, Sky }
import ./fixtures { Desk, day_of, night }

// `day` is tonight's number, and `noise` is the scatter of his estimates. When he looks at random,
// it's about every `step` nights.
pub type Watch {
  pub desk: Desk,
  pub day: Int,
  pub rng: random.Rng,
  pub instrument: InstrumentId? = none,
  law: Law = Law { absolute: 6.0, activity: 4.0 },
  noise: F64,
  step: Int = 5,
}

// Starts with an empty diary, on the first night of its table.
pub fn Watch.new(is_approaching: Bool, noise: F64 = 0.0, seed: Int = 0) -> Watch {
  desk = if is_approaching { Desk.approaching() } else { Desk.receding() }
  day = if is_approaching { day_of("2025-01-01") } else { 0 }
  Watch { desk, day, noise, rng: random.new(seed) }
}

// Starts on any night of the comet's way in or out, with 3 to 14 nights on the curve, for an n from
// 1 to 8.
pub fn Watch.at_random(seed: Int, noise: F64) -> Watch {
  var watch = Watch(true, noise: noise, seed: seed)
  watch.law = Law { absolute: 4.0, activity: 1.0 + 7.0 * watch.rng.float() }
  watch.day += watch.rng.below(150)
  watch.step = watch.rng.between(2, 8)
  for _ in 0..watch.rng.between(3, 14) { watch.judge_and_wait(0.0) }
  watch
}

// Logs tonight, with the comet this far above its true curve.
pub fn Watch.judge(edit self, excess: F64, sky: Sky = :clear) {
  row = @desk.diary.distances.at(night(@day)) else panic("the table has ended")
  magnitude = @law.magnitude(row) - excess + @noise * @rng.normal()
  @desk.judge(@day, magnitude, instrument: @instrument, sky: sky)
}

// His next look is a few nights later, or now and then after a gap.
pub fn Watch.judge_and_wait(edit self, excess: F64, sky: Sky = :clear) {
  @judge(excess, sky: sky)
  @day += if @rng.chance(0.1) { @rng.between(10, 25) } else { @rng.between(1, @step + 2) }
}

pub fn Watch.log_quiet(edit self, nights: Int, days_apart: Int) {
  for _ in 0..nights {
    @judge(0.0)
    @day += days_apart
  }
}

// Returns the diary after each of ten nights of a break-up. That may start with a drop, may go on
// at any rate up to 0.12 magnitudes a day, and may level off.
pub fn Watch.break_up(edit self) -> List<Desk> {
  drop = if @rng.chance(0.3) { 0.0 } else { 2.0 * @rng.float() }
  rate = if @rng.chance(0.2) { 0.0 } else { 0.12 * @rng.float() }
  (deepest, start) = (1.0 + 4.0 * @rng.float(), @day - 3)
  var desks = List<Desk>()
  for _ in 0..10 {
    @judge_and_wait(-min(deepest, drop + rate * F64(@day - start)))
    desks.push(@desk)
  }

  desks
}
