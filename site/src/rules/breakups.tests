// Generated comets that keep to a curve and then break up.
import random
import ./analysis { Analysis, Standing }
import ./curve { Law }
import ./diary { Instrument, InstrumentId, Sky }
import ./fixtures { Desk, approach_start, night }
import ./readings

// An observer who starts on any night of the comet's way in or out. He looks about every `step`
// nights, and now and then after a gap.
pub type Watch {
  pub desk: Desk,
  pub rng: random.Rng,
  pub day: Int,
  law: Law,
  step: Int,
  noise: F64,
}

// Starts with 3 to 14 nights on the curve, for an n from 1 to 8.
pub fn Watch.new(seed: Int, noise: F64) -> Watch {
  var rng = random.new(seed)
  law = Law { absolute: 4.0, activity: 1.0 + 7.0 * rng.float() }
  (day, step) = (approach_start + rng.below(150), rng.between(2, 8))
  var watch = Watch { desk: Desk.approaching(), rng, day, law, step, noise }
  for _ in 0..watch.rng.between(3, 14) { watch.judge(0.0) }
  watch
}

// Logs tonight, with the comet this far above its true curve.
pub fn Watch.judge(edit self, excess: F64, sky: Sky = :clear, instrument: InstrumentId? = none) {
  row = @desk.diary.distances.at(night(@day)) else panic("the table has ended")
  magnitude = @law.magnitude(row) - excess + @noise * @rng.normal()
  @desk.judge(@day, magnitude, instrument: instrument, sky: sky)
  @day += if @rng.chance(0.1) { @rng.between(10, 25) } else { @rng.between(1, @step + 2) }
}

// Returns the diary after each of ten nights of a break-up. That may start with a drop, may go on
// at any rate up to 0.12 magnitudes a day, and may level off.
pub fn Watch.break_up(edit self) -> List<Desk> {
  drop = if @rng.chance(0.3) { 0.0 } else { 2.0 * @rng.float() }
  rate = if @rng.chance(0.2) { 0.0 } else { 0.12 * @rng.float() }
  (deepest, start) = (1.0 + 4.0 * @rng.float(), @day - 3)
  var desks = List<Desk>()
  for _ in 0..10 {
    @judge(-min(deepest, drop + rate * F64(@day - start)))
    desks.push(@desk)
  }

  desks
}

test "however a comet breaks up, at least three nights are on its curve" {
  set_time_limit(120s)
  var watch = Watch(each(0..300), each(0.0, 0.15))
  for desk in watch.break_up() {
    analysis = Analysis.of(desk.diary)
    standings = readings.measurements(desk.diary).map(it => analysis.standing(it))
    expect standings.count(it => it == Standing.ordinary) >= 3
  }
}

test "a comet that keeps to its curve and then breaks up has no outburst, confirmed or not" {
  set_time_limit(120s)
  var watch = Watch(each(0..600), each(0.0, 0.05))
  for desk in watch.break_up() { expect Analysis.of(desk.diary).episodes() == [] }
}

test "a break-up makes no outburst of a night on the curve that was set aside" {
  set_time_limit(120s)
  var watch = Watch(each(0..300), 0.0)
  other = watch.desk.diary.add_instrument(Instrument { name: "Other", reach: 12 })
  if each(true, false) { watch.judge(0.0, sky: :hazy) } else { watch.judge(0.0, instrument: other) }
  for desk in watch.break_up() { expect Analysis.of(desk.diary).episodes() == [] }
}

test "a big outburst stays confirmed, however the comet breaks up after it" {
  set_time_limit(120s)
  var watch = Watch(each(0..300), each(0.0, 0.05))
  start = watch.day
  for i, excess in [3.5, 3.2, 2.0, 1.0] {
    watch.day = start + 3 * i
    watch.judge(excess)
  }

  was_confirmed = is_confirmed_on(watch.desk, start)
  for desk in watch.break_up() { expect is_confirmed_on(desk, start) or not was_confirmed }
}

fn is_confirmed_on(desk: Desk, day: Int) -> Bool {
  Analysis.of(desk.diary).episodes().any(it => it.is_confirmed() and it.first().date == night(day))
}
