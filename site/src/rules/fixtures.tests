// Helpers that the tests share.
import time { Date, TimeOfDay }
import ./breaks { HeldActivity }
import ./curve { Point }
import ./diary { Diary, Entry, EntryId, Instrument, InstrumentId, Sighting, Sky, Star, StarId }
import ./distances { Au, Row, Table }
import ./magnitude { Magnitude, to_hundredths }
import ./rises { GoodNight }
import ./ut { UtTime }

// Returns the night that's `number` days after 1 January 2020.
pub fn night(number: Int) -> Date {
  Date { year: 2020, month: 1, day: 1 }.plus_days(number) else panic("that's not a date")
}

// Returns the number of the night whose date is written as 2025-01-31.
pub fn day_of(text: Str) -> Int { time.days_between(night(0), night_of(text)) }

// A diary that has one instrument, and three stars of magnitudes 7, 8 and 9.
pub data Desk { diary: Diary, binoculars: InstrumentId, a: StarId, b: StarId, c: StarId }

pub fn Desk.new() -> Desk {
  var diary = Diary("Test")
  binoculars = diary.add_instrument(Instrument { name: "Binoculars", reach: 10 })
  a = diary.add_star(Star { name: "A", magnitude: 7 })
  b = diary.add_star(Star { name: "B", magnitude: 8 })
  c = diary.add_star(Star { name: "C", magnitude: 9 })
  Desk { diary, binoculars, a, b, c }
}

pub fn Desk.log(
  edit self,
  number: Int,
  sighting: Sighting,
  ut: UtTime? = none,
) -> ignorable EntryId {
  @diary.add_entry(Entry {
    night: night(number),
    instrument: @binoculars,
    sky: :clear,
    sighting,
    ut,
  })
}

// Logs an estimate of exactly this magnitude, against a star that's made for it.
pub fn Desk.judge(
  edit self,
  number: Int,
  magnitude: F64,
  instrument: InstrumentId? = none,
  sky: Sky = :clear,
  ut: UtTime? = none,
) {
  exact = Magnitude.of(to_hundredths(magnitude)) else panic("that's out of range")
  star = @diary.add_star(Star { name: "Star {@diary.stars.size}", magnitude: exact })
  sighting = Sighting.seen(star, @c, 0)
  _ = @diary.add_entry(Entry {
    night: night(number),
    instrument: instrument else @binoculars,
    sky,
    sighting,
    ut,
  })
}

// Logs these estimates on every `step` nights, from a date that's written as 2025-01-31.
pub fn Desk.judge_from(
  edit self,
  first: Str,
  step: Int,
  magnitudes: [F64],
  instrument: InstrumentId? = none,
) {
  for i, magnitude in magnitudes {
    @judge(day_of(first) + step * i, magnitude, instrument: instrument)
  }
}

// Gives the diary a comet that leaves Earth and the Sun at a steady rate for 200 days.
pub fn Desk.receding() -> Desk {
  var desk = Desk()
  desk.diary.distances = Table.of([
    Row { date: night(0), earth: 0.5, sun: 1 },
    Row { date: night(200), earth: 2.5, sun: 3 },
  ])
  desk
}

// That comet's magnitude, if H is 7 and n is 3.
pub fn receding_magnitude(number: Int) -> F64 {
  traveled = F64(number) / 100.0
  7.0 + 5.0 * (0.5 + traveled).log10() + 7.5 * (1.0 + traveled).log10()
}

// A second instrument that's used every `step` nights, and reads this much fainter.
pub data Reflector { step: Int, fainter_by: F64 }

// That comet keeping to its curve, seen every `step` nights from night 0 to `last`.
pub fn followed(last: Int, step: Int, reflector: Reflector? = none) -> Desk {
  var desk = Desk.receding()
  if reflector is not none {
    _ = desk.diary.add_instrument(Instrument { name: "Reflector", reach: 12 })
  }

  for number in 0..=last by step {
    desk.judge(number, receding_magnitude(number))
    if reflector is some(it) and number % it.step == 0 {
      desk.judge(number, receding_magnitude(number) + it.fainter_by, instrument: desk.reflector())
    }
  }

  desk
}

pub fn Desk.reflector(self) -> InstrumentId { @diary.instruments.keys()[1] }

// It's followed until 10 February 2020, and on three of its nine nights in the reflector too.
pub fn quiet_comet() -> Desk {
  followed(40, 5, reflector: Reflector { step: 20, fainter_by: 0.5 })
}

// It's of magnitude 7.87 on the last of these nights, and passes 10 between nights 95 and 96.
pub fn every_other_night() -> Desk { followed(40, 2) }

// Logs an estimate that's this far above that comet's curve, on a date that's written as
// 2020-01-31.
pub fn Desk.judge_above(edit self, date: Str, excess: F64, sky: Sky = :clear) {
  @judge(day_of(date), receding_magnitude(day_of(date)) - excess, sky: sky)
}

// Returns the night of a date that's written as 2025-01-31.
pub fn night_of(text: Str) -> Date { Date.parse(text) else panic("that's not a date") }

// Returns the time in UT that's written as 2025-01-31 14:52.
pub fn ut_of(text: Str) -> UtTime {
  of_day = TimeOfDay.parse(text[11..]) else panic("that's not a time")
  UtTime { date: night_of(text[..10]), hour: of_day.hour, minute: of_day.minute }
}

// A comet that comes from 2 au until 1 May 2025 and then leaves, in an instrument that reaches 12.
// If H is 6 and n is 4, it passes that reach after 30 August.
pub fn Desk.approaching() -> Desk {
  var desk = Desk()
  desk.diary.correct_instrument(desk.binoculars, Instrument { name: "Binoculars", reach: 12 })
  desk.diary.distances = Table.of([
    Row { date: night_of("2025-01-01"), earth: 2, sun: 2 },
    Row { date: night_of("2025-05-01"), earth: 1.2, sun: 1.3 },
    Row { date: night_of("2026-05-01"), earth: 5, sun: 5 },
  ])
  desk
}

// That comet's diary, with an estimate on every fifth night from the start of its table.
pub fn every_fifth_night(magnitudes: [F64]) -> Desk {
  var desk = Desk.approaching()
  desk.judge_from("2025-01-01", 5, magnitudes)
  desk
}

pub const six_quiet_nights: List<F64> = [10.5, 10.4, 10.3, 10.2, 10.1, 10.0]

// Those nights, and then 9.9 at 14:52 UT on 31 January.
pub fn with_one_time() -> Desk {
  var desk = every_fifth_night(six_quiet_nights)
  desk.judge(day_of("2025-01-31"), 9.9, ut: ut_of("2025-01-31 14:52"))
  desk
}

// It jumps by three magnitudes on 31 January, and is still fading on 6 April.
pub const long_outburst: List<F64> = [
  6.9, 6.9, 6.9, 6.9, 6.8, 6.8, 6.8, 6.8, 6.7, 6.7, 6.7, 6.7, 6.6, 6.6,
]

// It was found just after a flare, and fades though it's coming nearer.
pub const found_fading: List<F64> = [8.5, 9.0, 9.3, 9.5, 9.6, 9.6, 9.6, 9.6]

// An outburst from 31 January to 10 February, and then these estimates on every fifth night from
// 31 May.
pub fn after_short_outburst(magnitudes: [F64]) -> Desk {
  var desk = every_fifth_night(six_quiet_nights + [8.0, 8.4, 8.8])
  desk.judge_from("2025-05-31", 5, magnitudes)
  desk
}

// It was found in outburst, and fades about as fast as it comes nearer. Its n is 0.4.
pub const found_in_outburst: List<F64> = [
  8.5, 8.7, 8.9, 9.0, 9.1, 9.1, 9.2, 9.2, 9.1, 9.1, 9.1, 9.0, 8.9, 8.8, 8.8, 8.7, 8.5, 8.4, 8.3,
  8.2,
]

// A quiet comet that then has these estimates from 31 January, in an instrument of this reach.
pub fn after_quiet_nights(magnitudes: [F64], reach: Magnitude) -> Desk {
  var desk = every_fifth_night(six_quiet_nights + magnitudes)
  desk.diary.correct_instrument(desk.binoculars, Instrument { name: "Binoculars", reach })
  desk
}

// Adds a break on a date that's written as 2025-01-31.
pub fn Desk.with_break(take self, date: Str, note: Str = "") -> Desk {
  @diary.breaks.add(night_of(date), note)
  self
}

// Holds the n of the last stretch.
pub fn Desk.with_held(take self, held: HeldActivity) -> Desk {
  @diary.breaks.hold(@diary.breaks.all.last()?.date, held)
  self
}

// It's seen every tenth night, and fades more slowly after perihelion, on 1 May, than it
// brightened.
pub fn slow_fader() -> Desk {
  var desk = Desk.approaching()
  desk.judge_from("2025-01-01", 10, [
    11.5, 11.2, 10.9, 10.6, 10.3, 10.0, 9.7, 9.4, 9.0, 8.7, 8.3, 7.9, 7.5, 7.9, 8.3, 8.6, 8.9, 9.2,
    9.5, 9.7, 10.0, 10.2,
  ])

  desk
}

// After the six quiet nights, it's a magnitude brighter for good, from 31 January.
pub const new_level: List<F64> = [8.9, 8.8, 8.7, 8.6, 8.5, 8.4]

// The first nights of a comet that breaks up after 21 January, in an instrument that reaches 14.
pub fn breaking_up(nights: Int) -> Desk {
  magnitudes: List<F64> = [10.5, 10.4, 10.3, 10.2, 10.1, 11.1, 11.5, 12.0, 12.4, 12.9, 13.0]
  var desk = every_fifth_night(magnitudes[..nights])
  desk.diary.correct_instrument(desk.binoculars, Instrument { name: "Binoculars", reach: 14 })
  desk
}

// Every fifth night of a comet with H = 6, each this far above its true curve. These go straight to
// the fit, with no diary.
pub fn season(activity: F64, excesses: [F64], is_receding: Bool = false) -> List<GoodNight> {
  List.filled_by(excesses.size, i => {
    sun_term = if is_receding { 0.3 + 0.04 * F64(i) } else { 0.75 - 0.02 * F64(i) }
    level = 6.0 + activity * sun_term - excesses[i]
    GoodNight { date: night(5 * i), point: Point { sun_term, level, weight: 1.0 } }
  })
}

// The excesses of so many nights on the curve.
pub fn quiet(nights: Int) -> List<F64> { List.filled(nights, 0.0) }
