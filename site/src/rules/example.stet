// An invented comet, so that a first visit has something to look at. Its estimates come from a
// known law, offsets and outburst, with noise added, and the page has to find those again.
import random
import time { Date }
import ./curve { Law }
import ./diary { Diary, Entry, Instrument, InstrumentId, Sighting, Sky, Star, StarId }
import ./distances { Au, Row, Table }
import ./magnitude { to_hundredths }

// Days count from today, so that the example is always a comet that's still being followed.
const found_on = -124
const fluke_on = -97
const outburst_on = -33
const perihelion_on = -45

const law = Law { absolute: 6.3, activity: 3.4 }

const constellations: [Str] = [
  "Lepus", "Orion", "Taurus", "Auriga", "Perseus", "Lynx", "Draco", "Cepheus",
]

table Optic | label: Str          | reach: magnitude.Magnitude | offset: F64 | use: F64 {
  large     | "25×150 binoculars" | 10.5                       | 0.0         | 0.7
  small     | "7×50 binoculars"   | 8.5                        | -0.35       | 0.5
  reflector | "30 cm reflector"   | 12.5                       | 0.5         | 0.35
}

type Observer { diary: Diary, today: Date, ids: Map<Optic, InstrumentId> = Map(), rng: random.Rng }

pub fn diary_until(today: Date) -> Diary {
  var observer = Observer { diary: Diary("Comet Hoshino"), today, rng: random.new(7) }
  observer.set_up()
  observer.miss(found_on - 5, :clear, "Swept this field and saw nothing.")
  for day in found_on..0 {
    match day {
      -11 => observer.miss(day, :moonlit, "Lost in the moonlight.")
      -3 => observer.miss(day, :hazy, "Thin cloud off the sea.")
      else => observer.observe(day)
    }
  }

  observer.diary
}

fn Observer.set_up(edit self) {
  @diary.distances = Table.of(List.filled_by(68, i => @row(5 * i - 135)))
  for optic in Optic.all {
    @ids[optic] = @diary.add_instrument(Instrument { name: optic.label, reach: optic.reach })
  }

  @diary.reference = @ids[:large]
}

fn Observer.date(self, day: Int) -> Date {
  @today.plus_days(day) else panic("today is a real date")
}

// The comet is on a parabola that's tilted by 50°, and Earth is on a circle.
fn Observer.row(self, day: Int) -> Row {
  perihelion = 1.35
  mean_motion = 0.03649 * F64(day - perihelion_on) / perihelion.pow(1.5)
  half_tangent = 2.0 * ((mean_motion / 2.0).asinh() / 3.0).sinh()  // This solves Barker's equation.
  sun = perihelion * (1.0 + half_tangent.powi(2))

  comet_angle = 2.0 * half_tangent.atan() + 30.0.to_radians()
  earth_angle = (75.0 + 0.9856 * F64(day)).to_radians()
  alignment = comet_angle.cos() * earth_angle.cos()
    + comet_angle.sin() * earth_angle.sin() * 50.0.to_radians().cos()
  earth = (1.0 + sun * sun - 2.0 * sun * alignment).sqrt()
  Row { date: @date(day), earth: to_au(earth), sun: to_au(sun) }
}

fn to_au(distance: F64) -> Au {
  Au.from_float(distance, :half_up) else panic("a distance is finite")
}

fn Observer.true_magnitude(self, day: Int) -> F64 {
  outburst = if day < outburst_on { 0.0 } else { 1.9 * (F64(outburst_on - day) / 6.0).exp() }
  law.magnitude(@row(day)) - outburst - (if day == fluke_on { 0.95 } else { 0.0 })
}

table note_for(day: Int) -> Str {
  -124 => "Found it! Round and diffuse, with no tail."
  -97  => "Seemed oddly bright. Was it on top of a star?"
  -70  => "Huge coma, now that it's so near."
  -33  => "A sharp, starlike center that wasn't there before."
  -32  => "Still bright, and the center is spreading."
  -1   => "Fading, but still easy."
  else => ""
}

fn Observer.observe(edit self, day: Int) {
  is_notable = not note_for(day).is_empty()
  if not is_notable and not @rng.chance(0.42) { return }

  is_moon_up = (day + 11).floor_mod(29) < 6
  sky: Sky = if is_notable {
    :clear
  } else if is_moon_up {
    :moonlit
  } else if @rng.chance(0.1) {
    :hazy
  } else {
    :clear
  }

  for optic in Optic.all {
    note = if optic == :large { note_for(day) } else { "" }
    if note.is_empty() and not @rng.chance(optic.use) { continue }

    dimming = if sky == :hazy { 0.45 } else { 0.0 }
    judged = @true_magnitude(day) + optic.offset + dimming + 0.11 * @rng.normal()
    if judged > F64(optic.reach) - 1.0 { continue }
    sighting = @compare(day, judged)
    _ = @diary.add_entry(Entry { night: @date(day), instrument: @ids[optic], sky, sighting, note })
  }
}

fn Observer.miss(edit self, day: Int, sky: Sky, note: Str) {
  sighting = Sighting.missed(@star(day, 7))
  _ = @diary.add_entry(Entry { night: @date(day), instrument: @ids[:small], sky, sighting, note })
}

// Each field that the comet crosses has a star near every whole magnitude.
fn star_magnitude(field: Int, rung: Int) -> F64 {
  F64(rung) + F64((field * 7 + rung * 11) % 30) / 100.0
}

fn field_on(day: Int) -> Int { (day + 135) / 17 }

fn Observer.star(edit self, day: Int, rung: Int) -> StarId {
  name = "{constellations[field_on(day)]} {"abcdefghijk"[rung - 3..rung - 2]}"
  @diary.star_named(name) else @diary.add_star(Star {
    name,
    magnitude: to_hundredths(star_magnitude(field_on(day), rung)),
  })
}

fn Observer.compare(edit self, day: Int, judged: F64) -> Sighting {
  field = field_on(day)
  whole = judged.floor().to_int_clamped()
  rung = if star_magnitude(field, whole) <= judged { whole } else { whole - 1 }
  (low, high) = (star_magnitude(field, rung), star_magnitude(field, rung + 1))
  tenths = (10.0 * (judged - low) / (high - low)).round().to_int_clamped(0, 10)
  brighter = @star(day, rung)
  :seen(brighter, @star(day, rung + 1), tenths)
}
