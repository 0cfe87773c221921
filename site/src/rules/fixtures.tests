// Helpers that the tests share.
import time { Date }
import ./diary { Diary, Entry, EntryId, Instrument, InstrumentId, Sighting, Star, StarId }

// Returns the night that's `number` days after 1 January 2020.
pub fn night(number: Int) -> Date {
  Date { year: 2020, month: 1, day: 1 }.plus_days(number) else panic("that's not a date")
}

// A diary that has one instrument, and three stars of magnitudes 7, 8 and 9.
pub data Desk { diary: Diary, binoculars: InstrumentId, a: StarId, b: StarId, c: StarId }

pub fn Desk.new() -> Desk {
  var diary = Diary("Test")
  binoculars = diary.add_instrument(Instrument { name: "Binoculars", reach: 10 })
  a = diary.add_star(Star { name: "A", magnitude: 7 })
  b = diary.add_star(Star { name: "B", magnitude: 8 })
  c = diary.add_star(Star { name: "C", magnitude: 9 })
  Desk { diary, binoculars, a, b, c }
}

pub fn Desk.log(edit self, number: Int, sighting: Sighting) -> ignorable EntryId {
  @diary.add_entry(Entry { night: night(number), instrument: @binoculars, sky: :clear, sighting })
}
