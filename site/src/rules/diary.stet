// What the observer writes down about one comet. An entry names its stars and holds no magnitude of
// its own, so a corrected star can't leave a stale estimate behind.
import json { Json }
import time { Date }
import unicode
import ./breaks { Breaks }
import ./distances { Table }
import ./magnitude { Magnitude, Tenths }
import ./ut { UtTime }

pub type StarId = distinct Int
pub type InstrumentId = distinct Int
pub type EntryId = distinct Int

pub data Star { name: Text, magnitude: Magnitude }

// `reach` is the faintest comet that the instrument shows in a good sky.
pub data Instrument { name: Text, reach: Magnitude }

// `weight` is how much an estimate under this sky counts beside others.
pub table Sky | label: Str | weight: F64 {
  clear       | "Clear"    | 1.0
  moonlit     | "Moonlit"  | 0.5
  twilight    | "Twilight" | 0.5
  hazy        | "Hazy"     | 0.25
}

// When the comet is missed, the observer notes the faintest star that did show.
pub type Sighting =
  | seen(brighter: StarId, fainter: StarId, tenths: Tenths)
  | missed(faintest: StarId)

// `night` is the date of the evening, even for a look after midnight. An entry that has a time in
// `ut` keeps its night too, so that no other clock can move it.
pub data Entry {
  night: Date,
  instrument: InstrumentId,
  sky: Sky,
  sighting: Sighting,
  note: Text = "",
  ut: UtTime? = none,
}

// Entries sort by this: by night, and then by time, with those that have none first.
pub fn Entry.when(self) -> (Date, Bool, Int) {
  if @ut is some(ut) { (@night, true, ut.start().seconds()) } else { (@night, false, 0) }
}

pub type Refusal = blank_name | name_taken | in_use | gone | same_star

pub type Diary {
  pub comet: Text,
  pub distances: Table = Table.empty(),
  pub reference: InstrumentId? = none,
  pub breaks: Breaks = Breaks.empty(),
  pub readonly stars: Map<StarId, Star> = Map(),
  pub readonly instruments: Map<InstrumentId, Instrument> = Map(),
  pub readonly entries: Map<EntryId, Entry> = Map(),
  next_id: Int = 1,
}
  // No entry is ever left without its stars or its instrument.
  claim every _, entry in @entries { entry.sighting.has_its_stars(@stars) }
  claim every _, entry in @entries { @instruments.has(entry.instrument) }
  claim every id, _ in @stars { Int(id) < @next_id }
  claim every id, _ in @instruments { Int(id) < @next_id }
  claim every id, _ in @entries { Int(id) < @next_id }

pub Diary is Json

pub fn Diary.new(comet: Str) -> Diary { Diary { comet } }

// Starts the diary of another comet, with the same instruments.
pub fn Diary.sequel(self, comet: Str) -> Diary {
  Diary { comet, breaks: Breaks.empty(), instruments: @instruments, next_id: @next_id }
}

// A night when the comet wasn't seen counts too.
pub fn Diary.latest_night(self) -> Date? { @entries.values().map(entry => entry.night).max() }

pub fn Sighting.uses(self, star: StarId) -> Bool {
  match self {
    :seen(brighter, fainter, _) => star == brighter or star == fainter
    :missed(faintest) => star == faintest
  }
}

fn Sighting.has_its_stars(self, stars: Map<StarId, Star>) -> Bool {
  match self {
    :seen(brighter, fainter, _) => stars.has(brighter) and stars.has(fainter)
    :missed(faintest) => stars.has(faintest)
  }
}

// The entries that saw the comet, in the order that they were logged.
pub spec fn Diary.sightings(self) -> [MapEntry<EntryId, Entry>] {
  @entries.entry_list().filter(it => it.value.sighting is :seen(_, _, _))
}

// Whether two diaries are alike, apart from their misses and the stars that no estimate uses.
pub spec fn Diary.differs_only_in_misses(self, other: Diary) -> Bool {
  identical(@sightings(), other.sightings())
    and identical(@instruments, other.instruments)
    and identical(@distances, other.distances)
    and identical(@breaks, other.breaks)
    and @reference == other.reference
    and every _, entry in @entries {
      if entry.sighting is :seen(brighter, fainter, _) {
        @stars.get(brighter) == other.stars.get(brighter)
          and @stars.get(fainter) == other.stars.get(fainter)
      }
    }
}

pub spec fn Diary.has_miss(self, id: EntryId) -> Bool {
  @entries.get(id) is some(entry) and entry.sighting is :missed(_)
}

fn is_same_name(a: Str, b: Str) -> Bool { unicode.name_key(a) == unicode.name_key(b) }

pub fn Diary.star_named(self, name: Str) -> StarId? {
  for id, star in @stars {
    if is_same_name(star.name, name) { return id }
  }

  none
}

fn Diary.instrument_named(self, name: Str) -> InstrumentId? {
  for id, instrument in @instruments {
    if is_same_name(instrument.name, name) { return id }
  }

  none
}

fn Diary.new_id(edit self) -> Int {
  @next_id += 1
  @next_id - 1
}

pub fn Diary.add_star(edit self, star: Star) -> StarId {
  claim every id, other in old @stars { @stars.get(id) == other }

  if star.name.is_blank() { fail Refusal.blank_name }
  if @star_named(star.name) is not none { fail Refusal.name_taken }
  id = StarId(@new_id())
  @stars[id] = star
  id
}

pub fn Diary.correct_star(edit self, id: StarId, star: Star) {
  spec is_name_free = (old @star_named(star.name) else id) == id
  claim succeeds == ((old @stars).has(id) and not star.name.is_blank() and is_name_free)
  claim if succeeds { @stars.get(id) == star } else { identical(self, old self) }
  claim every other: StarId { other == id or @stars.get(other) == (old @stars).get(other) }
  claim identical(@entries, old @entries)

  if not @stars.has(id) { fail Refusal.gone }
  if star.name.is_blank() { fail Refusal.blank_name }
  if @star_named(star.name) is some(other) and other != id { fail Refusal.name_taken }
  @stars[id] = star
}

pub fn Diary.remove_star(edit self, id: StarId) {
  if @entries.any((_, entry) => entry.sighting.uses(id)) { fail Refusal.in_use }
  @stars.retain((other, _) => other != id)
}

pub fn Diary.add_instrument(edit self, instrument: Instrument) -> InstrumentId {
  if instrument.name.is_blank() { fail Refusal.blank_name }
  if @instrument_named(instrument.name) is not none { fail Refusal.name_taken }
  id = InstrumentId(@new_id())
  @instruments[id] = instrument
  id
}

pub fn Diary.correct_instrument(edit self, id: InstrumentId, instrument: Instrument) {
  if not @instruments.has(id) { fail Refusal.gone }
  if instrument.name.is_blank() { fail Refusal.blank_name }
  if @instrument_named(instrument.name) is some(other) and other != id { fail Refusal.name_taken }
  @instruments[id] = instrument
}

pub fn Diary.remove_instrument(edit self, id: InstrumentId) {
  if @entries.any((_, entry) => entry.instrument == id) { fail Refusal.in_use }
  @instruments.retain((other, _) => other != id)
}

fn Diary.check_entry(self, entry: Entry) {
  if not entry.sighting.has_its_stars(@stars) { fail Refusal.gone }
  if not @instruments.has(entry.instrument) { fail Refusal.gone }
  if entry.sighting is :seen(brighter, fainter, _) and brighter == fainter {
    fail Refusal.same_star
  }
}

spec fn Diary.can_hold(self, entry: Entry) -> Bool {
  @instruments.has(entry.instrument) and match entry.sighting {
    :seen(brighter, fainter, _) =>
      brighter != fainter and @stars.has(brighter) and @stars.has(fainter)
    :missed(faintest) => @stars.has(faintest)
  }
}

pub fn Diary.add_entry(edit self, entry: Entry) -> EntryId {
  claim succeeds == (old self).can_hold(entry)
  claim if succeeds { @entries.get(result) == entry } else { identical(self, old self) }
  claim every id, other in old @entries { @entries.get(id) == other }
  claim if entry.sighting is :missed(_) { @differs_only_in_misses(old self) }

  @check_entry(entry)
  id = EntryId(@new_id())
  @entries[id] = entry
  id
}

pub fn Diary.correct_entry(edit self, id: EntryId, entry: Entry) {
  claim succeeds == ((old @entries).has(id) and (old self).can_hold(entry))
  claim if succeeds { @entries.get(id) == entry } else { identical(self, old self) }
  claim every other: EntryId {
    other == id or @entries.get(other) == (old @entries).get(other)
  }

  claim if entry.sighting is :missed(_) and (old self).has_miss(id) {
    @differs_only_in_misses(old self)
  }

  if not @entries.has(id) { fail Refusal.gone }
  @check_entry(entry)
  @entries[id] = entry
}

pub fn Diary.remove_entry(edit self, id: EntryId) {
  claim every other: EntryId {
    @entries.get(other) == if other == id { none } else { (old @entries).get(other) }
  }

  claim if (old self).has_miss(id) { @differs_only_in_misses(old self) }

  spec before = @entries.entry_list()
  @entries.retain((other, _) => other != id)
  proof dropping_a_miss(before, id)
}

proof fn dropping_a_miss(entries: [MapEntry<EntryId, Entry>], id: EntryId) {
  claim if every it in entries { it.key != id or it.value.sighting is :missed(_) } {
    identical(
      entries.filter(it => it.key != id).filter(it => it.value.sighting is :seen(_, _, _)),
      entries.filter(it => it.value.sighting is :seen(_, _, _)),
    )
  }
}
