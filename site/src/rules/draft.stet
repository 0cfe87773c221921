// An entry as it's being filled in. Its stars go by name, since they may be new to the diary.
import time { Date }
import unicode
import ./diary { Diary, Entry, EntryId, InstrumentId, Sighting, Sky, Star, StarId }
import ./evenings { LocalTime }
import ./magnitude { Magnitude, Tenths }
import ./readings { Reading }
import ./ut { UtDraft, UtTime }

// `magnitude` only counts if the diary has no star of this name.
pub data StarDraft { name: Text = "", magnitude: Magnitude? = none }

// `night` only counts while there's no `ut`.
pub data Draft {
  night: Date?,
  ut: UtDraft? = none,
  instrument: InstrumentId?,
  sky: Sky = :clear,
  is_seen: Bool = true,
  brighter: StarDraft = StarDraft {},
  fainter: StarDraft = StarDraft {},
  tenths: Tenths = 5,
  faintest: StarDraft = StarDraft {},
  note: Text = "",
}

pub type Gap =
  | no_night
  | future_night
  | evening_to_come
  | no_ut_date
  | no_ut_time
  | minute_to_come
  | no_instrument
  | no_star
  | no_magnitude(star: Text)

// A new entry starts with the instrument of the last one that was added, and is dated the same way.
pub fn Draft.blank(diary: Diary, tonight: Date, now: Moment) -> Draft {
  last = diary.entries.values().last()
  instrument = last?.instrument else diary.instruments.keys().first()
  Draft { night: tonight, ut: if last?.ut is none { none } else { UtDraft.at(now) }, instrument }
}

// What the form offers when UT is chosen. The present moment would move a `saved` entry to tonight.
pub fn Draft.offered_ut(self, saved: Entry?, now: Moment) -> UtDraft {
  entry = saved else return UtDraft.at(now)
  if entry.ut is some(ut) { UtDraft.of(ut) } else { UtDraft { date: @night, of_day: none } }
}

pub fn Draft.of(diary: Diary, entry: Entry) -> Draft {
  draft = Draft {
    night: entry.night,
    ut: entry.ut.map(it => UtDraft.of(it)),
    instrument: entry.instrument,
    sky: entry.sky,
    note: entry.note,
  }

  match entry.sighting {
    :seen(brighter, fainter, tenths) => Draft {
      ..draft,
      brighter: named(diary, brighter),
      fainter: named(diary, fainter),
      tenths,
    }
    :missed(faintest) => Draft { ..draft, is_seen: false, faintest: named(diary, faintest) }
  }
}

fn named(diary: Diary, star: StarId) -> StarDraft { StarDraft { name: diary.stars[star].name } }

pub fn StarDraft.magnitude_in(self, diary: Diary) -> Magnitude? {
  if diary.star_named(@name) is some(id) { diary.stars[id].magnitude } else { @magnitude }
}

// Returns what the entry would say, once it has its stars.
pub fn Draft.reading(self, diary: Diary) -> Reading? {
  if not @is_seen { return :fainter_than(try @faintest.magnitude_in(diary)) }
  :measured(
    magnitude.between(try @brighter.magnitude_in(diary), try @fainter.magnitude_in(diary), @tenths)
  )
}

// How far the observer's clock was ahead of UT at a draft's time, and at the time that its entry
// has now. Summer time can make them differ. Each only counts if there is such a time.
pub data ClockOffsets { typed: Duration, saved: Duration }

pub fn Draft.clock_offsets(self, saved: Entry?, offset_at: fn(Moment) -> Duration) -> ClockOffsets {
  ClockOffsets {
    typed: if @ut?.value() is some(ut) { offset_at(ut.start()) } else { 0s },
    saved: if saved?.ut is some(ut) { offset_at(ut.start()) } else { 0s },
  }
}

// Returns the night that a save would give the entry, in place of `saved` if it's a correction.
pub fn Draft.night_by(self, saved: Entry?, offsets: ClockOffsets) -> Date? {
  claim @ut is not none or result == @night

  // No clock moves an entry whose time is left alone.
  claim if saved is some(entry) and entry.ut is some(ut) and @ut == UtDraft.of(ut) {
    result == entry.night
  }

  // An entry's first time puts it on the evening that the clock was in: that day's from 15:00 on,
  // and otherwise the day before's.
  claim if saved?.ut is none and @ut?.value() is some(ut) {
    local = LocalTime.at(ut.start(), offsets.typed)
    result == if local.hour >= 15 { some(local.date) } else { local.date.plus_days(-1) }
  }

  typed = @ut else return @night
  ut = try typed.value()
  night = LocalTime.at(ut.start(), offsets.typed).night()

  // This may not be the clock that the entry was timed on. If a small correction could move it, one
  // night could become two.
  if saved is some(entry)
      and entry.ut is some(before)
      and (before == ut or LocalTime.at(before.start(), offsets.saved).night() == night) {
    return entry.night
  }

  night
}

pub fn entry_at(diary: Diary, id: EntryId?) -> Entry? { diary.entries.get(try id) }

// Adds the entry and its new stars, or with an `id`, corrects that entry. `local` is what the
// observer's clock says `now`.
pub fn Draft.save(
  self,
  edit diary: Diary,
  id: EntryId?,
  now: Moment,
  local: LocalTime,
  offsets: ClockOffsets,
) {
  spec dated = @night_by(entry_at(old diary, id), offsets)
  claim succeeds or identical(diary, old diary)

  // No night adds a break or moves a held n.
  claim identical(diary.breaks, (old diary).breaks)

  // A save that succeeds has stored the entry, and has lost or changed no other.
  claim fails or any saved, entry in diary.entries {
    (if id is some(known) { saved == known } else { not (old diary).entries.has(saved) })
      and entry.night == dated
      and entry.instrument == @instrument
      and entry.sky == @sky
      and @has_time_of(entry)
  }

  claim every other, entry in (old diary).entries {
    other == id or diary.entries.get(other) == entry
  }

  // What's saved has the draft's night, which before 15:00 is never today's, and is a miss just if
  // the draft is.
  claim every saved, entry in diary.entries {
    if (old diary).entries.get(saved) != entry {
      entry.night == dated
        and (entry.night < local.date or (entry.night == local.date and local.hour >= 15))
        and (entry.sighting is :missed(_)) == not @is_seen
    }
  }

  // No time that's still to come is logged.
  claim every saved, entry in diary.entries {
    if (old diary).entries.get(saved) != entry and entry.ut is some(ut) {
      (Int(ut.date.day_number()) * 1440 + ut.hour * 60 + ut.minute) * 60 <= now.seconds()
    }
  }

  // Logging a miss or correcting one leaves alone all that the analysis depends on.
  claim if not @is_seen and (id is not some(known) or (old diary).has_miss(known)) {
    diary.differs_only_in_misses(old diary)
  }

  ut = @checked_ut(now)
  night = @night_by(entry_at(diary, id), offsets) else fail Gap.no_night
  if not local.has_reached(night) {
    fail if night == local.date and ut is none { Gap.evening_to_come } else { Gap.future_night }
  }

  instrument = @instrument else fail Gap.no_instrument

  // The work is done on a copy, so that a refused entry leaves no new stars behind.
  var changed = copy diary
  sighting = @sighting(edit changed)
  entry = Entry { night, instrument, sky: @sky, sighting, note: unicode.trim(@note), ut }
  if id is some(known) { changed.correct_entry(known, entry) } else { _ = changed.add_entry(entry) }
  diary = changed
}

// An entry has a time just if its draft does, and it's the date, hour and minute that were typed.
spec fn Draft.has_time_of(self, entry: Entry) -> Bool {
  typed = @ut else return entry.ut is none
  entry.ut is some(ut)
    and typed.date == ut.date
    and typed.of_day is some(of_day)
    and (ut.hour, ut.minute) == (of_day.hour, of_day.minute)
}

fn Draft.checked_ut(self, now: Moment) -> UtTime? {
  // A time is refused just when a part is missing, or its minute hasn't begun.
  claim fails == (@ut is some(typed) and (typed.value() is not some(ut) or ut.start() > now))

  typed = @ut else return none
  ut = typed.value() else fail if typed.date is none { Gap.no_ut_date } else { Gap.no_ut_time }
  if ut.start() > now { fail Gap.minute_to_come }
  ut
}

fn Draft.sighting(self, edit diary: Diary) -> Sighting {
  if not @is_seen { return :missed(@faintest.find_or_add(edit diary)) }
  brighter = @brighter.find_or_add(edit diary)
  :seen(brighter, @fainter.find_or_add(edit diary), @tenths)
}

fn StarDraft.find_or_add(self, edit diary: Diary) -> StarId {
  name = unicode.trim(@name)
  if name.is_empty() { fail Gap.no_star }
  if diary.star_named(name) is some(id) { return id }
  diary.add_star(Star { name, magnitude: @magnitude else fail Gap.no_magnitude(name) })
}

// Returns the stars whose names have this text in them, with those that were used last first.
pub fn suggested_stars(diary: Diary, typed: Str) -> List<Star> {
  entries = diary.entries.values()
  ids = diary.stars.keys()
    .filter(id => unicode.name_key(diary.stars[id].name).contains(unicode.name_key(typed)))
  by_use =
    ids.sorted_by(id => entries.find_last_where(entry => entry.sighting.uses(id)) else entries.size)
  by_use.reversed().map(id => diary.stars[id])
}
