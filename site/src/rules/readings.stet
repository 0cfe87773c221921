// What each entry of a diary says about the comet, by the stars' present magnitudes. Measurements
// and limits have different types, so nothing that fits or plots the one can be handed the other.
import ./diary { Diary, Entry, EntryId, Refusal, Sighting, Star, StarId }
import ./magnitude { Magnitude, between }

pub type Reading = measured(Magnitude) | fainter_than(Magnitude)

pub data Measurement { id: EntryId, entry: Entry, magnitude: Magnitude }
pub data Limit { id: EntryId, entry: Entry, fainter_than: Magnitude }

pub fn reading(sighting: Sighting, stars: Map<StarId, Star>) -> Reading {
  match sighting {
    :seen(brighter, fainter, tenths) =>
      :measured(between(stars[brighter].magnitude, stars[fainter].magnitude, tenths))
    :missed(faintest) => :fainter_than(stars[faintest].magnitude)
  }
}

pub fn measurements(diary: Diary) -> List<Measurement> {
  // Only a night when the comet was seen gives a measurement, and every such night does.
  claim every found in result {
    diary.entries.get(found.id) == found.entry
      and found.entry.sighting is :seen(brighter, fainter, tenths)
      and found.magnitude
        == between(diary.stars[brighter].magnitude, diary.stars[fainter].magnitude, tenths)
  }

  claim every id, entry in diary.entries {
    entry.sighting is :missed(_) or any found in result { found.id == id }
  }

  claim identical(
    result,
    diary.sightings().map(it => measurement_of(it.key, it.value, diary.stars)),
  )

  var all = List<Measurement>()
  for id, entry in diary.entries {
    if reading(entry.sighting, diary.stars) is :measured(magnitude) {
      all.push(Measurement { id, entry, magnitude })
    }
  }

  all
}

spec fn measurement_of(id: EntryId, entry: Entry, stars: Map<StarId, Star>) -> Measurement {
  magnitude = if entry.sighting is :seen(brighter, fainter, tenths)
      and stars.get(brighter) is some(a)
      and stars.get(fainter) is some(b) {
    between(a.magnitude, b.magnitude, tenths)
  } else {
    0
  }

  Measurement { id, entry, magnitude }
}

pub proof fn misses_change_no_measurement(a: Diary, b: Diary) {
  require a.differs_only_in_misses(b)

  claim identical(measurements(a), measurements(b))
}

pub fn limits(diary: Diary) -> List<Limit> {
  // Only a night when the comet was missed gives a limit, and every such night does.
  claim every found in result {
    diary.entries.get(found.id) == found.entry
      and found.entry.sighting is :missed(faintest)
      and found.fainter_than == diary.stars[faintest].magnitude
  }

  claim every id, entry in diary.entries {
    entry.sighting is :seen(_, _, _) or any found in result { found.id == id }
  }

  var all = List<Limit>()
  for id, entry in diary.entries {
    if reading(entry.sighting, diary.stars) is :fainter_than(fainter_than) {
      all.push(Limit { id, entry, fainter_than })
    }
  }

  all
}

// One entry's reading, on each side of a star's correction.
pub data Revision { id: EntryId, entry: Entry, before: Reading, after: Reading }

// Returns what would become of each entry that used the star, if it had another magnitude.
pub fn revisions(diary: Diary, star: StarId, magnitude: Magnitude) -> List<Revision> {
  // The preview lists just the entries that use the star, and what each would then read.
  claim every id, entry in diary.entries {
    not entry.sighting.uses(star) or any it in result { it.id == id }
  }

  claim every it in result { foretells(it, diary, star, magnitude) }

  var corrected = copy diary.stars
  if edit corrected.get(star) is some(found) { found.magnitude = magnitude }

  var all = List<Revision>()
  prove every id: StarId {
    corrected.has(id) == diary.stars.has(id)
      and (not corrected.has(id)
        or corrected[id].magnitude == magnitude_with(id, diary, star, magnitude))
  }

  for id, entry in diary.entries {
    invariant every it in all { foretells(it, diary, star, magnitude) }
    invariant every other, used in diary.entries {
      _rest.has(other) or not used.sighting.uses(star) or any it in all { it.id == other }
    }

    if not entry.sighting.uses(star) { continue }
    before = reading(entry.sighting, diary.stars)
    all.push(Revision { id, entry, before, after: reading(entry.sighting, corrected) })
  }

  all.sorted_by(revision => revision.entry.night)
}

spec fn foretells(it: Revision, diary: Diary, star: StarId, magnitude: Magnitude) -> Bool {
  diary.entries.get(it.id) == it.entry
    and it.entry.sighting.uses(star)
    and it.after == reading_with(it.entry.sighting, diary, star, magnitude)
}

spec fn reading_with(
  sighting: Sighting,
  diary: Diary,
  star: StarId,
  magnitude: Magnitude,
) -> Reading {
  match sighting {
    :seen(brighter, fainter, tenths) => :measured(
      between(
        magnitude_with(brighter, diary, star, magnitude),
        magnitude_with(fainter, diary, star, magnitude),
        tenths,
      )
    )
    :missed(faintest) => :fainter_than(magnitude_with(faintest, diary, star, magnitude))
  }
}

spec fn magnitude_with(id: StarId, diary: Diary, star: StarId, magnitude: Magnitude) -> Magnitude {
  if id == star { magnitude } else { diary.stars.get(id)?.magnitude else 0 }
}

// Once a correction is accepted, every entry reads as the preview said that it would.
pub fn correction_keeps_its_preview(diary: Diary, id: StarId, star: Star) -> ProofOnly<Bool> {
  claim result

  var after = copy diary
  after.correct_star(id, star) catch _ { return proof_only(true) }
  proof_only(
    every _,
    entry in after.entries {
      reading(entry.sighting, after.stars)
        == reading_with(entry.sighting, diary, id, star.magnitude)
    },
  )
}

// A correction reaches no entry that didn't use the star.
pub proof fn correction_spares_others(before: Diary, after: Diary, star: StarId, id: EntryId) {
  require every other: StarId {
    other == star or after.stars.get(other) == before.stars.get(other)
  }

  require before.entries.has(id) and not before.entries[id].sighting.uses(star)

  claim reading(before.entries[id].sighting, after.stars)
    == reading(before.entries[id].sighting, before.stars)
}
