import ./diary { Refusal }
import ./fixtures { Desk, night, night_of, ut_of }

const in_london = 0h
const in_tokyo = 9h
const in_denver = -7h

// Saves it on a clock that's always this far ahead of UT.
fn Draft.save_at(self, edit diary: Diary, id: EntryId?, now: Moment, offset: Duration) {
  @save(edit diary, id, now, LocalTime.at(now, offset), ClockOffsets {
    typed: offset,
    saved: offset,
  })
}

fn evening(number: Int) -> Moment { night(number).start_of_day() + 21h }

fn comparing(desk: Desk, brighter: StarDraft, fainter: StarDraft) -> Draft {
  Draft { ..Draft.blank(desk.diary, night(0), evening(0)), brighter, fainter, tenths: 2 }
}

test "a known star keeps its magnitude, and a new one joins the diary" {
  var desk = Desk()
  draft = comparing(
    desk,
    StarDraft { name: " a", magnitude: 1 },
    StarDraft { name: "D ", magnitude: 8.5 },
  )
  expect draft.reading(desk.diary) == Reading.measured(7.3)
  draft.save_at(edit desk.diary, none, evening(0), in_london)
  expect readings.measurements(desk.diary).map(it => it.magnitude) == [7.3]
  expect desk.diary.stars.values().map(star => star.name) == ["A", "B", "C", "D"]
}

test "a draft with something missing is refused" {
  var desk = Desk()
  new_star = StarDraft { name: "D", magnitude: 8 }
  expect comparing(desk, new_star, StarDraft {})
    .save_at(edit desk.diary, none, evening(0), in_london) fails Gap.no_star
  expect comparing(desk, new_star, new_star)
    .save_at(edit desk.diary, none, evening(0), in_london) fails Refusal.same_star
  expect comparing(desk, new_star, StarDraft { name: "B" })
    .save_at(edit desk.diary, none, evening(-1), in_london) fails Gap.future_night
  expect desk == Desk()
}

test "before 15:00, neither a new entry nor a corrected one can have today's date" {
  var desk = Desk()
  id = desk.log(0, each(Sighting.seen(desk.a, desk.c, 7), :missed(desk.b)))
  (draft, target) = (Draft.of(desk.diary, desk.diary.entries[id]), each(none, some(id)))
  now = night(1).start_of_day() + 1h * each(0..15)
  expect Draft { ..draft, night: night(1) }.save_at(
    edit desk.diary,
    target,
    now,
    in_london,
  ) fails Gap.evening_to_come
  expect draft.save_at(edit desk.diary, target, now, in_london) succeeds
}

test "saving an entry's own draft changes nothing" {
  var desk = Desk()
  ut = each(none, some(ut_of("2020-01-01 11:07")))
  id = desk.log(0, each(Sighting.seen(desk.a, desk.c, 7), :missed(desk.b)), ut: ut)
  before = copy desk.diary
  Draft.of(before, before.entries[id]).save_at(edit desk.diary, id, evening(0), in_london)
  expect desk.diary == before
}

test "the stars that were used last are suggested first" {
  var desk = Desk()
  for star in [desk.b, desk.c, desk.a] { desk.log(0, :missed(star)) }
  expect suggested_stars(desk.diary, "").map(star => star.name) == ["A", "C", "B"]
  expect suggested_stars(desk.diary, "b").map(star => star.name) == ["B"]
}

// A miss at a time that's written as 2025-01-31 14:52.
fn timed(desk: Desk, text: Str) -> Draft {
  Draft {
    night: none,
    ut: UtDraft.of(ut_of(text)),
    instrument: desk.binoculars,
    is_seen: false,
    faintest: StarDraft { name: "A" },
  }
}

fn dates(desk: Desk) -> List<(Date, UtTime?)> {
  desk.diary.entries.values().map(it => (it.night, it.ut))
}

const long_after = Moment.from_seconds(2_000_000_000)

test "a time is kept as typed, on the evening that the observer's clock was in" {
  (offset, typed, expected) = each(
    (9h, "2025-01-31 05:59", "2025-01-30"),
    (9h, "2025-01-31 06:00", "2025-01-31"),
    (9h, "2025-01-31 15:00", "2025-01-31"),
    (9h, "2025-02-01 00:30", "2025-01-31"),
    (0h, "2025-01-01 03:00", "2024-12-31"),
    (-7h, "2025-02-01 02:00", "2025-01-31"),
    (-7h, "2025-02-01 12:00", "2025-01-31"),
    (330m, "2025-01-31 09:29", "2025-01-30"),
    (330m, "2025-01-31 09:30", "2025-01-31"),
  )
  var desk = Desk()
  timed(desk, typed).save_at(edit desk.diary, none, long_after, offset)
  expect dates(desk) == [(night_of(expected), some(ut_of(typed)))]
}

type MinuteOfDay = Int where 0 <= it < 1440
type QuarterHours = Int where -48 <= it <= 56

test "on any clock, the present minute is accepted and the next is refused" (
  minute: MinuteOfDay,
  ahead: QuarterHours,
) {
  var desk = Desk()
  now = night(0).start_of_day() + 1m * minute + each(0s, 59.999s)
  draft = Draft { ..timed(desk, "2020-01-01 00:00"), ut: UtDraft.at(now) }
  expect Draft { ..draft, ut: UtDraft.at(now + 1m) }.save_at(
    edit desk.diary,
    none,
    now,
    15m * ahead,
  ) fails Gap.minute_to_come
  expect desk == Desk()

  draft.save_at(edit desk.diary, none, now, 15m * ahead)
  ut = UtTime { date: night(0), hour: minute / 60, minute: minute % 60 }
  expect dates(desk) == [(LocalTime.at(now, 15m * ahead).tonight(), some(ut))]
}

test "on another clock, an entry keeps its night unless its time moves to another" {
  var desk = Desk()
  timed(desk, "2025-01-31 14:52").save_at(edit desk.diary, none, long_after, in_tokyo)
  (typed, expected) = each(
    ("2025-01-31 14:52", "2025-01-31"),
    ("2025-01-31 11:25", "2025-01-31"),
    ("2025-02-06 03:00", "2025-02-05"),
  )
  timed(desk, typed).save_at(edit desk.diary, desk.diary.entries.keys()[0], long_after, in_denver)
  expect dates(desk) == [(night_of(expected), some(ut_of(typed)))]
}

test "a time at either end of the calendar is refused" {
  var desk = Desk()
  (first, last) = (timed(desk, "0000-01-01 00:00"), timed(desk, "9999-12-31 23:59"))
  expect first.save_at(edit desk.diary, none, long_after, in_tokyo) fails Gap.no_night
  expect last.save_at(edit desk.diary, none, long_after, in_tokyo) fails Gap.minute_to_come
}
