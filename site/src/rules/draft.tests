import ./diary { Refusal }
import ./fixtures { Desk, night }

fn evening(number: Int) -> LocalTime { LocalTime { date: night(number), hour: 21 } }

fn comparing(desk: Desk, brighter: StarDraft, fainter: StarDraft) -> Draft {
  Draft { ..Draft.blank(desk.diary, night(0)), brighter, fainter, tenths: 2 }
}

test "a known star keeps its magnitude, and a new one joins the diary" {
  var desk = Desk()
  draft = comparing(
    desk,
    StarDraft { name: " a", magnitude: 1 },
    StarDraft { name: "D ", magnitude: 8.5 },
  )
  expect draft.reading(desk.diary) == Reading.measured(7.3)
  draft.save(edit desk.diary, none, evening(0))
  expect readings.measurements(desk.diary).map(it => it.magnitude) == [7.3]
  expect desk.diary.stars.values().map(star => star.name) == ["A", "B", "C", "D"]
}

test "a draft with something missing is refused" {
  var desk = Desk()
  new_star = StarDraft { name: "D", magnitude: 8 }
  expect comparing(desk, new_star, StarDraft {})
    .save(edit desk.diary, none, evening(0)) fails Gap.no_star
  expect comparing(desk, new_star, new_star)
    .save(edit desk.diary, none, evening(0)) fails Refusal.same_star
  expect comparing(desk, new_star, StarDraft { name: "B" })
    .save(edit desk.diary, none, evening(-1)) fails Gap.future_night
  expect desk == Desk()
}

test "before 15:00, neither a new entry nor a corrected one can have today's date" {
  var desk = Desk()
  id = desk.log(0, each(Sighting.seen(desk.a, desk.c, 7), :missed(desk.b)))
  (draft, target) = (Draft.of(desk.diary, desk.diary.entries[id]), each(none, some(id)))
  now = LocalTime { date: night(1), hour: each(0..15) }
  expect Draft { ..draft, night: night(1) }.save(
    edit desk.diary,
    target,
    now,
  ) fails Gap.evening_to_come
  expect draft.save(edit desk.diary, target, now) succeeds
}

test "saving an entry's own draft changes nothing" {
  var desk = Desk()
  id = desk.log(0, each(Sighting.seen(desk.a, desk.c, 7), :missed(desk.b)))
  before = copy desk.diary
  Draft.of(before, before.entries[id]).save(edit desk.diary, id, evening(0))
  expect desk.diary == before
}

test "the stars that were used last are suggested first" {
  var desk = Desk()
  for star in [desk.b, desk.c, desk.a] { desk.log(0, :missed(star)) }
  expect suggested_stars(desk.diary, "").map(star => star.name) == ["A", "C", "B"]
  expect suggested_stars(desk.diary, "b").map(star => star.name) == ["B"]
}
