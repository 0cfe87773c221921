// A break as it's being filled in.
import time { Date }
import unicode
import ./breaks { BreakRefusal }
import ./diary { Diary }
import ./evenings { LocalTime }

// `moved_from` is the date that it has now, unless it's new.
pub data BreakDraft { moved_from: Date? = none, date: Date? = none, note: Text = "" }

pub fn BreakDraft.save(self, edit diary: Diary, now: LocalTime) {
  spec before = (old diary).breaks

  // It's accepted just on an evening that has come, and that has no other break.
  claim succeeds
    == (@date is some(date)
      and (date < now.date or (date == now.date and now.hour >= 15))
      and (date == @moved_from or before.on(date) is none)
      and (@moved_from is not some(from) or before.on(from) is not none))
  claim succeeds or identical(diary, old diary)
  claim fails or any it in diary.breaks.all { it.date == @date }

  // What's saved is what was previewed.
  claim fails or identical(@preview(old diary), some(diary))

  // No break changes an entry, or what it reads.
  claim identical(diary.entries, (old diary).entries) and identical(diary.stars, (old diary).stars)

  if @date is some(date) and not now.has_reached(date) { fail BreakRefusal.evening_to_come }
  @apply(edit diary)
}

// Returns the diary as a save would leave it, or none if the date is missing or taken. This takes
// no clock, so an evening that comes while the form is open has its preview too.
pub fn BreakDraft.preview(self, diary: Diary) -> Diary? {
  var changed = copy diary
  @apply(edit changed) catch _ { return none }
  changed
}

fn BreakDraft.apply(self, edit diary: Diary) {
  date = @date else fail BreakRefusal.no_date
  note = unicode.trim(@note)
  if @moved_from is some(from) {
    diary.breaks.move(from, date, note)
  } else {
    diary.breaks.add(date, note)
  }
}
