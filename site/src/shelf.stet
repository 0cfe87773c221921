// The diaries that this browser keeps, and all that's worked out from the open one.
import json { Json }
import locale
import storage
import extra/undo
import ./rules/analysis { Analysis }
import ./rules/diary { Diary }
import ./rules/evenings { LocalTime }
import ./rules/example
import ./rules/forecast { Forecast }
import ./rules/names
import ./rules/warnings { Warnings }

// The example is only saved once it's been changed.
const example_id = 0

data Shelf is Json { diaries: Map<Int, Diary> = Map(), last_opened: Int = example_id }

// Undo would otherwise erase what another tab has just saved.
live store = storage.slot("comet-diaries", Shelf {}, on.outside_change: @history.clear())

var history = undo.History<Diary>.new(max_steps: 100)

var fresh_example = example.diary_until(local_time().tonight()) catch _ {
  panic("the example breaks a rule")
}

var chosen = @store.value.last_opened

pub live open_id = if @store.value.diaries.has(@chosen) { @chosen } else { example_id }
pub live is_example = @open_id == example_id
pub live diary: Diary = @store.value.diaries.get(@open_id) else @fresh_example
pub live analysis = Analysis.of(@diary)
pub live forecast = Forecast.of(@diary, @analysis)
pub live warnings = Warnings.of(@diary, @analysis, @forecast)

pub live is_unreadable = @store.is_unreadable

pub live has_save_failed = @store.has_failed

pub live titles = @store.value.diaries
    .filter((id, _) => id != example_id)
    .map((id, it) => (id, it.comet))
  + [(example_id, "The example")]

pub live can_undo = @history.can_undo()
pub live can_redo = @history.can_redo()

// Each tab has its own open diary, and a new tab starts with the one that was opened last.
pub fn open(id: Int) {
  if id != @open_id { @history.clear() }
  @chosen = id
  @store.change(shelf => shelf.last_opened = id)
}

pub fn add(added: Diary) {
  // A random id is never that of a deleted diary, which another tab may still think is open.
  id = 1 + Random.below(1 << 48)
  @store.change(shelf => shelf.diaries[id] = added)
  open(id)
}

// Under its original's name, a backup could be deleted in its place.
pub fn add_backup(take backup: Diary) {
  backup.comet = names.free_name(backup.comet, @titles.map(it => it.1))
  add(backup)
}

// Deletes a diary for good. The example comes back as it first was.
pub fn discard(id: Int) {
  @store.change(shelf => shelf.diaries.retain((other, _) => other != id))
  @history.clear()
  if id != example_id { open(@titles[0].0) }
}

// Changes the open diary, as one step that can be undone.
pub fn change<E>(make_change: pure fn(edit Diary) fails E) fails E {
  (id, before) = (@open_id, copy @diary)
  @store.change(shelf => make_change(edit shelf.diaries.get_or_insert(id, before)))
  if @diary != before { @history.record(before) }
}

pub fn undo_change() {
  var restored = copy @diary
  if @history.undo(edit restored) { overwrite(restored) }
}

pub fn redo_change() {
  var restored = copy @diary
  if @history.redo(edit restored) { overwrite(restored) }
}

fn overwrite(restored: Diary) {
  id = @open_id
  @store.change(shelf => shelf.diaries[id] = restored)
}

pub fn local_time() -> LocalTime {
  now = Clock.now()
  LocalTime.at(now, clock_offset(now))
}

// How far this device's clock is ahead of UT at a moment.
pub fn clock_offset(moment: Moment) -> Duration {
  locale.utc_offset(moment) else panic("the clock is out of range")
}
