// Which form is open, and the dialog that every form shares.
import time { Date }
import widgets/dialog
import ../rules/breaks { Break, HeldActivity }
import ../rules/diary { Diary, EntryId, Instrument, InstrumentId, Star, StarId }
import ../rules/distances { Table }
import ../rules/draft { Draft }
import ../shelf
import ./activity_form { ActivityForm }
import ./backups { RestoreDialog }
import ./break_form { BreakForm, RemovalForm }
import ./diaries { CometForm }
import ./distance_table { DistanceForm }
import ./entry_form { EntryForm }
import ./instruments { InstrumentForm }
import ./stars { StarForm }

pub type Editor =
  | new_entry
  | entry(EntryId)
  | star(StarId)
  | new_instrument
  | instrument(InstrumentId)
  | distances
  | new_break
  | break_on(Date)
  | break_removal(Date)
  | activity(start: Date?)
  | new_diary
  | rename
  | restore

// What a form is filled in from, and will replace when it's saved. A break is known by its date,
// so one that has been moved is none.
type Source =
  | entry(Draft)
  | star(Star)
  | instrument(Instrument)
  | distances(Table)
  | break_note(Text?)
  | whole_break(Break?)
  | held(HeldActivity?)
  | comet(Text)

// Returns none if the form only adds something, or what it edits has been removed.
fn Editor.source(self, diary: Diary) -> Source? {
  match self {
    :entry(id) => :entry(Draft.of(diary, try diary.entries.get(id)))
    :star(id) => :star(try diary.stars.get(id))
    :instrument(id) => :instrument(try diary.instruments.get(id))
    :distances => :distances(diary.distances)
    :break_on(date) => :break_note(diary.breaks.on(date)?.note)
    :break_removal(date) => :whole_break(diary.breaks.on(date))
    :activity(start) => :held((try diary.breaks.span_from(start)).held)
    :rename => :comet(diary.comet)
    :new_entry | :new_instrument | :new_break | :new_diary | :restore => none
  }
}

// A form belongs to the diary that it was opened on, and never saves into another.
data Opened { diary_id: Int, editor: Editor, source: Source? }

var current: Opened? = none
var is_escaping = false

// Saving such a form would erase what another tab has written since it was opened.
live is_stale = @current is some(opened)
  and opened.editor.source(shelf.diary) is some(latest)
  and opened.source != latest

pub fn open(editor: Editor) {
  @current = Opened { diary_id: shelf.open_id, editor, source: editor.source(shelf.diary) }
  @is_escaping = false
}

pub fn close() { @current = none }

// Closes the form, but asks first if anything in it has changed.
pub fn escape() { @is_escaping = true }

pub view OpenEditor() {
  if @current is some(opened) and opened.diary_id == shelf.open_id {
    match opened.editor {
      :new_entry if shelf.diary.instruments.is_empty() => <InstrumentForm
        id={none}
        then={:new_entry}
      />
      :new_entry => <EntryForm id={none}/>
      :entry(id) => <EntryForm id={id}/>
      :star(id) => <StarForm id={id}/>
      :new_instrument => <InstrumentForm id={none}/>
      :instrument(id) => <InstrumentForm id={id}/>
      :distances => <DistanceForm/>
      :new_break => <BreakForm date={none}/>
      :break_on(date) => <BreakForm date={date}/>
      :break_removal(date) => <RemovalForm date={date}/>
      :activity(start) => <ActivityForm start={start}/>
      :new_diary => <CometForm is_new={true}/>
      :rename => <CometForm is_new={false}/>
      :restore => <RestoreDialog/>
    }
  }
}

// `contents` is all that's been typed or chosen in the form. A stray click outside doesn't close
// it, since that would lose them.
pub view FormDialog<T: Copy + Equal + Owned>(
  title: Str,
  contents: T,
  problem: Text?,
  accept: Str = "Save",
  on.submit,
  children: view(),
  extra_button: view(),
) {
  var at_first = contents

  // A task stops when its form goes, and takes its question with it.
  task answer_escape {
    run while @is_escaping

    // Text that a field can't read, such as a magnitude of 85, never gets into `contents`.
    is_unchanged = contents == @at_first and Window.find(".editor input:invalid", "").is_empty()
    if is_unchanged or await may_discard() { close() }

    // Chromium can send the Escape that declined to the form too, which mustn't ask again.
    _ = await Window.next_frame()
    @is_escaping = false
  }

  <dialog.AlertDialog class="editor" aria-label={title} on.close={escape()}>
    <form on.submit={on.submit()}>
      <h2>{title}</h2>
      children()
      if @is_stale {
        <p class="alert danger" role="alert">
          "This has been changed in another tab, and saving would erase that. Cancel, and open it again."
        </p>
      } else if problem is some(message) {
        <p class="alert danger" role="alert">{message}</p>
      }
      <footer>
        <span class="aside">
          if not @is_stale { extra_button() }
        </span>
        <button type="button" on.click={close()}>"Cancel"</button>
        <button class="primary" disabled={@is_stale}>{accept}</button>
      </footer>
    </form>
  </dialog.AlertDialog>
}

fn may_discard() -> Bool {
  await dialog.confirm(
    "Discard what you’ve typed?",
    accept: "Discard",
    decline: "Keep editing",
    is_destructive: true,
  )
}
