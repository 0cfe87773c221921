// Which form is open, and the dialog that every form shares.
import widgets/dialog
import ../rules/diary { EntryId, InstrumentId, StarId }
import ../shelf
import ./backups { RestoreDialog }
import ./diaries { CometForm }
import ./distance_table { DistanceForm }
import ./entry_form { EntryForm }
import ./instruments { InstrumentForm }
import ./stars { StarForm }

pub type Editor =
  | new_entry
  | entry(EntryId)
  | star(StarId)
  | new_instrument
  | instrument(InstrumentId)
  | distances
  | new_diary
  | rename
  | restore

// A form belongs to the diary that it was opened on, and never saves into another.
var current: (Int, Editor)? = none

pub fn open(editor: Editor) { @current = (shelf.open_id, editor) }

pub fn close() { @current = none }

pub view OpenEditor() {
  if @current is some((diary_id, editor)) and diary_id == shelf.open_id {
    match editor {
      :new_entry if shelf.diary.instruments.is_empty() => <InstrumentForm id={none} then={editor}/>
      :new_entry => <EntryForm id={none}/>
      :entry(id) => <EntryForm id={id}/>
      :star(id) => <StarForm id={id}/>
      :new_instrument => <InstrumentForm id={none}/>
      :instrument(id) => <InstrumentForm id={id}/>
      :distances => <DistanceForm/>
      :new_diary => <CometForm is_new={true}/>
      :rename => <CometForm is_new={false}/>
      :restore => <RestoreDialog/>
    }
  }
}

// A stray click outside doesn't close it, since that would lose what's been typed.
pub view FormDialog(
  title: Str,
  problem: Text?,
  accept: Str = "Save",
  on.submit,
  children: view(),
  extra_button: view(),
) {
  <dialog.AlertDialog class="editor" aria-label={title} on.close={close()}>
    <form on.submit={on.submit()}>
      <h2>{title}</h2>
      children()
      if problem is some(message) { <p class="alert danger" role="alert">{message}</p> }
      <footer>
        <span class="aside">extra_button()</span>
        <button type="button" on.click={close()}>"Cancel"</button>
        <button class="primary">{accept}</button>
      </footer>
    </form>
  </dialog.AlertDialog>
}
