// The menu of diaries, and the form that starts or renames one.
import icons { Icon }
import unicode
import widgets/dialog
import widgets/menus { Menu, MenuItem, RadioItem }
import ../rules/diary { Diary }
import ../shelf
import ./backups
import ./editors { FormDialog }

pub view DiaryMenu() {
  <Menu class="ghost">
    view label() { <Icon name={icons.book_open}/>"Diaries" }
    for (id, comet) in shelf.titles key id {
      <RadioItem checked={id == shelf.open_id} on.click={shelf.open(id)}>{comet}</RadioItem>
    }
    <hr/>
    <MenuItem on.click={editors.open(:new_diary)}>"New diary…"</MenuItem>
    <MenuItem on.click={editors.open(:rename)}>"Rename the comet…"</MenuItem>
    <hr/>
    <MenuItem on.click={backups.download_backup()}>"Download a backup"</MenuItem>
    <MenuItem on.click={editors.open(:restore)}>"Open a backup…"</MenuItem>
    <MenuItem on.click={backups.download_log()}>"Download the log as CSV"</MenuItem>
    <hr/>
    <MenuItem on.click={ask_to_discard()}>
      if shelf.is_example { "Reset the example…" } else { "Delete this diary…" }
    </MenuItem>
  </Menu>
}

action ask_to_discard() {
  skip if running

  id = shelf.open_id
  (question, accept) = if shelf.is_example {
    ("Reset the example?", "Reset")
  } else {
    ("Delete the diary of {shelf.diary.comet}?", "Delete")
  }

  detail = "All that you’ve written in it will be gone. This can’t be undone."
  if await dialog.confirm(question, detail: detail, accept: accept, is_destructive: true) {
    shelf.discard(id)
  }
}

pub view CometForm(is_new: Bool) {
  var name = if is_new { "" } else { shelf.diary.comet }
  var problem: Text? = none

  live keeps_instruments =
    is_new and not shelf.is_example and not shelf.diary.instruments.is_empty()

  fn save() {
    comet = Text(unicode.trim(@name))
    if comet.is_empty() {
      @problem = "Give the comet a name."
      return
    }

    if not is_new {
      shelf.change(diary => diary.comet = comet)
    } else {
      shelf.add(if @keeps_instruments { shelf.diary.sequel(comet) } else { Diary(comet) })
    }

    editors.close()
  }

  <FormDialog
    title={if is_new { "Follow a new comet" } else { "Rename the comet" }}
    accept={if is_new { "Start" } else { "Save" }}
    contents={@name}
    problem={@problem}
    on.submit={save()}
  >
    <label>"The comet’s name" <input placeholder="C/2027 A1" value={edit @name}/></label>
    if @keeps_instruments {
      <p class="muted">
        "Your instruments come along. Their offsets are learned afresh for each comet."
      </p>
    }
  </FormDialog>
}
