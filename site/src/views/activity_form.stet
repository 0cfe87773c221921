// The form that holds a stretch's n, or frees it.
import editing
import time { Date }
import ../rules/breaks { HeldActivity }
import ../shelf
import ./editors { FormDialog }
import ./words

// `start` is the date of the stretch's break, or none for the first stretch.
pub view ActivityForm(start: Date?) {
  var typed = editing.Draft.of(shelf.diary.breaks.span_from(start)?.held)
  var problem: Text? = none

  live span = shelf.diary.breaks.span_from(start)

  fn save() {
    held = @typed.value() else {
      @problem = "Give a number from 0.0 to 12.0, with at most one decimal."
      return
    }

    store(held)
  }

  fn store(held: HeldActivity?) {
    stretch_start = start
    shelf.change(diary => diary.breaks.hold(stretch_start, held)) catch refusal {
      @problem = words.break_refusal(refusal)
      return
    }

    editors.close()
  }

  <FormDialog
    title="Hold n"
    accept="Hold"
    contents={Text(@typed.text())}
    problem={@problem}
    on.submit={save()}
  >
    view extra_button() {
      if @span?.held is not none {
        <button type="button" class="ghost" on.click={store(none)}>"Free n"</button>
      }
    }
    if @span is some(known) { <p>{words.stretch_dates(known)}</p> }
    <label>"Hold n at" <input inputmode="decimal" placeholder="4.0" value={edit @typed}/></label>
    <p class="muted">
      "A few weeks of nights can’t measure n. If you have a published one, from 0.0 to 12.0, only H is fitted."
    </p>
  </FormDialog>
}
