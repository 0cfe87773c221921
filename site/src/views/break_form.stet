// The forms that add, move and remove a break.
import editing
import locale
import time { Date }
import ../rules/analysis { Analysis }
import ../rules/break_draft { BreakDraft }
import ../rules/diary { Diary }
import ../rules/forecast { Forecast }
import ../shelf
import ./editors { FormDialog }
import ./figures { LastChanceChange }
import ./words

// `date` is that of the break to move, or none for a new one.
pub view BreakForm(date: Date?) {
  // A field that's tied straight to a date would drop a half-typed one at the next click.
  var typed_date = editing.Draft.of(date)
  var note = if date is some(known) { shelf.diary.breaks.on(known)?.note else "" } else { "" }
  var problem: Text? = none

  live filled = BreakDraft { moved_from: date, date: @typed_date.value(), note: @note }

  // The note is left out, so that typing it doesn't work everything out again.
  live changed = BreakDraft { moved_from: date, date: @typed_date.value() }.preview(shelf.diary)

  fn save() {
    (draft, now) = (copy @filled, shelf.local_time())
    shelf.change(diary => draft.save(edit diary, now)) catch refusal {
      @problem = words.break_refusal(refusal)
      return
    }

    editors.close()
  }

  fn choose(offered: Date) {
    @typed_date.set(offered)
    @problem = none
  }

  <FormDialog
    title={if date is none { "Add a break" } else { "Edit a break" }}
    contents={@filled}
    problem={@problem}
    on.submit={save()}
  >
    view extra_button() {
      if date is some(known) {
        <button type="button" class="ghost danger" on.click={editors.open(:break_removal(known))}>
          "Remove…"
        </button>
      }
    }
    <p class="muted">
      "A break starts a new stretch with that night, which gets its own H, n and outbursts."
    </p>
    <div class="fields">
      <label>
        "Evening of" <input type="date" value={edit @typed_date} on.input={@problem = none}/>
      </label>
      <label>"Note" <input value={edit @note} placeholder="What changed"/></label>
    </div>
    if shelf.diary.distances.perihelion() is some(perihelion) {
      <p>
        <button type="button" class="link" on.click={choose(perihelion)}>
          "Use perihelion, {locale.date(perihelion)}"
        </button>
      </p>
    }
    if @changed is some(diary) { <Effects diary={diary}/> }
  </FormDialog>
}

pub view RemovalForm(date: Date) {
  fn remove() {
    removed = date
    shelf.change(diary => diary.breaks.remove(removed))
    editors.close()
  }

  <FormDialog
    title="Remove the break of {locale.date(date)}"
    accept="Remove"
    contents={date}
    problem={none}
    on.submit={remove()}
  >
    <p class="muted">"Its nights join the stretch before it. No entry changes."</p>
    <Effects diary={without_break(shelf.diary, date)}/>
  </FormDialog>
}

fn without_break(take diary: Diary, date: Date) -> Diary {
  diary.breaks.remove(date)
  diary
}

// What would change if the open diary became this one.
view Effects(diary: Diary) {
  live after = Analysis.of(diary)
  live lost = shelf.analysis.outbursts_not_in(@after)
  live gained = @after.outbursts_not_in(shelf.analysis)

  <div class="effects" role="status">
    for (verb, episodes) in [("lose", @lost), ("gain", @gained)] key verb {
      for it in episodes key it.first().date {
        <p class="warning">
          "You’d {verb} the confirmed outburst of {words.span(it.first().date, it.last().date)}."
        </p>
      }
    }
    if @lost.is_empty() and @gained.is_empty() {
      <p>"You’d gain or lose no confirmed outburst."</p>
    }
  </div>
  <LastChanceChange analysis={@after} forecast={Forecast.of(diary, @after)}/>
}
