// The fields that say when an entry was made: its evening, or its date and time in UT.
import editing
import locale
import time { Date }
import ../rules/diary { Entry }
import ../rules/draft { Draft }
import ../rules/ut { UtDraft }
import ../shelf

// `saved` is the entry that's being corrected, if there is one.
pub view Dating(edit entry: Draft, saved: Entry?) {
  live night = @entry.night_by(saved, @entry.clock_offsets(saved, shelf.clock_offset))

  <div class="dating">
    if @entry.ut is some(ut) {
      <UtFields first={ut} on.input={@entry.ut = value}/>
    } else {
      <EveningField night={edit @entry.night}/>
    }
    <label class="choice">
      <input
        type="checkbox"
        role="switch"
        checked={@entry.ut is not none}
        on.change={@entry.ut = if checked { @entry.offered_ut(saved, Clock.now()) } else { none }}
      />
      "Give the time, in UT"
    </label>
    if @entry.ut is not none and @night is some(night) {
      if saved is some(before) and before.night != night {
        <p class="counted warning">
          "By this device’s clock, that moves it from the evening of {locale.date(before.night)} to that of {locale.date(night)}."
        </p>
      } else {
        <p class="counted muted">"It counts for the evening of {locale.date(night)}."</p>
      }
    }
  </div>
}

view EveningField(edit night: Date?) {
  // A field that's tied straight to a date would drop a half-typed one at the next click.
  var typed = editing.Draft.of(@night)

  <label>
    "Evening of" <input type="date" value={edit @typed} on.input={@night = @typed.value()}/>
  </label>
}

view UtFields(first: UtDraft, on.input: UtDraft) {
  var date = editing.Draft.of(first.date)
  var of_day = editing.Draft.of(first.of_day)

  fn send() {
    on.input(UtDraft { date: @date.value(), of_day: @of_day.value() })
  }

  <label>"UT date" <input type="date" value={edit @date} on.input={send()}/></label>
  <label>"UT time" <input type="time" value={edit @of_day} on.input={send()}/></label>
}
