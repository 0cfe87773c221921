// The form that logs a night, or corrects an entry.
import locale
import widgets/combobox
import widgets/toasts
import ../rules/diary { EntryId, Refusal, Sky }
import ../rules/draft { Draft, Gap, StarDraft }
import ../shelf
import ./dating { Dating }
import ./editors { FormDialog }
import ./magnitude_field { MagnitudeField }
import ./words
import ./working { Working }

pub view EntryForm(id: EntryId?) {
  var entry = first_draft(id)
  var problem: Text? = none

  fn save() {
    (filled, entry_id, now, local) = (copy @entry, id, Clock.now(), shelf.local_time())
    saved = draft.entry_at(shelf.diary, id)
    offsets = filled.clock_offsets(saved, shelf.clock_offset)
    night = filled.night_by(saved, offsets)
    shelf.change(diary => filled.save(edit diary, entry_id, now, local, offsets)) catch e {
      @problem = match e {
        Gap(gap) => explain(gap)
        Refusal(refusal) => words.refusal(refusal)
      }

      return
    }

    if not shelf.has_save_failed
        and night is some(date)
        and filled.reading(shelf.diary) is some(reading) {
      toasts.show("Saved {locale.date(date)} as {words.reading(reading)}.", kind: :success)
    }

    editors.close()
  }

  <FormDialog
    title={if id is none { "Log a night" } else { "Edit an entry" }}
    contents={@entry}
    problem={@problem}
    on.submit={save()}
  >
    view extra_button() {
      if id is some(known) {
        <button type="button" class="ghost danger" on.click={delete(known)}>"Delete"</button>
      }
    }
    if id is some(known) { <Working id={known}/> }
    <Dating entry={edit @entry} saved={draft.entry_at(shelf.diary, id)}/>
    <Circumstances entry={edit @entry}/>
    <div class="segmented" role="group" aria-label="Was it seen?">
      <button type="button" aria-pressed={@entry.is_seen} on.click={@entry.is_seen = true}>
        "I saw it"
      </button>
      <button type="button" aria-pressed={not @entry.is_seen} on.click={@entry.is_seen = false}>
        "I couldn’t see it"
      </button>
    </div>
    if @entry.is_seen { <Comparison entry={edit @entry}/> } else { <Miss entry={edit @entry}/> }
    <label>"Notes" <input value={edit @entry.note} placeholder="Coma, tail, anything odd"/></label>
  </FormDialog>
}

fn first_draft(id: EntryId?) -> Draft {
  if draft.entry_at(shelf.diary, id) is some(entry) {
    Draft.of(shelf.diary, entry)
  } else {
    Draft.blank(shelf.diary, shelf.local_time().tonight(), Clock.now())
  }
}

fn delete(id: EntryId) {
  shelf.change(diary => diary.remove_entry(id))
  toasts.show("Deleted the entry. Undo brings it back.")
  editors.close()
}

fn explain(gap: Gap) -> Text {
  match gap {
    :no_night => "Give the night’s date."
    :future_night => "That night hasn’t come yet."
    :evening_to_come =>
      "That night hasn’t come yet. After midnight, give the date of the evening before."
    :no_ut_date => "Give the date in UT."
    :no_ut_time => "Give the time in UT."
    :minute_to_come => "That time hasn’t come yet. Give it in UT, and not by your own clock."
    :no_instrument => "Choose an instrument."
    :no_star => "Name each star that you compared with."
    :no_magnitude(star) => "{star} is new to this diary, so give its magnitude."
  }
}

view Circumstances(edit entry: Draft) {
  <div class="circumstances">
    <label>
      "Instrument"
      <select value={edit @entry.instrument}>
        for id, instrument in shelf.diary.instruments key id {
          <option value={id}>{instrument.name}</option>
        }
      </select>
    </label>
    <label>
      "Sky"
      <select value={edit @entry.sky}>
        for sky in Sky.all { <option value={sky.name}>{sky.label}</option> }
      </select>
    </label>
  </div>
}

view Comparison(edit entry: Draft) {
  <div class="stars">
    <StarField label="Brighter star" star={edit @entry.brighter}/>
    <StarField label="Fainter star" star={edit @entry.fainter}/>
  </div>
  <div class="eyepiece">
    <div class="field" aria-hidden="true" style.--faded={F64(@entry.tenths) / 10.0}>
      <span class="star"></span><span class="comet"></span><span class="star faint"></span>
    </div>
    <input
      type="range"
      min="0"
      max="10"
      aria-label="Tenths from the brighter star"
      value={edit @entry.tenths}
    />
    <p>
      <span>"{@entry.tenths}/10 of the way from the brighter to the fainter"</span>
      if @entry.reading(shelf.diary) is :measured(magnitude) { <output>"{magnitude}"</output> }
    </p>
  </div>
  if @entry.brighter.magnitude_in(shelf.diary) is some(brighter)
      and @entry.fainter.magnitude_in(shelf.diary) is some(fainter)
      and brighter > fainter {
    <p class="alert warning">"These stars look swapped. The brighter has the smaller magnitude."</p>
  }
}

view Miss(edit entry: Draft) {
  <StarField label="Faintest star you could see" star={edit @entry.faintest}/>
  <p class="muted">
    "The night is kept as a limit: the comet was fainter than this star. It’s never used as a measurement."
  </p>
}

// A name that the diary doesn't know asks for a magnitude, and becomes a star when the entry is
// saved.
view StarField(label: Str, edit star: StarDraft) {
  live is_known = shelf.diary.star_named(@star.name) is not none
  live suggested = draft.suggested_stars(shelf.diary, @star.name)

  <div class="star-field">
    <label>
      {label}
      <combobox.Combobox
        text={@star.name}
        options={@suggested}
        placeholder="Pick or type a name"
        on.input={@star.name = value}
        on.pick={@star.name = value.name}
        on.keydown.escape={
          // A list with no stars doesn't show, but would still keep Escape from the form.
          if @suggested.is_empty() {
            event.prevent_default()
            editors.escape()
          }
        }
      >
        view row(known) {
          "{known.name} " <span class="muted end">"{known.magnitude}"</span>
        }
      </combobox.Combobox>
    </label>
    <label>
      "Mag."
      if @is_known {
        <input aria-label="{label}’s magnitude" disabled value={@star.magnitude_in(shelf.diary)}/>
      } else {
        <MagnitudeField aria-label="{label}’s magnitude" magnitude={edit @star.magnitude}/>
      }
    </label>
  </div>
}
