// The comparison stars, and the form that corrects one.
import fields
import icons { Icon }
import locale
import unicode
import extra/data_table { DataTable, Query }
import widgets/toasts
import ../rules/diary { Star, StarId }
import ../rules/magnitude { Magnitude }
import ../rules/readings { Revision }
import ../shelf
import ./editors { FormDialog }
import ./magnitude_field { MagnitudeField }
import ./words

pub data Row { id: StarId, name: Text, magnitude: Magnitude, uses: Int }

pub Row is fields.Fields

pub view Stars() {
  var query = Query { page_size: 10 }
  live rows = shelf.diary.stars.map((id, star) => Row {
    id,
    name: star.name,
    magnitude: star.magnitude,
    uses: shelf.diary.entries.count((_, entry) => entry.sighting.uses(id)),
  })

  live columns = [
    data_table.column("name", "Star"),
    data_table.column("magnitude", "Magnitude"),
    data_table.column("uses", "Entries that use it"),
    data_table.actions_column("Correct"),
  ]
  live table = data_table.table(
    @rows,
    row => "{row.id}",
    @columns,
    @query,
    default_sort: "name",
    on.query: @query = value,
  )

  <p class="muted">
    "Correct a star’s magnitude here, and every estimate and limit that used it follows."
  </p>
  <DataTable table={@table} label="Stars" empty="Stars are added as you name them in the log.">
    view cell(row, field) {
      match field {
        "actions" => <button
          class="ghost icon small"
          aria-label="Correct {row.name}"
          on.click={editors.open(:star(row.id))}
        >
          <Icon name={icons.pencil}/>
        </button>
        else => "{@table.cell_text(row, field)}"
      }
    }
  </DataTable>
}

pub view StarForm(id: StarId) {
  var name = shelf.diary.stars.get(id)?.name else ""
  var magnitude: Magnitude? = shelf.diary.stars.get(id)?.magnitude
  var problem: Text? = none

  live is_used = shelf.diary.entries.any((_, entry) => entry.sighting.uses(id))
  live revisions = if @magnitude is some(corrected) {
    readings.revisions(shelf.diary, id, corrected)
  } else {
    []
  }

  fn save() {
    corrected = @magnitude else {
      @problem = "Give the star’s magnitude."
      return
    }

    (star_id, star) = (id, Star { name: unicode.trim(@name), magnitude: corrected })
    moved = @revisions.count(revision => revision.before != revision.after)
    shelf.change(diary => diary.correct_star(star_id, star)) catch refusal {
      @problem = words.refusal(refusal)
      return
    }

    toasts.show(
      "Corrected {star.name}, which moved {moved.with_noun("entry", "entries")}.",
      kind: :success,
    )
    editors.close()
  }

  fn remove() {
    star_id = id
    shelf.change(diary => diary.remove_star(star_id)) catch refusal {
      @problem = words.refusal(refusal)
      return
    }

    editors.close()
  }

  <FormDialog
    title="Correct a star"
    contents={(@name, @magnitude)}
    problem={@problem}
    on.submit={save()}
  >
    view extra_button() {
      if not @is_used {
        <button type="button" class="ghost danger" on.click={remove()}>"Remove"</button>
      }
    }
    <div class="pair">
      <label>"Name" <input value={edit @name}/></label>
      <label>"Its magnitude" <MagnitudeField autofocus magnitude={edit @magnitude}/></label>
    </div>
    if not @revisions.is_empty() { <Revisions revisions={@revisions}/> }
  </FormDialog>
}

view Revisions(revisions: List<Revision>) {
  <p class="muted">"What becomes of the entries that use it:"</p>
  <ul class="revisions" tabindex="0" aria-label="Entries that use it">
    for revision in revisions key revision.id {
      <li>
        <span class="muted">{locale.date(revision.entry.night)}</span>
        <span class="change">
          {words.reading(revision.before)}
          if revision.after != revision.before {
            " → " <strong>{words.reading(revision.after)}</strong>
          }
        </span>
      </li>
    }
  </ul>
}
