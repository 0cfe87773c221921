// The instruments with their learned offsets, and the form that adds or corrects one.
import fields
import icons { Icon }
import unicode
import extra/data_table
import ../rules/diary { Instrument, InstrumentId }
import ../rules/magnitude { Magnitude }
import ../rules/offsets { Offset }
import ../shelf
import ./editors { FormDialog }
import ./magnitude_field { MagnitudeField }
import ./swatch { InstrumentLabel }
import ./words

pub data Row { id: InstrumentId, name: Text, reach: Magnitude, uses: Int }

pub Row is fields.Fields

pub view Instruments() {
  live rows = shelf.diary.instruments.map((id, instrument) => Row {
    id,
    name: instrument.name,
    reach: instrument.reach,
    uses: shelf.diary.entries.count((_, entry) => entry.instrument == id),
  })

  live columns = [
    data_table.column("name", "Instrument"),
    data_table.column("offset", "Offset", width: 440, cell_class: "wrap", has_data: false),
    data_table.column("reach", "Reach"),
    data_table.column("uses", "Entries"),
    data_table.actions_column("Edit"),
  ]
  live table = data_table.table(@rows, row => "{row.id}", @columns, is_paged: false)

  <div class="intro">
    <p class="muted">
      "Offsets are learned from nights when two instruments were used within {offsets.max_days_apart} days of each other. Until an instrument has {offsets.pairs_needed} such pairs, its estimates are set aside."
    </p>
    <button on.click={editors.open(:new_instrument)}>
      <Icon name={icons.plus}/>"Add an instrument"
    </button>
  </div>
  <data_table.Table table={@table} label="Instruments" empty="There are no instruments yet.">
    view cell(row, field) {
      match field {
        "name" => <InstrumentLabel instrument={row.id}/>
        "offset" => if shelf.analysis.offsets.get(row.id) is some(offset) {
          <OffsetCell row={row} offset={offset}/>
        }
        "actions" => <button
          class="ghost icon small"
          aria-label="Edit {row.name}"
          on.click={editors.open(:instrument(row.id))}
        >
          <Icon name={icons.pencil}/>
        </button>
        else => "{@table.cell_text(row, field)}"
      }
    }
  </data_table.Table>
}

view OffsetCell(row: Row, offset: Offset) {
  <span class="offset">{describe(offset)}</span>
  if offset != :reference and shelf.analysis.can_be_reference(shelf.diary, row.id) {
    " "
    <button
      class="link"
      aria-label="Make {row.name} the reference"
      on.click={make_reference(row.id)}
    >
      "Make it the reference"
    </button>
  }
}

fn describe(offset: Offset) -> Text {
  match offset {
    :reference => "The reference, which the others are matched to."
    :learned(amount, pairs) => "Reads {amount.abs().to_fixed(2)} {if amount < 0.0 { "brighter" } else { "fainter" }}, from {pairs} pairs."
    :unknown(pairs) => "Not known yet: {pairs} of {offsets.pairs_needed} pairs."
  }
}

fn make_reference(id: InstrumentId) { shelf.change(diary => diary.reference = id) }

// `then` is the form to go on to, if this one only stood in its way.
pub view InstrumentForm(id: InstrumentId?, then: editors.Editor? = none) {
  var name = saved(id)?.name else ""
  var reach: Magnitude? = saved(id)?.reach
  var problem: Text? = none

  live is_used = shelf.diary.entries.any((_, entry) => entry.instrument == id)

  fn save() {
    faintest = @reach else {
      @problem = "Give its reach. A guess will do for now."
      return
    }

    store(id, Instrument { name: unicode.trim(@name), reach: faintest }) catch refusal {
      @problem = words.refusal(refusal)
      return
    }

    if then is some(next) { editors.open(next) } else { editors.close() }
  }

  fn remove(known: InstrumentId) {
    shelf.change(diary => diary.remove_instrument(known)) catch refusal {
      @problem = words.refusal(refusal)
      return
    }

    editors.close()
  }

  title = if id is not none {
    "Edit an instrument"
  } else if then is none {
    "Add an instrument"
  } else {
    "First, what do you observe with?"
  }

  <FormDialog title={title} contents={(@name, @reach)} problem={@problem} on.submit={save()}>
    view extra_button() {
      if id is some(known) and not @is_used {
        <button type="button" class="ghost danger" on.click={remove(known)}>"Remove"</button>
      }
    }
    <div class="pair">
      <label>"Name" <input placeholder="10×70 binoculars" value={edit @name}/></label>
      <label>"Its reach" <MagnitudeField magnitude={edit @reach}/></label>
    </div>
    <p class="muted">
      "Its reach is the magnitude of the faintest comet that it shows in a good sky: about 5 for the eye, 8.5 for 50 mm binoculars and 12 for a 20 cm telescope. Only the forecast uses it."
    </p>
  </FormDialog>
}

fn saved(id: InstrumentId?) -> Instrument? { shelf.diary.instruments.get(try id) }

fn store(id: InstrumentId?, instrument: Instrument) {
  shelf.change(diary => {
    if id is some(known) {
      diary.correct_instrument(known, instrument)
    } else {
      _ = diary.add_instrument(instrument)
    }
  })
}
