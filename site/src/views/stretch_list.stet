// The stretches that the breaks part a diary into.
import fields
import icons { Icon }
import locale
import time { Date }
import extra/data_table
import ../rules/stretches { Stretch }
import ../shelf
import ./editors
import ./words

pub data Row {
  start: Date?,
  dates: Text,
  note: Text,
  good_nights: Int,
  absolute: Text,
  activity: Text,
}

pub Row is fields.Fields

fn Row.of(stretch: Stretch) -> Row {
  fitted_activity = stretch.curve?.law.activity.to_fixed(1) else "–"
  Row {
    start: stretch.span.start,
    dates: words.stretch_dates(stretch.span),
    note: stretch.span.note,
    good_nights: stretch.good_nights,
    absolute: stretch.curve?.law.absolute.to_fixed(1) else "–",
    activity: if stretch.span.held is some(held) { "Held at {held}" } else { fitted_activity },
  }
}

pub view StretchList() {
  live rows = shelf.analysis.stretches.map(stretch => Row.of(stretch))
  live columns = [
    data_table.column("dates", "Dates", sortable: false, width: 240),
    data_table.column("note", "Note", sortable: false, width: 300, cell_class: "wrap"),
    data_table.column("good_nights", "Good nights", sortable: false),
    data_table.column("absolute", "H", sortable: false, numeric: true),
    data_table.column("activity", "n", sortable: false, numeric: true),
    data_table.column("hold", "Setting", width: 170, has_data: false),
    data_table.actions_column("Edit"),
  ]
  live table = data_table.table(@rows, row => row.dates, @columns, is_paged: false)

  <div class="intro">
    <p class="muted">
      "If the comet changed its ways, as many do at perihelion, add a break. Each stretch gets its own curve from three good nights, and the forecast follows the last."
    </p>
    <button on.click={editors.open(:new_break)}><Icon name={icons.plus}/>"Add a break"</button>
  </div>
  <data_table.Table table={@table} label="Stretches">
    view cell(row, field) {
      match field {
        "hold" => <button
          class="link"
          aria-label="Hold or free n: {row.dates}"
          on.click={editors.open(:activity(row.start))}
        >
          "Hold or free n"
        </button>
        "actions" => if row.start is some(start) {
          <button
            class="ghost icon small"
            aria-label="Edit the break of {locale.date(start)}"
            on.click={editors.open(:break_on(start))}
          >
            <Icon name={icons.pencil}/>
          </button>
        }
        else => "{@table.cell_text(row, field)}"
      }
    }
  </data_table.Table>
}
