// The table of distances, and the form that replaces it.
import fields
import icons { Icon }
import locale
import time { Date }
import uploads
import extra/data_table { Query }
import ../rules/distance_text { BadLine, Fault }
import ../rules/distances { Distance, RepeatedDate, Table }
import ../rules/forecast
import ../rules/magnitude { Hundredths, to_hundredths }
import ../shelf
import ./editors { FormDialog }
import ./words

// Between rows that are further apart than this, a straight line is a poor guess.
const longest_step = 31

pub data Row { date: Date, earth: Distance, sun: Distance, angle: Int?, curve: Hundredths? }

pub Row is fields.Fields

pub view Distances() {
  var query = Query { page_size: 10 }
  live magnitudes = forecast.row_magnitudes(shelf.diary, shelf.analysis)
  live rows = List.filled_by(@magnitudes.size, i => {
    row = shelf.diary.distances.rows[i]
    Row {
      date: row.date,
      earth: row.earth,
      sun: row.sun,
      angle: row.elongation().map(angle => angle.round().to_int_clamped()),
      curve: @magnitudes[i].map(to_hundredths),
    }
  })

  live columns = [
    data_table.column("date", "Date"),
    data_table.column("earth", "From Earth, au"),
    data_table.column("sun", "From the Sun, au"),
    data_table.column("angle", "Angle from the Sun"),
    data_table.column("curve", "Curve’s magnitude"),
  ]
  live table = data_table.table(
    @rows,
    row => "{row.date}",
    @columns,
    @query,
    default_sort: "date",
    on.query: @query = value,
  )

  <div class="intro">
    <p class="muted">
      "Nights between two rows are interpolated. Nothing is guessed before the first row or after the last."
    </p>
    <button on.click={editors.open(:distances)}><Icon name={icons.table}/>"Edit the table"</button>
  </div>
  if shelf.diary.latest_night() is some(night)
      and shelf.analysis.stretch_on(night).defies_distance() {
    <p class="alert warning">
      "Rows after the latest night have no magnitude while n is below 0, because the comet’s brightness isn’t following its distance."
    </p>
  }
  <data_table.Table table={@table} label="Distances" empty="There are no distances yet.">
    view cell(row, field) {
      match field {
        "date" => "{locale.date(row.date)}"
        "angle" => if row.angle is some(angle) {
          "{angle}°"
        } else {
          <span class="warning">"Check this row"</span>
        }
        else => "{@table.cell_text(row, field)}"
      }
    }
  </data_table.Table>
  <data_table.Footer table={@table}/>
}

type Parsed = readable(Table) | unreadable(Text)

pub view DistanceForm() {
  var text = distance_text.write(shelf.diary.distances)
  var problem: Text? = none

  live parsed = parse(@text)

  fn save() {
    match @parsed {
      :readable(table) => store(table)
      :unreadable(reason) => @problem = reason
    }
  }

  action open_file(file: File) {
    restart if running

    if await Files.read_text(file) is some(contents) {
      (@text, @problem) = (contents, none)
    } else {
      @problem = "That file isn’t UTF-8 text."
    }
  }

  <FormDialog title="The comet’s distances" contents={@text} problem={@problem} on.submit={save()}>
    view extra_button() {
      <uploads.FileButton
        class="ghost"
        accept=".csv,.txt,text/*"
        multiple={false}
        on.files={for file in value { open_file(file) }}
      >
        "Open a file"
      </uploads.FileButton>
    }
    <p class="muted">
      "Paste them from an ephemeris, with a row every few days that runs on into the future. Each line has a date, the distance from Earth (Δ) and the distance from the Sun (r), in au. If the Sun’s comes first, begin with the line “date sun earth”."
    </p>
    <textarea
      aria-label="Table of distances"
      spellcheck="false"
      placeholder={"2027-01-01  1.204  1.571\n2027-01-06  1.249  1.608"}
      value={edit @text}
      on.input={@problem = none}
    ></textarea>
    if @parsed is :readable(table) { <Preview table={table}/> }
  </FormDialog>
}

fn store(table: Table) {
  shelf.change(diary => diary.distances = table)
  editors.close()
}

fn parse(text: Str) -> Parsed {
  table = distance_text.read(text) catch e {
    return :unreadable(match e {
      BadLine(bad) => "Line {bad.number} {explain(bad.fault)}"
      RepeatedDate(repeated) => "There are two rows for {repeated.date}."
    })
  }

  :readable(table)
}

table explain(fault: Fault) -> Str {
  :bad_date        => "doesn’t start with a date such as 2027-01-08."
  :not_two_numbers => "needs exactly two distances after its date."
  :bad_distance    => "has a distance that isn’t a number from 0.0001 to 1000."
  :unclear_heading => "leaves it unclear which distance comes first. Put “date earth sun” or “date sun earth” in its place."
}

view Preview(table: Table) {
  first = table.rows.first() else return
  last = table.rows.last() else return

  <p class="preview">
    "{table.rows.size.with_noun("row", "rows")}, {words.span(first.date, last.date)}. "
    "It starts {first.earth} au from Earth and {first.sun} au from the Sun."
  </p>
  if table.rows.first_where(row => not row.is_possible()) is some(odd) {
    <p class="alert warning">
      "Check the row for {odd.date}. Nothing can be at both of those distances at once."
    </p>
  }
  if table.longest_gap() > longest_step {
    <p class="alert warning">
      "Some rows are {table.longest_gap()} days apart, so the nights between them will be rough."
    </p>
  }
}
