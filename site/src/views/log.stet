// Every entry of the diary, to sort, search and filter.
import fields
import icons { Icon }
import locale
import time { Date }
import extra/data_table { DataTable, Query, Sort }
import ../rules/diary { Diary, EntryId, InstrumentId }
import ../rules/log_lines { Line }
import ../rules/magnitude { Hundredths, to_hundredths }
import ../shelf
import ./editors
import ./swatch { InstrumentLabel }
import ./words

// A limit leaves `magnitude` blank, so that it's never sorted among the measurements.
pub data Row {
  id: EntryId,
  night: Date,
  ut: Text,
  magnitude: Hundredths?,
  reading: Text,
  comparison: Text,
  warning: Text,
  note: Text,
  instrument_id: InstrumentId,
  instrument: Text,
  sky: Text,
  excess: Hundredths?,
  standing: Text,
}

pub Row is fields.Fields

fn Row.of(diary: Diary, line: Line) -> Row {
  entry = line.entry
  is_out_of_order = entry.sighting is :seen(brighter, fainter, _)
    and diary.stars[brighter].magnitude > diary.stars[fainter].magnitude
  Row {
    id: line.id,
    night: entry.night,
    ut: entry.ut.map(ut => words.ut_time(ut)) else "",
    magnitude: if line.reading is :measured(magnitude) { magnitude } else { none },
    reading: words.reading(line.reading),
    comparison: words.comparison(diary, entry.sighting),
    warning: if is_out_of_order { "The brighter star is listed as the fainter." } else { "" },
    note: entry.note,
    instrument_id: entry.instrument,
    instrument: diary.instruments[entry.instrument].name,
    sky: entry.sky.label,
    excess: line.excess.map(excess => to_hundredths(excess)),
    standing: words.standing(line.standing),
  }
}

pub view Log() {
  var query = Query { page_size: 10 }
  live latest_first = log_lines.lines(shelf.diary, shelf.analysis)

  // The table leaves a night's rows as it's given them, whichever way the nights run.
  live is_rising =
    data_table.read_sorts(@query.sort).has(Sort { field: "night", is_descending: false })
  live lines = if @is_rising {
    @latest_first.sorted_by(line => line.entry.when())
  } else {
    @latest_first
  }

  live rows = @lines.map(line => Row.of(shelf.diary, line))
  live columns = [
    data_table.column("night", "Night", also_shows: ["ut"]),
    data_table.column("magnitude", "Magnitude", cell_class: "card-top"),
    data_table.column("comparison", "Comparison", sortable: false, cell_class: "wrap", also_shows: [
      "note",
    ]),
    data_table.column("instrument", "Instrument", filter: true),
    data_table.column("sky", "Sky", filter: true, cell_class: "wide-only"),
    data_table.column("excess", "Above curve", cell_class: "wide-only"),
    data_table.column("standing", "Counts as", filter: true),
    data_table.actions_column("Edit"),
  ]
  live table = data_table.table(
    @rows,
    row => "{row.id}",
    @columns,
    @query,
    default_sort: "-night",
    on.query: @query = value,
  )

  <DataTable table={@table} label="Log" empty="Nothing is logged yet.">
    view cell(row, field) {
      match field {
        "night" => <div class="night">
          <span>{locale.date(row.night)}</span>
          if not row.ut.is_empty() { <small class="ut">{row.ut}</small> }
        </div>
        "magnitude" => <span class="reading" class.muted={row.magnitude is none}>
          {row.reading}
        </span>
        "comparison" => <Comparison row={row}/>
        "instrument" => <InstrumentLabel instrument={row.instrument_id}/>
        "excess" => if row.excess is some(excess) {
          <span class="excess">{words.signed(F64(excess))}</span>
        }
        "standing" => <span class="standing" data-standing={row.standing}>{row.standing}</span>
        "actions" => <button
          class="ghost icon small"
          aria-label="Edit {locale.date(row.night)}, {row.instrument}"
          on.click={editors.open(:entry(row.id))}
        >
          <Icon name={icons.pencil}/>
        </button>
        else => "{@table.cell_text(row, field)}"
      }
    }
  </DataTable>
}

view Comparison(row: Row) {
  <div class="comparison">
    <span>{row.comparison}</span>
    if not row.warning.is_empty() { <small class="warning">{row.warning}</small> }
    if not row.note.is_empty() { <small class="note">{row.note}</small> }
  </div>
}
