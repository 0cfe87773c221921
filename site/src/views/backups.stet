// Files that take a diary out of the browser, and bring one back.
import browser
import csv
import json
import uploads
import widgets/dialog
import widgets/toasts
import ../rules/diary { Diary }
import ../rules/log_lines { Line }
import ../rules/magnitude { to_hundredths }
import ../shelf
import ./editors
import ./words

// A measurement and a limit have a column each, so that a spreadsheet's chart can't mix them.
const columns: List<Text> = [
  "Night", "Magnitude", "Fainter than", "Comparison", "Instrument", "Sky", "Above curve",
  "Counts as", "Notes", "UT",
]

pub fn download_backup() {
  Files.download(File([json.encode(shelf.diary)], file_name("json")))
}

pub fn download_log() {
  var sheet = csv.Writer.for_people(',')
  sheet.write_row(columns)
  for line in reverse log_lines.lines(shelf.diary, shelf.analysis) {
    sheet.write_row(cells(shelf.diary, line))
  }

  // The mark at the start tells Excel that the file is UTF-8.
  Files.download(File(["\u{feff}{sheet.take_text()}"], file_name("csv")))
}

fn file_name(extension: Str) -> Text {
  "{shelf.diary.comet.replace("/", "-")} {shelf.local_time().date}.{extension}"
}

fn cells(diary: Diary, line: Line) -> List<Text> {
  entry = line.entry
  [
    "{entry.night}",
    if line.reading is :measured(magnitude) { "{magnitude}" } else { "" },
    if line.reading is :fainter_than(limit) { "{limit}" } else { "" },
    words.comparison(diary, entry.sighting),
    diary.instruments[entry.instrument].name,
    entry.sky.label,
    if line.excess is some(excess) { "{to_hundredths(excess)}" } else { "" },
    words.standing(line.standing),
    entry.note,
    entry.ut?.for_report() else "",
  ]
}

pub view RestoreDialog() {
  var problem: Text? = none

  // Opening a diary closes this dialog, so all the files are read before any is opened.
  action restore(files: List<File>) {
    skip if running

    var restored = List<Diary>()
    for file in files {
      text = await Files.read_text(file)
      if text is some(contents) and json.try_decode<Diary>(contents) is some(diary) {
        restored.push(diary)
      } else {
        @problem = if files.size == 1 {
          "That file isn’t a backup of a diary, or it’s damaged."
        } else {
          "{Files.name(file)} isn’t a backup of a diary, or it’s damaged, so none were opened."
        }

        return
      }
    }

    for diary in restored {
      shelf.add_backup(diary)
      toasts.show("Opened the backup of {diary.comet}.", kind: :success)
    }

    editors.close()
  }

  <dialog.Dialog aria-label="Open a backup" on.close={editors.close()}>
    <div class="stack">
      <h2>"Open a backup"</h2>
      <uploads.DropZone class="empty" on.files={restore(value)}>
        <p>"Drop it here. It’s added as a diary of its own, and replaces nothing."</p>
        <uploads.FileButton accept=".json" multiple={false} on.files={restore(value)}>
          "Choose a file"
        </uploads.FileButton>
      </uploads.DropZone>
      if @problem is some(message) { <p class="alert danger" role="alert">{message}</p> }
      <footer><button on.click={editors.close()}>"Cancel"</button></footer>
    </div>
  </dialog.Dialog>
}
