import test_tabs { BrowserTab, css, open_blank_tab, open_tab }
import ../pages { PerFigure, figures, listed_stretches, open_with, restore, spreadsheet, verdicts }
import ../rules/fixtures { day_of, every_fifth_night, quiet_comet, six_quiet_nights, with_one_time }

with test_tabs

test "a backup opens in another browser just as it was" {
  home = open_with(quiet_comet().diary)
  home.click("Diaries")
  home.click("Download a backup")
  phone = open_tab("/", browser: "phone")
  restore(phone, home.downloads()[0].body)
  expect phone.texts(css("main")) == home.texts(css("main"))
}

// The page wrote this before it had breaks, and gave the answers in the test below.
const old_backup = `{"comet":"Test","distances":{"rows":[`
  + `{"date":"2025-01-01","earth":2.0000,"sun":2.0000},`
  + `{"date":"2025-05-01","earth":1.2000,"sun":1.3000},`
  + `{"date":"2026-05-01","earth":5.0000,"sun":5.0000}]},"stars":[`
  + `[2,{"name":"A","magnitude":7.00}],[3,{"name":"B","magnitude":8.00}],`
  + `[4,{"name":"C","magnitude":9.00}],[5,{"name":"Star 3","magnitude":10.50}],`
  + `[7,{"name":"Star 4","magnitude":10.40}],[9,{"name":"Star 5","magnitude":10.30}],`
  + `[11,{"name":"Star 6","magnitude":8.00}],[13,{"name":"Star 7","magnitude":8.00}]],`
  + `"instruments":[[1,{"name":"Binoculars","reach":12.00}]],"entries":[`
  + `[6,{"night":"2025-01-01","instrument":1,"sky":"clear","sighting":{"seen":[5,4,0]},"note":""}],`
  + `[8,{"night":"2025-01-06","instrument":1,"sky":"clear","sighting":{"seen":[7,4,0]},"note":""}],`
  + `[10,{"night":"2025-01-11","instrument":1,"sky":"clear","sighting":{"seen":[9,4,0]},"note":""}],`
  + `[12,{"night":"2025-01-16","instrument":1,"sky":"clear","sighting":{"seen":[11,4,0]},"note":""}],`
  + `[14,{"night":"2025-01-21","instrument":1,"sky":"clear","sighting":{"seen":[13,4,0]},"note":""}]],`
  + `"next_id":15}`

test "a diary that was saved or backed up before breaks and times has none, and the same answers" {
  tab = open_blank_tab()
  is_saved = each(true, false)
  if is_saved {
    tab.store(:local, "comet-diaries", `{"last_opened":1,"diaries":[[1,` + old_backup + "]]}")
  }

  tab.visit("/")
  if not is_saved { restore(tab, old_backup.bytes) }
  expect figures(tab) == PerFigure { latest: "8.00", h: "6.0", n: "4.0", until: "Aug 31, 2025" }
  expect verdicts(tab) == [("Jan 16 – Jan 21, 2025", "Confirmed outburst")]
  expect tab.texts(css(".verdict")) == ["Until about Aug 31, 2025 (Aug 7 to Dec 26)."]
  expect listed_stretches(tab) == ["The whole diary||5|6.0|4.0"]
  expect spreadsheet(tab).map(row => row[9]) == ["UT", "", "", "", "", ""]
}

test "a file that isn't a backup is refused" {
  tab = open_with(quiet_comet().diary)
  restore(tab, each("\{}", "night,magnitude").bytes)
  expect tab.is_visible("That file isn’t a backup of a diary, or it’s damaged.")
  expect tab.texts(css("h1")) == ["Test"]
}

// Each file is the backup of a comet of this name, or none for a damaged one.
fn drop_backups(tab: BrowserTab, comets: [Text?]) {
  tab.click("Diaries")
  tab.click("Open a backup…")
  names: [Str] = ["a.json", "b.json", "c.json"]
  for i, comet in comets {
    contents = if comet is some(name) { json.encode(Diary(name)) } else { "\{" }
    tab.add_file(names[i], "application/json", contents.bytes)
  }

  tab.drop_files(css(".drop-zone"), names[..comets.size])
}

fn listed_diaries(tab: BrowserTab) -> List<Text> {
  tab.click("Diaries")
  tab.texts(css("[role=menuitemradio]"))
}

test "two backups that are dropped together are both opened" {
  tab = open_tab("/")
  drop_backups(tab, ["Ikeya", "Seki"])
  expect listed_diaries(tab) == ["Ikeya", "Seki", "The example"]
}

test "no dropped file is passed over: all are opened, or none is and the page says why" {
  set_time_limit(120s)
  (size, damaged_at) = (each(1..=3), each(0..=3))
  if damaged_at > size { return }
  comets = List.filled_by(size, i => Text("Comet {i}"))
  tab = open_tab("/")
  drop_backups(tab, List.filled_by(size, i => if i == damaged_at { none } else { some(comets[i]) }))
  if damaged_at == size {
    expect listed_diaries(tab) == comets + ["The example"]
  } else {
    expect tab.has_text(css("dialog [role=alert]"), "damaged")
    tab.click("Cancel")
    expect listed_diaries(tab) == ["The example"]
  }
}

test "a backup that's opened beside its original gets a number, and no other change" {
  var ikeya = quiet_comet().diary
  ikeya.comet = "Ikeya"
  tab = open_with(ikeya)
  for name in ["Ikeya", "Ikeya (2)", "Ikeya (3)"] {
    if name != "Ikeya" { restore(tab, tab.downloads()[0].body) }
    tab.click("Diaries")
    tab.click("Download a backup")
    ikeya.comet = name
    expect tab.downloads().last()?.text() == json.encode(ikeya)
  }

  expect listed_diaries(tab) == ["Ikeya", "Ikeya (2)", "Ikeya (3)", "The example"]

  phone = open_tab("/", browser: "phone")
  restore(phone, tab.downloads()[0].body)
  expect listed_diaries(phone) == ["Ikeya", "The example"]
}

test "no backup takes a name that's in the menu, and one whose name is free keeps it" {
  set_time_limit(120s)
  names: [Text] = ["Test", "Test (2)", "test", "The example"]
  comets = [each(names), each(names), "Test"]
  tab = open_with(Diary("Test"))
  drop_backups(tab, comets.map(it => some(it)))

  listed = listed_diaries(tab)
  expect listed.size == 5 and Set.of(listed).size == 5
  expect (listed[0], listed[4]) == ("Test", "The example")
  for i, comet in comets {
    is_taken = listed[..=i].has(comet) or comet == "The example"
    expect if is_taken { listed[i + 1].starts_with("{comet} (") } else { listed[i + 1] == comet }
  }
}

test "the spreadsheet keeps limits out of the column of magnitudes" {
  var desk = quiet_comet()
  desk.judge_above("2020-02-11", -0.4, sky: :hazy)
  desk.log(day_of("2020-02-12"), :missed(desk.a))
  rows = spreadsheet(open_with(desk.diary))
  expect rows[0][1..3] == ["Magnitude", "Fainter than"]
  expect rows[13..].map(row => row.join("|")) == [
    "2020-02-11|8.31||Star 15 (0) comet (10) C|Binoculars|Hazy|-0.39|Set aside: haze||",
    "2020-02-12||7.00|Not seen, though A was|Binoculars|Clear||Limit||",
  ]
}

test "the spreadsheet gives heights by each stretch's curve, and none where there's no curve" {
  desk = every_fifth_night(six_quiet_nights + [8.9, 8.8, 8.7, 6.0])
  tab = open_with(desk.with_break("2025-01-31").with_break("2025-02-15").diary)
  heights = spreadsheet(tab)[1..].map(row => row[6])
  expect heights[..9].all(it => it.to_float()?.is_near(0.0, 0.03) == true) and heights[9..] == [""]
}

test "the spreadsheet's last column has an entry's UT, and is blank if it has none" {
  rows = spreadsheet(open_with(with_one_time().diary))
  expect rows.map(row => row[row.size - 1]) == ["UT", "", "", "", "", "", "", "2025 01 31.62"]
  expect rows[7][..2] == ["2025-01-31", "9.90"]
}

test "a time and its night are the same after a reload, and in a backup on another clock" {
  home = open_with(with_one_time().diary, zone: "Asia/Tokyo")
  rows = spreadsheet(home)
  home.reload()
  expect spreadsheet(home) == rows
  home.click("Diaries")
  home.click("Download a backup")

  away = open_blank_tab(browser: "phone")
  away.set_time_zone(each("Asia/Singapore", "America/Los_Angeles"))
  away.visit("/")
  restore(away, home.downloads()[home.downloads().size - 1].body)
  expect away.texts(css("main")) == home.texts(css("main"))
  expect spreadsheet(away) == rows
}

test "a backup and a log are named for the comet and the day, with no slash" {
  // A test's clock starts on 1 March 2027.
  tab = open_with(Diary("C/2025 A1"))
  for button in ["Diaries", "Download a backup", "Diaries", "Download the log as CSV"] {
    tab.click(button)
  }

  expect tab.downloads().map(it => it.name)
    == ["C-2025 A1 2027-03-01.json", "C-2025 A1 2027-03-01.csv"]
}
