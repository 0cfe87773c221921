import test_tabs { css, open_blank_tab, open_tab, role }
import ./pages { figures, listed_outbursts, log_night, verdicts }

with test_tabs

test "a first visit shows the example, with its outburst marked" {
  tab = open_tab("/")
  expect tab.texts(css("h1")) == ["Comet Hoshino"]
  expect tab.texts(css(".episode")) == ["?", "Outburst"]
  expect (tab.count(css(".mark.estimate")), tab.count(css(".mark.limit"))) == (74, 3)
}

test "every part of the page fits a phone" {
  tab = open_blank_tab()
  tab.resize(360, 740)
  tab.visit("/")
  for section in ["Stars", "Instruments", "Distances", "Stretches", "Log"] {
    tab.click(role(:tab, section))
    expect not tab.overflows_horizontally(css("html"))
  }

  tab.click("Log a night")
  expect not tab.overflows_horizontally(css("dialog"))
}

test "nothing that someone does at random breaks the page" {
  set_time_limit(120s)
  open_tab("/").run_random_steps(60)
}

const readme: [u8] = embed "../../README.md"

// The lines of README.md's example, without their indents.
fn example_lines() -> List<Text> {
  rest = readme.utf8_lossy().cut_text("## An example to follow").1 else panic("there's no example")
  rest.cut_text("\n## ").0.lines().map(line => Text(line.trim()))
}

test "README.md's example runs as it's shown" {
  set_time_limit(120s)
  lines = example_lines()
  tab = open_tab("/")
  tab.click("Start your own diary")
  tab.type("The comet’s name", "Ikeya")
  tab.click("Start")

  tab.click("Add an instrument")
  tab.type("Name", "Reflector")
  tab.type("Its reach", "12")
  tab.click("Save")

  tab.click("Supply the distances")
  pasted = lines.filter(line => line.starts_with("date") or line.starts_with("202"))
  tab.type("Table of distances", pasted.join("\n"))
  expect tab.has_text(css("dialog .warning"), "days apart")
  tab.click("Save")

  for i, row in lines.filter(line => line.starts_with("| 202")) {
    [_, date, brighter, first, fainter, second, tenths, _] =
      row.split('|').list().map(cell => Text(cell.trim())) else panic("a night has six cells")
    log_night(
      tab,
      date,
      brighter,
      fainter,
      tenths.to_int() else panic("tenths are whole"),
      magnitudes: [first, second],
    )
    expect tab.count(css(".curve")) == if i < 2 { 0 } else { 1 }
    if i == 3 {
      expect verdicts(tab) == [("Jan 16, 2025", "Needs another night")]
    }
  }

  shown = figures(tab)
  expect lines.has("| {shown.latest} | {shown.h} | {shown.n} | {shown.until} |")
  [outburst] = listed_outbursts(tab) else panic("there's one outburst")
  expect lines.has("> **{outburst.dates}.** {outburst.verdict}. {outburst.detail}")
}
