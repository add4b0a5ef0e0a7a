import random
import test_tabs { BrowserTab, becomes_true, css, open_tab }
import ./ear { Ear }
import ./helpers { open_dialog }
import ./speaker { Speaker }

with test_tabs, Speaker = Ear {}

fn listed(tab: BrowserTab) -> List<Text> {
  tab.texts(css(".rows td")).chunks(2).map(pair => pair.join(" | "))
}

test "the list shows a misread row, and follows the text as it's mended" {
  tab = open_dialog("1,100\n2,200\n3,")
  expect listed(tab) == ["step 1 | 1,100", "step 2 | 2,200", "step 3 | 3"]
  tab.type("Values", "Day,Count\n1,100\n2,200\n3,")
  days: List<Text> = ["day 1 | 100", "day 2 | 200", "day 3 | Silent: missing"]
  expect listed(tab) == days
  tab.type("Values", "Day,Count\n1,100\n2,200\n3,\n4,lots")
  expect listed(tab) == days + ["day 4 | Silent: “lots” couldn’t be read"]
  tab.type("Values", each("", "Day,Count\n1,0\n2,lots"))
  expect listed(tab) == [] and tab.is_disabled("Use this series")
}

test "the list is in the order of play, and follows the column and the decimal mark" {
  tab = open_dialog("Days ago;Hares;Lynx\n0;-8;1,5\n1;0;N/A\n21;9;2")
  expect listed(tab) == ["21 days ago | 9", "1 day ago | Silent: 0", "0 days ago | Silent: −8"]
  tab.type("Column to play", "Lynx")
  earlier: List<Text> = ["21 days ago | 2", "1 day ago | Silent: missing"]
  expect listed(tab) == earlier + ["0 days ago | Silent: “1,5” couldn’t be read"]
  tab.click("Decimal commas, as in 1,5")
  expect listed(tab) == earlier + ["0 days ago | 1.5"]
}

const cells: List<Text> = ["3", "1,200", "0.25", "7e20", "0", "-4", "", "n/a", "lots"]

test "the rows that are listed are the rows that are played" {
  set_time_limit(120s)
  (kind, is_newest_first) = (each(0..5), each(false, true))
  var dice = random.new(u64(kind) * 2 + if is_newest_first { 1 } else { 0 })
  var lines = List.filled_by(5, row => {
    label =
      ["{1800 + row}", "{40 - 10 * row}", "{9 - row}", "201{row}/1{row + 1}", "Site {row}"][kind]
    "{label}\t{cells[if row == 2 { 0 } else { dice.below(cells.size) }]}"
  })

  if is_newest_first { lines.reverse() }
  heading = ["Year", "Million years ago", "BC", "School year", "Place"][kind]
  tab = open_dialog("{heading}\tSize\n{lines.join("\n")}")
  rows = listed(tab)
  expect rows.size == 5
  tab.click("Use this series")
  for at, row in rows {
    // Moving to the end first makes each of these a change.
    tab.type("Moment", "1000")
    tab.type("Moment", "{at * 250}")
    [when, value] = tab.texts(css(".readout :is(.when, .value)")) else panic("there's one voice")
    is_missing = value == "—"
    if not ear.is_silent() {
      expect row == "{when} | {value}"
    } else {
      expect row.starts_with("{when} | Silent: ") and (is_missing or row.ends_with(" {value}"))
    }
  }
}

test "a long list scrolls to its last row, and leaves the rest within a phone's reach" {
  set_time_limit(120s)
  tab = open_tab("/")
  tab.resize(360, 640)
  tab.click("Paste a series")
  rows = List.filled_by(199, row => "{row + 1},{row + 1}").join("\n")
  tab.type("Values", "Day,Count\n{rows}\n200,{"x".repeat(40)}")
  button = tab.bounding_box("Use this series")
  expect 0.0 < button.y and button.y + button.height < 640.0

  tab.scroll_by(css("dialog"), 0.0, 1_000.0)
  tab.scroll_by(css(".rows"), 0.0, 100_000.0)
  last = "day 200 | Silent: “{"x".repeat(40)}” couldn’t be read"
  expect becomes_true(2s, () => listed(tab).last() == last)
  list = tab.bounding_box(css(".rows"))
  expect tab.bounding_box(css(".preview")).y > 0.0 and list.y + list.height < button.y
  expect not tab.overflows_horizontally(css("dialog"))
    and not tab.overflows_horizontally(css(".rows"))
}
