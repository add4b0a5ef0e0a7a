import test_tabs { BrowserTab, css, open_tab, wait }
import ./ear { Ear, bells_heard }
import ./helpers { cues_for, open_dialog, paste, rings_at, stretch_cells }
import ./speaker { Speaker }

with test_tabs, Speaker = Ear {}

fn own_names(tab: BrowserTab) -> List<Text> {
  tab.texts(css("label:first-child optgroup[label=Yours] option"))
}

test "a pasted series is summed up, played and kept" {
  set_time_limit(120s)
  tab = open_tab("/")
  tab.set_frame_rate(10)
  tab.click("Paste a series")
  tab.type("Values", "Year,Voles\n1990,5\n1992,20\n1993,0\n1994,oops\n1995,10\n1998,80")
  expect tab.texts(css(".preview p")) == [
    "6 rows, from 5 (year 1990) to 80 (year 1998). 2 of them will be silent.",
    "1 value couldn’t be read, such as “oops”, and will count as missing.",
  ]

  tab.click("Use this series")
  expect tab.texts(css(".hear")) == ["1990 to 1992", "1995 to 1998"]
  expect tab.attribute(css(".line.pace-grows"), "d") == "M 0,1000 250,500M 625,750 1000,0"
  tab.click("Play")
  wait(31s)
  expect bells_heard() == 4
  expect tab.texts(css(".reached text"))
    == ["×1 year 1990", "×2 year 1992", "×4 year 1992", "×8 year 1998", "×16 year 1998"]
  expect tab.attribute(css(".head"), "transform") == "translate(402 44)"

  tab.reload()
  tab.type("Compare with", "Voles")
  tab.type("Moment", "0")
  expect tab.is_visible("It hasn’t begun yet.")
  tab.type("Moment", "1000")
  expect tab.is_visible("It has ended.") and tab.is_visible("4 of 4 bells")
}

test "a typed row that ends at its comma has no value" {
  tab = open_dialog("Day, Cells\nDay 1, 10\nDay 2, 20\nDay 3,\nDay 4, 80\nDay 5, 160")
  expect tab.is_visible("5 rows, from 10 (Day 1) to 160 (Day 5). 1 of them will be silent.")
  tab.click("Use this series")
  expect tab.is_visible("0 of 4 bells")
  expect stretch_cells(tab) == [
    "Day 1 to Day 2", "Grows", "+100% per step", "doubles every step", "10 → 20",
    "Day 4 to Day 5", "Grows", "+100% per step", "doubles every step", "80 → 160",
  ]
}

test "a typed value with a word in it is reported, and counts as missing" {
  tab = open_dialog(
    "Year, Town population\n1800, 300,000\n1850, 600,000\n1900, 1.2 million\n1950, 2,400,000"
  )
  expect tab.texts(css(".preview .warning"))
    == ["1 value couldn’t be read, such as “1.2 million”, and will count as missing."]
  tab.click("Use this series")
  expect own_names(tab) == ["Town population"] and tab.is_visible("0 of 3 bells")
  expect tab.texts(css(".hear")) == ["1800 to 1850"]
}

test "text that can't be played is refused, and canceling changes nothing" {
  tab = open_tab("/")
  tab.click("Paste a series")
  expect tab.is_disabled("Use this series")
  tab.type("Values", "0\n-4")
  expect tab.is_disabled("Use this series") and tab.has_text(css(".preview"), "nothing to hear")
  tab.type("Values", "1\n4")
  tab.click("Cancel")
  expect tab.value("Listen to") == "town" and own_names(tab) == []
}

test "editing copies an example, but replaces a series of one's own" {
  tab = open_tab("/")
  tab.click("Edit this one")
  tab.click("Use this series")
  expect own_names(tab) == ["The town of Bellwether (my copy)"]
  tab.click("Edit this one")
  tab.type("Values", "7\n0")
  tab.type("Name", "Ghost town")
  tab.click("Use this series")
  expect own_names(tab) == ["Ghost town"] and tab.texts(css(".value")) == ["7"]
  expect tab.is_visible("A stretch needs two values in a row that are above zero.")
  tab.type("Compare with", "Steady addition, to the same end")
  expect tab.is_visible("Steady addition needs two values above zero.")
}

test "a series that's deleted while another tab plays it gives way to the town" {
  tab = open_tab("/")
  paste(tab, "Mice\n1\n1000")
  other = open_tab("/")
  other.type("Listen to", "Mice")
  other.type("Compare with", "Mice")
  other.click("Mute the left voice")
  other.click("Play")
  tab.click("Edit this one")
  tab.click("Delete")
  tab.click("Yes, delete it")
  wait(200ms)
  expect own_names(tab) == [] and not ear.is_silent()
  expect other.value("Listen to") == "town" and other.value("Compare with") == ""
}

test "a kept series that's now refused opens to be mended" {
  tab = open_tab("/")
  paste(tab, "Year, Town\n1900, 1 000\n1950, 2 000")
  [slot] = tab.stored_keys(:local) else panic("only the series are kept")
  kept = tab.stored(:local, slot) else panic("it was kept")
  tab.store(:local, slot, kept.replace(" 000", " million"))
  tab.reload()
  tab.type(each("Listen to", "Compare with"), "Town")
  expect tab.has_text(css(".preview"), "nothing to hear") and tab.is_visible("Delete")
  tab.click("Cancel")
  expect tab.value("Listen to") == "town" and tab.value("Compare with") == ""

  tab.type("Listen to", "Town")
  tab.type("Values", "1900, 1e6\n1950, 2e6")
  tab.click("Use this series")
  expect own_names(tab) == ["Town"] and tab.texts(css(".value")) == ["1,000,000"]
}

test "a file is read, with a choice of column and decimal commas" {
  tab = open_tab("/")
  tab.click("Paste a series")
  tab.add_file("sheet.xlsx", "application/zip", [0xff, 0xfe, 0xfd])
  tab.drop_files("Values", ["sheet.xlsx"])
  expect tab.has_text(css(".preview"), "isn’t text")
  tab.add_file("moor.csv", "text/csv", "Day;Hares;Lynx\n1;8;1,5\n2;9;2,25".bytes)
  tab.drop_files("Values", ["moor.csv"])
  tab.type("Column to play", "Lynx")
  tab.click("Decimal commas, as in 1,5")
  expect tab.texts(css(".preview p")) == ["2 rows, from 1.5 (day 1) to 2.25 (day 2)."]
}

test "a series plays even if there's no room to keep it" {
  tab = open_tab("/")
  tab.set_storage_full(true)
  paste(tab, "3\n9")
  expect tab.texts(css(".value")) == ["3"]
}

// Tests check each invariant as they go, which is slow, so test/real_browser.mjs has the longest
// series.
test "a long series rings every bell, though its breaks are shorter than a frame" {
  set_time_limit(120s)
  tab = open_tab("/")
  tab.set_frame_rate(10)
  paste(tab, List.filled_by(300, row => "{if row % 10 == 5 { 0 } else { row + 1 }}").join("\n"))
  tab.type("Length", "10 s")
  tab.click("Play")
  wait(11s)
  expect bells_heard() == 8 and tab.texts(css(".value")) == ["300"]
  expect ear.cues_heard().count(cue => cue.is_broken) == 30
}

test "a first row with an empty corner is headings, and the dialog says so" {
  text = "\t2019\t2020\nJan\t10\t15\nFeb\t20\t30\nMar\t40\t60"
  tab = open_dialog(text)
  expect tab.is_visible("3 rows, from 10 (Jan) to 40 (Mar).")
  expect tab.is_visible("The first row is taken as headings, so “2019” is a name and not a value.")
  expect tab.texts(css("dialog option")) == ["2019", "2020"]
  expect rings_at(cues_for(text), [15.0, 30.0])
}

test "the dialog says when it took a number as a heading, even if too few rows are left" {
  tab = open_tab("/")
  tab.click("Paste a series")
  for (text, first_line, heading) in [
    (
      "Second, 1\nMinute, 60\nHour, 3600\nDay, 86400",
      "3 rows, from 60 (Minute) to 86,400 (Day).",
      "1",
    ),
    (
      "Day 1,100\nDay 2,200\nDay 3,400\nDay 4,800",
      "3 rows, from 2,200 (Day) to 4,800 (Day).",
      "1,100",
    ),
    ("Second, 1\nMinute, 60", "A series needs at least two rows.", "1"),
  ] {
    tab.type("Values", text)
    expect tab.texts(css(".preview p")).first_items(2) == [
      Text(first_line),
      "The first row is taken as headings, so “{heading}” is a name and not a value.",
    ]
  }

  tab.type("Values", "Year, People\n1800, 100\n1900, 200")
  expect tab.texts(css(".preview p")) == ["2 rows, from 100 (year 1800) to 200 (year 1900)."]
}
