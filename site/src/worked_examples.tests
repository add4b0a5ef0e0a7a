// Whole uses of the page, each from the pasted text to what's heard and shown.
import test_tabs { BrowserTab, css }
import ./ear { Ear, listen_through }
import ./helpers { open_comparison, open_dialog, paste, rings_at, set_end, stretch_cells }
import ./series { Addition }
import ./speaker { Speaker }

with test_tabs, Speaker = Ear {}

fn lines(table: Str) -> Text { table.replace(" / ", "\n") }

fn listed(tab: BrowserTab) -> Text { tab.texts(css(".rows td")).join(" | ") }

fn warnings(tab: BrowserTab) -> List<Text> { tab.texts(css(".preview .warning")) }

fn playhead_at(tab: BrowserTab, thousandths: Int) -> List<Text> {
  tab.type("Moment", "{thousandths}")
  tab.texts(css(".now"))
}

test "README.md's example runs as it's shown" {
  set_time_limit(120s)
  tab = open_dialog(lines("Year, People / 1800, 100 / 1850, 200 / 1900, 1600"))
  expect tab.texts(css(".preview p")) == ["3 rows, from 100 (year 1800) to 1,600 (year 1900)."]
  tab.click("Use this series")
  expect rings_at(listen_through(tab)[0], [15.0, 20.0, 25.0, 30.0])
  expect stretch_cells(tab) == [
    "1800 to 1850", "Grows", "+1.4% per year", "doubles every 50.0 years", "100 → 200",
    "1850 to 1900", "Grows faster", "+4.2% per year", "doubles every 16.7 years", "200 → 1,600",
  ]
}

test "a quoted CSV file has its dates in the second column, and its newest row first" {
  set_time_limit(120s)
  rows: List<Text> = [
    `"","Date","Cases","Note"`,
    `"1","2020-03-09",80,"wet, cold"`,
    `"2","2020-03-02",20,"5"" of rain"`,
    `"3","2020-03-01",10,""`,
  ]

  tab = open_dialog(rows.join("\n"))
  expect listed(tab) == "2020-03-01 | 10 | 2020-03-02 | 20 | 2020-03-09 | 80"
  expect warnings(tab) == [
    "The times are read from column 2, and not the first.",
    "The newest row came first, so the order was reversed.",
  ]

  tab.click("Use this series")
  expect rings_at(listen_through(tab)[0], [3.75, 16.875, 30.0])
}

test "a footnote on the first value of two columns doesn't make it a heading" {
  set_time_limit(120s)
  tab = open_dialog(lines("1,100* / 2,200 / 3,400 / 4,1600"))
  expect listed(tab)
    == "step 1 | Silent: “100*” couldn’t be read | step 2 | 200 | step 3 | 400 | step 4 | 1,600"
  expect warnings(tab) == ["1 value couldn’t be read, such as “100*”, and will count as missing."]
  tab.click("Use this series")
  expect rings_at(listen_through(tab)[0], [20.0, 25.0, 30.0])
}

test "a table has decimal commas, ditto marks and a footnote" {
  set_time_limit(120s)
  rows = `1800;1.200,5;"Census" / 1850;2.401;" / 1900;4.802[1];" / 1950;9.604;"`
  tab = open_dialog(lines("Year;People;Source / {rows}"))
  tab.click("Decimal commas, as in 1,5")
  expect tab.texts(css(".rows td:nth-child(2)"))
    == ["1,200", "2,401", "Silent: “4.802[1]” couldn’t be read", "9,604"]
  tab.click("Use this series")
  expect tab.texts(css(".hear")) == ["1800 to 1850"]
  cues = listen_through(tab)[0]
  expect rings_at(cues, [10.0, 25.0, 25.0]) and cues[199].height is none
}

test "a chosen column of a table with only spaces is cut and then averaged" {
  set_time_limit(120s)
  tab = open_dialog(
    lines("Date Cases Deaths / 2020-03-09 80 14 / 2020-03-02 20 2 / 2020-03-01 10 1")
  )
  tab.type("Column to play", "Deaths")
  tab.click("Use this series")
  set_end(tab, "From", "2020-03-02")
  tab.type("Average over", "2 rows")
  expect stretch_cells(tab)[3..] == ["doubles every 3.5 days", "2 → 8"]
  expect rings_at(listen_through(tab)[0], [15.0, 30.0])
}

test "years that repeat are only labels, and their months are passed over" {
  set_time_limit(120s)
  tab = open_dialog(lines("Year,Month,Sales / 2020,11,100 / 2020,12,200 / 2021,1,400"))
  expect listed(tab) == "2020 | 100 | 2020 | 200 | 2021 | 400"
  expect warnings(tab)
    == ["The labels aren’t times in order, so the rows are taken as evenly spaced."]
  tab.click("Use this series")
  expect rings_at(listen_through(tab)[0], [15.0, 30.0])
  set_end(tab, "From", "2020")
  set_end(tab, "To", "2020")
  expect tab.texts(css(".refusal")) == ["That period has fewer than two rows. Nothing has changed."]
}

test "between two names, the playhead rounds to the next, but a bell keeps the one before" {
  set_time_limit(120s)
  town = lines("Town\tPeople / Bellwether\t100 / \t200 / \t300 / \t500")
  tab = open_comparison(town, Addition.same_end.title)
  expect rings_at(listen_through(tab)[1], [7.5, 22.5])
  expect tab.texts(css(".voice-1 .reached .when"))[1..] == ["Bellwether +0.75", "row 3 +0.25"]
  expect playhead_at(tab, 500) == ["row 2 +0.50"]

  paste(tab, lines("Month, Sales / May, 1000 / June, 2001"))
  expect playhead_at(tab, 999) == ["June"] and playhead_at(tab, 1000) == ["June"]
  expect tab.texts(css(".voice-1 .reached .when"))[1..] == ["May +1.00"]
}

test "a unit that the page doesn't know is typed and shown in the heading's words" {
  set_time_limit(120s)
  tab = open_dialog(lines("Centuries ago, People / 3, 100 / 2, 200 / 1, 400 / 0, 1600"))
  tab.click("Use this series")
  set_end(tab, "From", "2 centuries ago")
  expect tab.has_text(css(".kept"), "3 of 4 rows") and stretch_cells(tab)[2] == "+100% per step"
  expect rings_at(listen_through(tab)[0], [15.0, 22.5, 30.0])
  expect playhead_at(tab, 250) == ["1.5 centuries ago"]
}
