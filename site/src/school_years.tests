// Tables of school or financial years, from the text to what's heard and shown.
import test_tabs { css, open_tab }
import ./helpers {
  Steps, cues_for, elapsed, in_plain_years, open_dialog, paste, rings_at, sound_of, stretch_cells,
  table_of, track_of,
}
import ./source { Source }

test "pupils that double each school year grow by 100% per year" with test_tabs {
  tab = open_dialog("School year, Pupils\n2007-08, 100\n2008-09, 200\n2009-10, 400\n2010-11, 800")
  expect tab.texts(css(".preview p")) == [
    "4 rows, from 100 (2007-08) to 800 (2010-11).",
    "The labels are taken as school or financial years.",
  ]

  tab.click("Use this series")
  expect stretch_cells(tab)
    == ["2007-08 to 2010-11", "Grows", "+100% per year", "doubles every year", "100 → 800"]
  expect tab.is_visible("0 of 3 bells")
}

test "a gap between school years is played at its length" with test_tabs {
  pupils = "Year, Pupils\n2010/11, 100\n2011/12, 200\n2012/13, 400\n2015/16, 800"
  expect rings_at(cues_for(pupils), [6.0, 12.0, 30.0])
  for mark in ["-", "–", "-20"] {
    expect sound_of(pupils.replace("/", mark)) == sound_of(pupils)
  }

  tab = open_tab("/")
  paste(tab, pupils)
  expect stretch_cells(tab) == [
    "2010/11 to 2012/13", "Grows", "+100% per year", "doubles every year", "100 → 400",
    "2012/13 to 2015/16", "Grows slower", "+26.0% per year", "doubles every 3.0 years", "400 → 800",
  ]
}

test "months that look like school years are still months" with test_tabs {
  tab = open_tab("/")
  paste(tab, "Month, Users\n2008-09, 100\n2009-10, 200")
  expect tab.is_visible("doubles every 13.0 months")
  paste(tab, "Year, Users\n2008-09, 100\n2009-09, 200\n2010-09, 400")
  expect tab.is_visible("doubles every 12.0 months")
}

fn school_year(year: Int, form: Int) -> Text {
  next = if form % 2 == 0 { ((year + 1) % 100).zero_pad(2) } else { "{year + 1}" }
  "{year}{["-", "/", "–"][form % 3]}{next}"
}

type Year = Int where 1_000 <= it <= 6_000

test "school years sound like plain years, and are shown as typed, however the table is written" (
  steps: Steps,
  first: Year,
  forms: (u8, u8),
  picks: (u8, u8),
  is_newest_first: Bool,
) {
  years = elapsed(steps).map(later => first + later)
  labels = years.map(year => school_year(year, if year % 2 == 0 { forms.0 } else { forms.1 }))
  top = ["School year\tSize\n", "Season\t2020\n", "Week one\t\n", "\tSize\n", ""][picks.0 % 5]
  rows = table_of("", labels, steps, is_newest_first: is_newest_first).cut('\n').1 else ""
  text = "{top}{rows}".replace("\t", ["\t", ",", ";"][picks.1 % 3])
  expect sound_of(text) == sound_of(in_plain_years(steps))

  reading = Source { text }.read()
  expect List.filled_by(labels.size, row => reading.series.when(row)) == labels
  expect reading.series.timeline.unit() == "year"
  expect reading.notes.any(note => note.contains("school or financial years"))
}

test "a school year is placed at the first of its two, among calendar years" {
  (first, form) = (each(1_995..2_015), each(0..6))
  school = "{school_year(first, form)} 1\n{school_year(first + 1, form)} 2"
  calendar = track_of("{first - 1} 1\n{first + 3} 2").series
  expect rings_at(cues_for(school, second: calendar), [15.0])
}

test "a school year's row isn't taken for headings" {
  rows = each("2012-13\t1\n2011-12\t2\n2010-11\t3", "2012-13\tlots\n2013-14\t2\n2014-15\t3")
  expect track_of(rows).series.labels.size == 3
}

test "a heading with the word month keeps such labels as months" {
  heading = each("months", "Year-Month", "year_month", "Time (MONTHS)", "Sales per month")
  expect track_of("{heading}\tSize\n2008-09\t1\n2009-10\t2").series.timeline.units_between(0, 1)
    == 13.0
}

test "one label of another form keeps the rest from being school years" {
  odd = each(
    "2014-16",
    "2014-14",
    "2014-2115",
    "2014-5",
    "2014",
    "14-15",
    "2014-15*",
    "2014-+5",
    "",
  )
  var labels: List<Text> = ["2013-14", "2017-18"]
  (top, at) = each(("", 0), ("Year\tSize\n", 0), ("Year\tSize\n", 1), ("Year\tSize\n", 2))
  labels.insert(at, odd)
  reading = Source { text: top + labels.map(label => "{label}\t1").join("\n") }.read()

  // A first row with a blank corner is headings, which leaves just school years.
  if top == "" and odd == "" {
    expect reading.series.labels == labels[1..] and reading.series.timeline.unit() == "year"
    expect reading.notes[0].contains("taken as headings")
    return
  }

  if odd == "" { labels[at] = "row {at + 1}" }
  expect reading.series.labels == labels and reading.series.timeline.unit() == "step"
  expect reading.notes
    == ["The labels aren’t times in order, so the rows are taken as evenly spaced."]
}
