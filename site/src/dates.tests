// Tables whose dates have other columns around them.
import test_tabs { css, open_tab }
import time
import ./helpers { Steps, cues_for, elapsed, open_dialog, rings_at, set_end, table_of, track_of }
import ./source { Source }

const with_weekdays =
  "Date,Day,Cases\n2020-03-09,Mon,80\n2020-03-04,Wed,40\n2020-03-03,Tue,20\n2020-03-02,Mon,10"

test "dates in the first column are the times, though a day or a month follows" with test_tabs {
  expect rings_at(cues_for(with_weekdays), [4.29, 8.57, 30.0])
  sales = "Date,Month,Sales\n2020-01-15,1,100\n2021-02-15,2,200\n2024-03-15,3,400"
  expect track_of(sales).series.name == "Sales" and rings_at(cues_for(sales), [7.83, 30.0])

  tab = open_dialog(with_weekdays)
  expect tab.texts(css("dialog option")) == ["Day", "Cases"] and tab.value("Column to play") == "2"
  tab.click("Use this series")
  set_end(tab, "From", "2020-03-03")
  expect tab.texts(css(".kept")) == ["Playing 3 of 4 rows, 2020-03-03 to 2020-03-09."]
}

test "dates that repeat give way to their hours" {
  cells = "Date,Hour,Cells\n2020-03-01,0,10\n2020-03-01,3,20\n2020-03-01,12,40"
  expect rings_at(cues_for(cells), [7.5, 30.0])
}

test "dates are the times after a place's name or a row's number" with test_tabs {
  text = each(
    "Country,Date,Cases\nPeru,2020-03-09,80\nPeru,2020-03-02,20\nPeru,2020-03-01,10",
    ",Date,Cases\n0,2020-03-09,80\n1,2020-03-02,20\n2,2020-03-01,10",
  )
  tab = open_dialog(text)
  expect tab.texts(css(".preview p")) == [
    "3 rows, from 10 (2020-03-01) to 80 (2020-03-09).",
    "The times are read from column 2, and not the first.",
    "The newest row came first, so the order was reversed.",
  ]

  expect track_of(text).series.name == "Cases" and rings_at(cues_for(text), [3.75, 16.875, 30.0])
}

// Each is a heading, and then its cell, in which # stands for the row's number.
type Column = (Text, Text)

const places: List<Column> = [
  ("Country", "Peru"), ("", "#"), ("No.", "1#"), ("Code", "604"), ("Day", "Mon"), ("Year", "2020"),
]

const parts_of_time: List<Column> = [
  ("Day", "Mon"), ("month", "#"), ("Year", "2020"), ("Year", "20#"), ("Time", "09:00"),
  ("Time (hours)", "#"),
]

fn dates_for(steps: Steps, are_months: Bool) -> List<Text> {
  day = time.Date { year: 2019, month: 12, day: 31 }
  elapsed(steps).filter_map(later => if are_months {
    day.year_month().plus_months(later).map(it => "{it}")
  } else {
    day.plus_days(later).map(it => "{it}")
  })
}

fn cells_of(columns: [Column], row: Int) -> List<Text> {
  columns.map(((heading, cell)) => if row == 0 {
    heading
  } else {
    cell.replace("#", row.zero_pad(2))
  })
}

fn with_columns(text: Str, before: [Column], after: [Column]) -> Text {
  var lines = List<Text>()
  for row, line in text.lines() {
    (date, some(value)) = line.cut('\t') else panic("it has two columns")
    lines.push(
      (cells_of(before, row) + [Text(date)] + cells_of(after, row) + [Text(value)]).join("\t")
    )
  }

  lines.join("\n")
}

type Picks = List<u8> where it.size <= 3

test "dates in order give the same series, whatever places or parts of time are beside them" (
  steps: Steps,
  picks: (Picks, Picks),
  are_months: Bool,
  is_newest_first: Bool,
) {
  plain = table_of("Date", dates_for(steps, are_months), steps, is_newest_first: is_newest_first)
  before = picks.0.map(pick => places[pick % places.size])
  after = picks.1.map(pick => parts_of_time[pick % parts_of_time.size])
  text = with_columns(plain, before, after).replace("\t", each("\t", ",", ", ", ";"))
  expect track_of(text).series == track_of(plain).series
}

test "so do dates in a table with only spaces, if each column has a heading" (
  steps: Steps,
  picks: Picks,
  are_months: Bool,
  is_newest_first: Bool,
) {
  filled = steps.map(step => helpers.Step { ..step, value: step.value else 1 })
  plain = table_of("Date", dates_for(steps, are_months), filled, is_newest_first: is_newest_first)
  after =
    picks.map(pick => parts_of_time[pick % parts_of_time.size]).filter(it => not it.0.has(' '))
  lines = with_columns(plain, [], after).replace("\t", " ").lines().map(line => Text(line))
  expect track_of(lines.join("\n")).series == track_of(plain).series
  expect track_of(lines.map(line => "{line} 5").join("\n")).series == track_of(plain).series
}

// The heading of the column that's played, and its first row's time.
fn played(text: Str, column: Int?) -> Text {
  series = Source { text: text.replace(" / ", "\n"), column }.read().series
  "{series.name} from {series.when(0)}"
}

test played {
  "Year,Month,Sales / 2000,1,5 / 2001,2,6", none                 => "Sales from year 2000"
  "Year,Month,Sales / 2000,1,5 / 2001,2,6", 1                    => "Month from year 2000"
  "Year,Month,Day / 2000,1,5 / 2001,2,6", none                   => "Month from year 2000"
  "Year,Days,Sales / 2000,1,5 / 2001,2,6", none                  => "Days from year 2000"
  "Date,Day / 2020-03-01,5 / 2020-03-02,6", none                 => "Day from 2020-03-01"

  // A column of times, or of values, doesn't give way to later dates.
  "Day,Date,Cases / 1,2020-03-01,5 / 2,2020-03-09,6", none       => "Cases from day 1"
  "Town,Cases,Date,Deaths / A,5,2020-03,1 / B,9,2020-02,2", none => "Cases from A"
  "Town,Cases,Date / A,5,2020-03 / B,9,2020-02", none            => "Cases from A"

  // Nor do these count as dates in order.
  "Town,Date,Cases / A,2020-03,5 / B,2020-03,6", none            => "Cases from A"
  "Season,Year,Cases / 2008-09,2009,5 / 2009-10,2010,6", none    => "Cases from year 2009"
  "Date Hour Cells / 2020-03-01 0 5 / 2020-03-01 3 6", none      => "Cells from 2020-03-01 0"
  "Date Cells / 2020-03-01 09:00 5 / 2020-03-02 09:00 6", none   => "Cells from 2020-03-01 09:00"
}
