import ./helpers { values_shown }
import ./score { Score }

fn rows(series: Series) -> List<Text> {
  values = values_shown(series)
  List.filled_by(values.size, row => "{series.labels[row]}: {values[row]}")
}

fn pasted(text: Str) -> Reading { Source { text }.read() }

test "a table with headings, and every kind of break" {
  reading = pasted("Year,Voles\n1990,1.5\n1991,0\n1992,-2\n1993,\n1994,N/A\n1995\n1999,3e3")
  expect reading.series.name == "Voles" and reading.notes == []
  expect rows(reading.series)
    == ["1990: 1.5", "1991: 0", "1992: −2", "1993: ?", "1994: ?", "1995: ?", "1999: 3,000"]
}

test "a typo is reported, and isn't taken for a heading" {
  reading = pasted("1800 1o\n1810 20\n1820 30")
  expect rows(reading.series) == ["1800: ?", "1810: 20", "1820: 30"]
  expect reading.notes == ["1 value couldn’t be read, such as “1o”, and will count as missing."]
}

test "in a typed table, a space may group a number's digits" {
  reading = pasted("Year, People\n1800, 400\n1850, 1 700\n1900, 12 500")
  expect rows(reading.series) == ["1800: 400", "1850: 1,700", "1900: 12,500"]
  expect reading.notes == [] and Score(reading.series.values).bells.size == 4
}

test "in a typed table, the end of a label is never taken for a value" {
  series = pasted("Jan 2020, 10\nFeb 2020, 20\nMar 2020,\nApr 2020, 80").series
  expect rows(series) == ["Jan 2020: 10", "Feb 2020: 20", "Mar 2020: ?", "Apr 2020: 80"]
  expect Score(series.values).bells.size == 3
}

test "what had to be assumed is said" {
  reversed = pasted("2002 4\n2001 2\n2000 1")
  expect rows(reversed.series) == ["2000: 1", "2001: 2", "2002: 4"]
  expect reversed.notes[0].contains("reversed")
  expect pasted("Jan 1\nFeb 2").notes[0].contains("evenly spaced")
  expect pasted("1,100\n2,200").notes[0].contains("thousands")
}

test "the values follow the column of times, unless another is chosen" {
  text = "Place,Year,Hares,Lynx\nMoor,2000,8,1\nMoor,2001,9,2"
  expect rows(pasted(text).series) == ["2000: 8", "2001: 9"]
  expect rows(Source { text, column: 3 }.read().series) == ["2000: 1", "2001: 2"]
  expect Source { text, column: 9 }.read().series.name == "Hares"
}

test "times are found after a name, a code or a row's number, and that's said" {
  text = each(
    "Place,Census year,Hares\nMoor,2000,8\nMoor,2001,9",
    "Code,Years since 1 AD,Hares\n840,2000,8\n840,2001,9",
    ",Year,Hares\n57,2000,8\n58,2001,9",
    "Date,Year,Hares\n1 June,2000,8\n1 June,2001,9",
    "No.,Time (years),Hares\n1,2000,8\n2,2001,9",
  )
  expect rows(pasted(text).series) == ["2000: 8", "2001: 9"]
  expect pasted(text).notes == ["The times are read from column 2, and not the first."]
}

expect rows(pasted("Date,Year,Hares\n2000-06-01,2000,8\n2001-06-01,2001,9").series)
  == ["2000-06-01: 8", "2001-06-01: 9"]

expect pasted("Week ending,Year,Hares\n1,2000,8\n2,2000,9").series.labels == ["1", "2"]

expect pasted("Decade,Births per year,Deaths\n1800s,5,1\n1810s,6,2").series.name
  == "Births per year"

expect rows(pasted("5\t\n10\t").series) == ["1: 5", "2: 10"]
expect pasted("") fails Refused { reason: :too_short, .. }
expect pasted("Size\n5") fails Refused { reason: :too_short, .. }
expect pasted("0\n-1\n?") fails Refused { reason: :nothing_positive, .. }
expect pasted("1\n".repeat(5_001)) fails Refused { reason: :too_long, .. }
expect pasted("1\n".repeat(5_000)).series.values.size == 5_000

test "steady addition starts where the series does" {
  series = pasted("0\n10\n12\n30\n70\n0").series
  expect series.by_addition(:same_end).map(rows)
    == ["1: ?", "2: 10", "3: 30", "4: 50", "5: 70", "6: 90"]
  expect series.by_addition(:first_pace).map(rows)
    == ["1: ?", "2: 10", "3: 12", "4: 14", "5: 16", "6: 18"]
  expect pasted("0\n10").series.by_addition(:same_end) is none
}

test "a series that's pasted in other units has the same score" (
  values: List<i16?>,
  factor: u32,
  exponent: i8,
) {
  var plain = "Day\tSize\n-1\t0\n0\t7"
  var scaled = "Day\tSize\n-1\t0\n0\t{7 * (Int(factor) + 1)}e{exponent}"
  for row, value in values {
    plain.add("\n{row + 1}\t")
    scaled.add("\n{row + 1}\t")
    number = value else continue
    plain.add("{number}")
    scaled.add("{(number * (Int(factor) + 1)).with_commas()}.{"0".repeat(row % 3)}e{exponent}")
  }

  expect Score(pasted(scaled).series.values) == Score(pasted(plain).series.values)
}

// In floating point, the third value would be 1.2, and ring a row early.
expect Score(pasted("0.3\n0.6\n1.1999999999999999999\n1.2").series.values).bells.map(it => it.row)
  == [1, 3]

const scraps: List<Text> = [
  "1", "20", "0", ".5", "-", ",", ", ", ";", "\t", " ", "\"", "é", "\n", "\n7",
]

test "any jumble is read or refused" (picks: List<u8>, column: Int?, has_decimal_comma: Bool) {
  text = picks.map(pick => scraps[pick % scraps.size]).join("")
  reading = Source { text, column, has_decimal_comma }.read() catch _ { return }
  expect Score(reading.series.values).heights.has(0)
}

test "commas that may have cut a number in two are pointed out" {
  expect pasted("Year,Size\n1800,900\n1810,1,200").notes[0].contains("more cells")
}

test "a value whose heading mentions a unit isn't taken for the time" {
  text = "Date,Cases per day,Total\n2020-03-01,1,1\n2020-03-02,4,5\n2020-03-03,16,21"
  series = pasted(text).series
  expect series.name == "Cases per day"
  expect rows(series) == ["2020-03-01: 1", "2020-03-02: 4", "2020-03-03: 16"]
}

// Each is a heading, and the three labels under it.
const label_samples: List<List<Text>> = [
  ["Date", "2020-03-01", "2020-03-02", "2020-03-09"],
  ["When", "2020-03", "2020-04", "2020-09"],
  ["Census", "1800", "1850", "1900"],
  ["", "1800", "1850", "1900"],
  ["t", "1", "2", "3"],
  ["Time", "09:00", "09:30", "10:00"],
  ["Date", "3/1/2020", "3/2/2020", "3/9/2020"],
  ["Month", "Jan", "Feb", "Mar"],
  ["Time (hours)", "0", "0.5", "2"],
]

const value_headings: List<Text> = [
  "People", "Cases per day", "Fold change", "Area (square km)", "Steps", "Hours worked",
  "Sales last year", "Cases (7 day average)",
]

test "times in the first column are the labels, whatever the values are called" (
  pick: u8,
  names: (u8, u8, u8),
  is_newest_first: Bool,
) {
  labels = label_samples[pick % label_samples.size]
  headings = [names.0, names.1, names.2].map(name => value_headings[name % value_headings.size])
  var lines = List.filled_by(3, row => "{labels[row + 1]}\t1{row}\t2{row}\t3{row}")
  if is_newest_first { lines.reverse() }
  text = "{labels[0]}\t{headings.join("\t")}\n{lines.join("\n")}"
  for column in 1..=3 {
    series = Source { text, column }.read().series
    expect series.name == headings[column - 1]
    expect rows(series).sorted()
      == List.filled_by(3, row => "{labels[row + 1]}: {column}{row}").sorted()
  }
}

test "in a table with only spaces, the end of a label isn't taken for a missing value" {
  expect rows(pasted("Day 1 10\nDay 2 20\nDay 3\nDay 4 80").series)
    == ["Day 1: 10", "Day 2: 20", "Day 3: ?", "Day 4: 80"]
  expect Score(pasted("Jan 2020 10\nFeb 2020\nMar 2020 40").series.values).bells.size == 2
}

test "a blank in a single column is missing, even if an empty column was copied with it" {
  series = pasted(each("5\t\n\t\n20\t", "5\t\n\n20", "\t5\n\t\n\t20", "5;\n;\n20;")).series
  expect rows(series) == ["1: 5", "2: ?", "3: 20"]
}

test "ditto marks beside the values lose no row" {
  series = pasted("1800\t40\tcensus\n1810\t80\t\"\n1820\t0\t\"\n1830\t320\tguess").series
  expect rows(series) == ["1800: 40", "1810: 80", "1820: 0", "1830: 320"]
}

const remarks: List<Text> = ["", "census", "\"", "5\" of rain"]

test "empty columns and remarks beside the values change no row" (
  middle: List<(i16?, u8)>,
  has_years: Bool,
  empty_columns: (Bool, Bool),
) {
  separator = each("\t", ";", ",", ", ")
  (before, after) = (
    if empty_columns.0 and not has_years { separator } else { "" },
    if empty_columns.1 { separator } else { "" },
  )

  var lines = List<Text>(), expected = List<Text>()
  for row, (value, pick) in [(some(i16(1)), u8(0))] + middle + [(some(i16(2)), u8(0))] {
    cell = value.map(it => "{it}") else ""
    label = if has_years { 1800 + row } else { row + 1 }
    cells: List<Text> = if has_years {
      ["{label}", cell, remarks[pick % remarks.size]]
    } else {
      [cell]
    }

    lines.push("{before}{cells.join(separator)}{after}")
    expected.push("{label}: {value.map(it => Number.whole(it).shown()) else "?"}")
  }

  expect rows(pasted(lines.join("\n")).series) == expected
}

test "a heading that's a year isn't the starting value" {
  series = pasted("Month,2019,2020\nJan,5,6\nFeb,10,12\nMar,20,24").series
  expect series.name == "2019" and rows(series) == ["Jan: 5", "Feb: 10", "Mar: 20"]
}

test "a first value isn't taken for a heading without saying so" {
  expect pasted("c. 1800, 40\n1850, 170\n1900, 12500").notes
    == ["The first row is taken as headings, so “40” is a name and not a value."]
  expect pasted("~40\n80\n160").notes.any(note => note.contains("“~40”"))
}

const first_labels: List<Text> = ["1800", "c. 1800", "1800*", "Start", "", "Day 0"]
const first_values: List<Text> = ["40", "~40", "40*", "about 40", "4o", "1.2 million"]

test "a first row with a figure in it is played, or else the dialog names the figure" {
  (label, value) = (each(0..first_labels.size), each(0..first_values.size))
  (before, later) = each(
    ("", "80\n160"),
    ("{first_labels[label]}\t", "1850\t80\n1900\t160"),
    ("{first_labels[label]}\t", "Feb\t80\nMar\t160"),
  )
  reading = pasted("{before}{first_values[value]}\n{later}")
  is_played = reading.series.values.size == 3 and reading.series.value_at(0)?.shown() == "40"
  expect is_played or reading.notes.any(note => note.contains("“{first_values[value]}”"))
}

test "a first row that names the times is headings, whatever the values are called" {
  heading = each("Month", "Date", "year", "Time (hours)")
  name = each("Sales", "2020", "", "NA", "10%")
  (first, second) = each(("Jan", "Feb"), ("1", "2"))
  expect rows(pasted("{heading}\t{name}\n{first}\t5\n{second}\t10").series)
    == ["{first}: 5", "{second}: 10"]
}

test "a number that's cut in two is pointed out, however long the first row is" {
  text = each(
    "Year Town population\n1800 400\n1850 1 700\n1900 1.2 million",
    "Year,People,Note\n1800,400\n1850,1,700",
    "1900,12,500\n1800,400",
  )
  expect pasted(text).notes.any(note => note.contains("more cells"))
}

test "there's a warning just when some values have been cut at their thousands" (
  values: List<u16>,
  ends_in_separator: Bool,
) {
  (separator, headings) = (
    each(",", " "),
    each("", "Year|People\n", "Year|Town|population\n", "Year|People|Note|Source\n"),
  )

  // If every value were cut, nothing would tell the table from one with another column.
  var sizes = values.map(value => Int(value)), text = headings.replace("|", separator)
  sizes.insert(values.size / 2, 400)
  sizes.push(7)
  for row, size in sizes {
    text.add("{1800 + row},{size.with_commas()}".replace(",", separator))
    text.add(if ends_in_separator { "{separator}\n" } else { "\n" })
  }

  reading = pasted(text)
  whole = List.filled_by(sizes.size, row => "{1800 + row}: {sizes[row].with_commas()}")
  expect reading.notes.any(note => note.contains("more cells")) == (rows(reading.series) != whole)
}

const corners: List<Text> = ["", "\u{a0}", "Second", "Day", "Year", "Time (hours)", "Jan", "1800"]
const second_labels: List<Text> = ["", "Minute", "Feb", "1850", "2020-03"]

test "a first row with a number is played or else named, and is headings under a blank corner" (
  picks: (u8, u8, u8),
  numbers: (i16, i16),
  plays_second: Bool,
) {
  (corner, next) = (corners[picks.0 % corners.size], second_labels[picks.1 % second_labels.size])
  text = "{corner}|{numbers.0}|{numbers.1}\n{next}|5|6\n{next}|7|8".replace(
    "|",
    ["\t", ";", ",", ", "][picks.2 % 4],
  )
  reading = Source { text, column: if plays_second { 2 } else { none } }.read()
  number = if plays_second { numbers.1 } else { numbers.0 }
  is_headings = reading.series.values.size == 2
  expect is_headings == reading.notes.any(note => note.contains("as headings, so “{number}”"))
  expect is_headings or reading.series.value_at(0)?.shown() == Number.whole(number).shown()
  if corner is "" | "\u{a0}" { expect is_headings or next == "" }
  if corner == "" and next == "" { expect not is_headings }
}
