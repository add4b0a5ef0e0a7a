// Reads a series from pasted text, and says what it had to assume.
import json { Json }
import unicode
import ./heading { is_time_heading, unit_named }
import ./number { DecimalMark, Number }
import ./series { Series }
import ./sheet
import ./timeline { Timeline, are_dates_in_order, are_school_years, are_times, is_time }

pub const most_rows = 5_000

const words_for_missing: List<Text> = [
  "", "-", "–", "—", ".", "..", "...", "?", "na", "n/a", "#n/a", "nan", "null", "none", "missing",
]

// What someone pasted. With no `column`, the values are the first ones after the labels that aren't
// headed as times.
pub data Source {
  name: Text = "",
  text: Text = "",
  column: Int? = none,
  has_decimal_comma: Bool = false,
}

pub Source is Json

// For each of the series' rows, `unreadable` has what was typed if that couldn't be read.
pub data Reading { series: Series, notes: List<Text>, unreadable: List<Text?> }

pub table Refusal  | message: Str {
  too_short        | "A series needs at least two rows."
  too_long         | "That’s more than 5,000 rows. Try every tenth row, or a shorter period."
  nothing_positive | "There’s nothing to hear, since no value is a number above zero."
}

// Each row has a cell for each heading. A heading is empty if the text had none.
pub type Table {
  pub readonly headings: List<Text>,
  pub readonly label_column: Int?,
  pub readonly value_column: Int,
  rows: List<List<Text>>,
  is_ragged: Bool,
}

pub fn Source.mark(self) -> DecimalMark {
  if @has_decimal_comma { :comma } else { :point }
}

pub fn Source.table(self) -> Table {
  var rows = sheet.rows_of(@text, @mark())
  width = rows.map(row => (row.find_last_where(cell => cell != "") else 0) + 1).max() else 1
  lengths = rows.map(row => Int(row.size))
  for edit row in rows {
    row = List.filled_by(width, column => Text(row.get(column) else ""))
  }

  var headings = List.filled(width, Text(""))
  label_column = label_column_of(rows, @mark())
  first = (label_column else -1) + 1
  chosen = if @column is some(column) and first <= column < width { @column } else { none }
  if has_headings(rows, label_column, chosen else first, @mark()) { headings = rows.remove(0) }
  usual = first + (headings[first..].find_where(heading => not is_time_heading(heading)) else 0)
  is_ragged = are_ragged(lengths, lengths.size - rows.size, width)
  Table { headings, label_column, value_column: chosen else usual, rows, is_ragged }
}

// A row that's just a label isn't short, and headings may be longer than the rows below them.
fn are_ragged(lengths: [Int], heading_rows: Size, width: Int) -> Bool {
  below = lengths[heading_rows..].filter(length => length > 1)
  (lengths.first() else width) < width or (width > 2 and below.min() != below.max())
}

// The labels are in the first column, unless the times come after something like a place's name.
fn label_column_of(rows: [List<Text>], mark: DecimalMark) -> Int? {
  top = try rows.first()
  if top.size == 1 { return none }
  labels = rows[1..].map(row => row[0])
  if top.size == 2 or are_dates_in_order(labels, top[0]) { return 0 }

  has_unit = unit_named(top[0]) is not none
  if date_column_of(rows, mark) is some(column) {
    is_headed_as_time = has_unit or is_time_heading(top[0])
    if not (is_headed_as_time and are_times(labels, top[0], mark)) { return column }
  }

  if has_unit { return 0 }

  // Row numbers give way to a column such as "Year", but not to one such as "Steps".
  is_timed = is_time_heading(top[0]) or are_times(labels, top[0], mark)
  named = top[..top.size - 1].find_where(
    heading => unit_named(heading) is not none and (not is_timed or is_time_heading(heading))
  )

  Int(named else 0)
}

// A later column of dates under "Date". Only the columns after the times can be played, so this is
// none if values come before it.
fn date_column_of(rows: [List<Text>], mark: DecimalMark) -> Int? {
  top = rows[0]
  for column in 1..top.size - 1 {
    cells = rows[1..].map(row => row[column])
    if top[column].lower_ascii() == "date" and are_dates_in_order(cells, "") { return column }
    if not is_time_heading(top[column]) and are_values(cells, mark) { break }
  }

  none
}

// A place's code is the same in each row, and a row's number goes up by one.
fn are_values(cells: [Text], mark: DecimalMark) -> Bool {
  if cells.all(cell => Number.read(cell, mark) is none or cell == cells[0]) { return false }
  first = cells[0].parse_digits(10) else return true
  cells.map(cell => cell.parse_digits(10).map(it => it - first))
    != List.filled_by(cells.size, row => some(Int(row)))
}

fn has_headings(
  rows: [List<Text>],
  label_column: Int?,
  value_column: Int,
  mark: DecimalMark,
) -> Bool {
  [top, next, ..] = rows else return false
  if label_column is some(column) {
    if is_blank(top[0]) and not is_blank(next[0]) { return true }
    if is_time_heading(top[column]) { return true }
    if is_time(top[column], mark) { return false }
    if are_school_years(rows.map(row => row[column]), "") { return false }
    if is_time(next[column], mark) and top[column] != "" { return true }

    // Above school years, a label with a figure in it may be a mistyped one.
    is_word = top[column] != "" and not has_figure(top[column])
    if is_word and are_school_years(rows[1..].map(row => row[column]), top[column]) { return true }
  }

  is_unreadable(top[value_column], mark)
}

// A web page's empty cell may hold a space that doesn't break.
fn is_blank(cell: Str) -> Bool { unicode.trim(cell) == "" }

fn has_figure(cell: Str) -> Bool { cell.bytes.any(byte => byte.is_digit()) }

fn is_unreadable(cell: Str, mark: DecimalMark) -> Bool {
  Number.read(cell, mark) is none and not words_for_missing.has(cell.lower_ascii())
}

fn Table.cells(self, column: Int) -> List<Text> { @rows.map(row => row[column]) }

pub fn Source.read(self) -> Reading fails Refusal {
  var table = @table(), notes = List<Text>()
  if table.rows.size < 2 { fail Refusal.too_short }
  if table.rows.size > most_rows { fail Refusal.too_long }
  if table.is_ragged {
    notes.push("Some rows have more cells than others. Was a number split at a comma or a space?")
  }

  if table.note_on_headings(@mark()) is some(note) { notes.push(note) }
  (labels, timeline) = table.put_in_time(@mark(), edit notes)
  cells = table.cells(table.value_column)
  numbers = cells.map(cell => Number.read(cell, @mark()))
  if not numbers.any(number => number?.is_positive() == true) { fail Refusal.nothing_positive }
  unreadable = cells.map(cell => if is_unreadable(cell, @mark()) { some(cell) } else { none })
  if note_on_cells(cells, unreadable, @mark(), table.label_column is none) is some(note) {
    notes.push(note)
  }

  names = [@name.trim(), table.headings[table.value_column]]
  name = names.first_where(it => it != "") else "My series"
  Reading { series: Series(name, labels, timeline, numbers), notes, unreadable }
}

// A heading with a figure in it may have been meant as the starting value. Beside one such as
// "Day", that's only likely if it's a number.
pub fn Table.note_on_headings(self, mark: DecimalMark) -> Text? {
  heading = @headings[@value_column]
  if not has_figure(heading) { return none }
  names_the_times = @label_column is some(column) and is_time_heading(@headings[column])
  if names_the_times and Number.read(heading, mark) is none { return none }
  "The first row is taken as headings, so “{heading}” is a name and not a value."
}

// Returns the rows' labels and times, after turning the table over if its newest row came first.
fn Table.put_in_time(
  edit self,
  mark: DecimalMark,
  edit notes: List<Text>,
) -> (List<Text>, Timeline) {
  column = @label_column
    else return (List.filled_by(@rows.size, row => "{row + 1}"), Timeline.even(@rows.size, :times))

  if column > 0 {
    notes.push("The times are read from column {column + 1}, and not the first.")
  }

  labels = @cells(column)
  as_typed = Timeline.read(labels, @headings[column], mark)
  timeline = as_typed else Timeline.read(labels.reversed(), @headings[column], mark) else {
    notes.push("The labels aren’t times in order, so the rows are taken as evenly spaced.")
    names = List.filled_by(labels.size, row => if is_blank(labels[row]) {
      "row {row + 1}"
    } else {
      labels[row]
    })

    return (names, Timeline.even(@rows.size, :names))
  }

  if timeline.countdown is not none {
    notes.push("The times count down, so the largest is the earliest.")
  } else if timeline.labeling == :school_years {
    notes.push("The labels are taken as school or financial years.")
  }

  if as_typed is none {
    @rows.reverse()
    notes.push("The newest row came first, so the order was reversed.")
  }

  (@cells(column).map(label => timeline.label_for(label, mark)), timeline)
}

fn note_on_cells(cells: [Text], typed: [Text?], mark: DecimalMark, is_one_column: Bool) -> Text? {
  unreadable = typed.filter_map(cell => cell)
  if unreadable.first() is some(cell) {
    count = unreadable.size.with_noun("value", "values")
    sample = unicode.truncate(cell, 30)
    return "{count} couldn’t be read, such as “{sample}”, and will count as missing."
  }

  if is_one_column and mark == :point and cells.all(cell => cell.has(',')) {
    return "Commas were read as thousands. If they separate columns, add a first line such as Day,Count."
  }

  none
}
