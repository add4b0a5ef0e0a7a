// Finds a table's headings, and which of its columns have the labels and the values.
import ./heading { is_time_heading, unit_named }
import ./labels { are_dates_in_order, are_times, is_blank, is_time }
import ./number { DecimalMark, Number }
import ./school_year { are_school_years }

// Each row has a cell for each heading. A heading is empty if the text had none.
pub type Table {
  pub readonly headings: List<Text>,
  pub readonly label_column: Int?,
  // Only the columns after the labels can be played.
  pub readonly first_playable: Int,
  pub readonly value_column: Int,
  pub readonly is_ragged: Bool,
  rows: List<List<Text>>,
}

// Unless a playable column has been `chosen`, the values are the first that aren't headed as times.
pub fn Table.new(take rows: List<List<Text>>, chosen: Int?, mark: DecimalMark) -> Table {
  width = rows.map(row => (row.find_last_where(cell => cell != "") else 0) + 1).max() else 1
  lengths = rows.map(row => Int(row.size))
  for edit row in rows {
    row = List.filled_by(width, column => Text(row.get(column) else ""))
  }

  label_column = if width > 1 { some(label_column_of(rows, mark)) } else { none }
  first = (label_column else -1) + 1
  playable = if chosen is some(column) and first <= column < width { chosen } else { none }
  headings = if has_headings(rows, label_column, playable else first, mark) {
    rows.remove(0)
  } else {
    List.filled(width, Text(""))
  }

  usual = first + (headings[first..].find_where(heading => not is_time_heading(heading)) else 0)
  Table {
    headings,
    label_column,
    first_playable: first,
    value_column: playable else usual,
    is_ragged: are_ragged(lengths, lengths.size - rows.size, width),
    rows,
  }
}

pub fn Table.row_count(self) -> Size { @rows.size }

pub fn Table.cells(self, column: Int) -> List<Text> { cells_in(@rows, column) }

fn cells_in(rows: [List<Text>], column: Int) -> List<Text> { rows.map(row => row[column]) }

// A row that's just a label isn't short, and headings may be longer than the rows below them.
fn are_ragged(lengths: [Int], heading_rows: Size, width: Int) -> Bool {
  below = lengths[heading_rows..].filter(length => length > 1)
  (lengths.first() else width) < width or (width > 2 and below.min() != below.max())
}

// These are README.md's four rules for which column has the times, in its order. None of them
// picks the last column, so there's no choice if there are just two.
fn label_column_of(rows: [List<Text>], mark: DecimalMark) -> Int {
  if rows[0].size == 2 { return 0 }
  dates_first(rows) else dates_later(rows, mark) else under_a_unit(rows, mark) else 0
}

fn dates_first(rows: [List<Text>]) -> Int? {
  if are_dates_in_order(cells_in(rows[1..], 0), rows[0][0]) { 0 } else { none }
}

// Dates in order under "Date", unless values or headed times come before them.
fn dates_later(rows: [List<Text>], mark: DecimalMark) -> Int? {
  top = rows[0]
  for column in 1..top.size - 1 {
    cells = cells_in(rows[1..], column)
    if top[column].lower_ascii() == "date" and are_dates_in_order(cells, "") {
      is_headed = is_time_heading(top[0]) or unit_named(top[0]) is not none
      return if is_headed and has_times_first(rows, mark) { none } else { column }
    }

    if not is_time_heading(top[column]) and are_values(cells, mark) { break }
  }

  none
}

// The first heading that names a unit. A first column that may be times, such as row numbers, gives
// way to "Year", but not to a heading such as "Steps" or "Hours worked".
fn under_a_unit(rows: [List<Text>], mark: DecimalMark) -> Int? {
  top = rows[0]
  if unit_named(top[0]) is not none { return 0 }
  may_be_timed = is_time_heading(top[0]) or has_times_first(rows, mark)
  top[..top.size - 1].find_where(
    heading => unit_named(heading) is not none and (not may_be_timed or is_time_heading(heading))
  )
}

fn has_times_first(rows: [List<Text>], mark: DecimalMark) -> Bool {
  are_times(cells_in(rows[1..], 0), rows[0][0], mark)
}

// A place's code is the same in each row, and a row's number goes up by one.
fn are_values(cells: [Text], mark: DecimalMark) -> Bool {
  if cells.all(cell => Number.read(cell, mark) is none or cell == cells[0]) { return false }
  first = cells[0].parse_digits(10) else return true
  cells.map(cell => cell.parse_digits(10).map(it => it - first))
    != List.filled_by(cells.size, row => some(Int(row)))
}

// These are README.md's four rules for when the first row is headings, in its order.
fn has_headings(
  rows: [List<Text>],
  label_column: Int?,
  value_column: Int,
  mark: DecimalMark,
) -> Bool {
  [top, next, ..] = rows else return false
  value = top[value_column]
  has_unreadable_value = Number.read(value, mark) is none and not means_missing(value)
  column = label_column else return has_unreadable_value

  has_blank_corner = is_blank(top[0]) and not is_blank(next[0])
  has_blank_corner
    or is_time_heading(top[column])
    or (not begins_with_a_time(rows, column, mark)
      and (is_above_times(rows, column, mark) or has_unreadable_value))
}

fn begins_with_a_time(rows: [List<Text>], column: Int, mark: DecimalMark) -> Bool {
  is_time(rows[0][column], mark) or are_school_years(cells_in(rows, column), "")
}

// Above school years, a label with a figure in it may be a mistyped one.
fn is_above_times(rows: [List<Text>], column: Int, mark: DecimalMark) -> Bool {
  label = rows[0][column]
  label != ""
    and (is_time(rows[1][column], mark)
      or (not has_figure(label) and are_school_years(cells_in(rows[1..], column), label)))
}

pub fn has_figure(cell: Str) -> Bool { cell.bytes.any(byte => byte.is_digit()) }

const words_for_missing: List<Text> = [
  "", "-", "–", "—", ".", "..", "...", "?", "na", "n/a", "#n/a", "nan", "null", "none", "missing",
]

pub fn means_missing(cell: Str) -> Bool { words_for_missing.has(cell.lower_ascii()) }
