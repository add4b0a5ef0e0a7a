// Reads a series from pasted text, and says what it had to assume.
import json { Json }
import unicode
import ./columns { Table, has_figure, means_missing }
import ./heading { is_time_heading }
import ./labels { Labels }
import ./number { DecimalMark, Number }
import ./series { Series }
import ./sheet

pub const most_rows = 5_000

// What someone pasted. With no `column`, the values are the first ones after the labels that aren't
// headed as times.
pub data Source {
  name: Text = "",
  text: Text = "",
  column: Int? = none,
  has_decimal_comma: Bool = false,
}

pub Source is Json

// For each of the series' rows, `unreadable` has what was typed if that couldn't be read.
pub data Reading { series: Series, notes: List<Text>, unreadable: List<Text?> }

pub table Refusal  | message: Str {
  too_short        | "A series needs at least two rows."
  too_long         | "That’s more than 5,000 rows. Try every tenth row, or a shorter period."
  nothing_positive | "There’s nothing to hear, since no value is a number above zero."
}

// The notes may explain a refusal, as when one of two rows was taken as headings.
pub data Refused { reason: Refusal, notes: List<Text> }

pub fn Source.mark(self) -> DecimalMark {
  if @has_decimal_comma { :comma } else { :point }
}

pub fn Source.table(self) -> Table { Table(sheet.rows_of(@text, @mark()), @column, @mark()) }

pub fn Source.read(self) -> Reading fails Refused {
  (table, mark) = (@table(), @mark())
  on_headings = notes_on_headings(table, mark)
  if table.row_count() < 2 { fail Refused { reason: :too_short, notes: on_headings } }
  if table.row_count() > most_rows { fail Refused { reason: :too_long, notes: on_headings } }

  labels = labels_of(table, mark)
  var cells = table.cells(table.value_column)
  if labels.is_reversed { cells.reverse() }
  numbers = cells.map(cell => Number.read(cell, mark))
  if not numbers.any(number => number?.is_positive() == true) {
    fail Refused { reason: :nothing_positive, notes: on_headings }
  }

  unreadable = List.filled_by(cells.size, row => {
    if numbers[row] is none and not means_missing(cells[row]) { some(cells[row]) } else { none }
  })

  notes = notes_on_shape(table)
    + on_headings
    + notes_on_labels(table, labels)
    + notes_on_values(cells, unreadable, mark, table.label_column is none)
  names = [@name.trim(), table.headings[table.value_column]]
  name = names.first_where(it => it != "") else "My series"
  Reading { series: Series(name, labels.shown, labels.timeline, numbers), notes, unreadable }
}

fn labels_of(table: Table, mark: DecimalMark) -> Labels {
  column = table.label_column else return Labels.numbered(table.row_count())
  Labels.read(table.cells(column), table.headings[column], mark)
}

fn notes_on_shape(table: Table) -> List<Text> {
  if not table.is_ragged { return [] }
  ["Some rows have more cells than others. Was a number split at a comma or a space?"]
}

// A heading with a figure in it may have been meant as the starting value. Beside one such as
// "Day", that's only likely if it's a number.
fn notes_on_headings(table: Table, mark: DecimalMark) -> List<Text> {
  heading = table.headings[table.value_column]
  if not has_figure(heading) { return [] }
  names_the_times = table.label_column is some(column) and is_time_heading(table.headings[column])
  if names_the_times and Number.read(heading, mark) is none { return [] }
  ["The first row is taken as headings, so “{heading}” is a name and not a value."]
}

fn notes_on_labels(table: Table, labels: Labels) -> List<Text> {
  var notes = List<Text>()
  if table.label_column is some(column) and column > 0 {
    notes.push("The times are read from column {column + 1}, and not the first.")
  }

  match labels.timeline.kind {
    :names =>
      notes.push("The labels aren’t times in order, so the rows are taken as evenly spaced.")
    :numbers(_, some(_)) => notes.push("The times count down, so the largest is the earliest.")
    :school_years => notes.push("The labels are taken as school or financial years.")
    :numbers(_, none) | :days | :months => {}
  }

  if labels.is_reversed {
    notes.push("The newest row came first, so the order was reversed.")
  }

  notes
}

fn notes_on_values(
  cells: [Text],
  typed: [Text?],
  mark: DecimalMark,
  is_one_column: Bool,
) -> List<Text> {
  unreadable = typed.filter_map(cell => cell)
  if unreadable.first() is some(cell) {
    count = unreadable.size.with_noun("value", "values")
    sample = unicode.truncate(cell, 30)
    return ["{count} couldn’t be read, such as “{sample}”, and will count as missing."]
  }

  if is_one_column and mark == :point and cells.all(cell => cell.has(',')) {
    return [
      "Commas were read as thousands. If they separate columns, add a first line such as Day,Count.",
    ]
  }

  []
}
