// Cuts pasted text into rows and cells, whether it came from a spreadsheet or was typed.
import ./cells
import ./commas { are_cut_by_commas }
import ./number { DecimalMark }
import ./quotes { has_quoted_cell }
import ./spaced_table
import ./typed_table

// The ways in which text may be laid out, in the order that they're tried.
type Layout = tabs | semicolons | typed | csv | quoted_column | spaces

fn layout_of(lines: [Text], mark: DecimalMark) -> Layout {
  if lines.any(line => line.has('\t')) { return :tabs }
  if lines.count(line => line.has(';')) * 2 > lines.size { return :semicolons }
  if typed_table.fits(lines, mark) { return :typed }
  if is_csv(lines, mark) { return :csv }
  if has_quotes(lines) { return :quoted_column }
  :spaces
}

// Among decimal commas, only quotes can show that other commas are separators.
fn is_csv(lines: [Text], mark: DecimalMark) -> Bool {
  if mark == :point { are_cut_by_commas(lines) } else { has_quotes(lines) }
}

fn has_quotes(lines: [Text]) -> Bool { lines.any(line => has_quoted_cell(line)) }

fn cut_as(layout: Layout, lines: [Text], mark: DecimalMark) -> List<List<Text>> {
  match layout {
    :tabs => cells.cut(lines, :tab)
    :semicolons => cells.cut(lines, :semicolon)
    :typed => typed_table.cut(lines, mark)
    :csv => cells.cut(lines, :comma)
    :quoted_column => cells.cut(lines.map(line => Text(line.trim_end().trim_suffix(","))), :nothing)
    :spaces => spaced_table.cut(lines, mark)
  }
}

pub fn rows_of(text: Str, mark: DecimalMark) -> List<List<Text>> {
  lines = filled_lines(text)
  rows = cut_as(layout_of(lines, mark), lines, mark)

  // A series that was written on one line is turned into a column.
  if rows is [only] { return only.map(cell => List<Text>.filled(1, cell)) }

  // In a single column an empty line is a missing value, but in a table it's only spacing.
  if only_filled_column(rows) is some(column) {
    return rows.map(row => List<Text>.filled(1, row.get(column) else ""))
  }

  rows.filter(row => row.any(cell => not cell.is_empty()))
}

fn only_filled_column(rows: [List<Text>]) -> Int? {
  var found: Int? = none
  for row in rows {
    for column, cell in row {
      if cell.is_empty() { continue }
      if found is some(other) and other != column { return none }
      found = column
    }
  }

  found
}

// Leaves out the blank lines at each end.
fn filled_lines(text: Str) -> List<Text> {
  plain = text.replace("\u{feff}", "").replace("\r\n", "\n").replace("\r", "\n")
  lines = plain.lines()
  first = lines.find_where(line => not line.is_blank()) else return []
  last = lines.find_last_where(line => not line.is_blank()) else first
  lines[first..last + 1].map(line => Text(line))
}
