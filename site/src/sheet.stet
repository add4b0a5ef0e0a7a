// Cuts pasted text into rows and cells, whether it came from a spreadsheet or was typed.
import ./commas { are_cut_by_commas, may_have_separator, words_of }
import ./number { DecimalMark, Number }
import ./spaced_table

pub fn rows_of(text: Str, mark: DecimalMark) -> List<List<Text>> {
  lines = filled_lines(text)
  rows = split(lines, mark)

  // A series that was written on one line is turned into a column.
  if rows is [only] { return only.map(cell => List<Text>.filled(1, cell)) }

  // In a single column an empty line is a missing value, but in a table it's only spacing.
  if only_filled_column(rows) is some(column) {
    return rows.map(row => List<Text>.filled(1, row.get(column) else ""))
  }

  rows.filter(row => row.any(cell => not cell.is_empty()))
}

fn only_filled_column(rows: [List<Text>]) -> Int? {
  var found: Int? = none
  for row in rows {
    for column, cell in row {
      if cell.is_empty() { continue }
      if found is some(other) and other != column { return none }
      found = column
    }
  }

  found
}

// Leaves out the blank lines at each end.
fn filled_lines(text: Str) -> List<Text> {
  plain = text.replace("\u{feff}", "").replace("\r\n", "\n").replace("\r", "\n")
  lines = plain.lines()
  first = lines.find_where(line => not line.is_blank()) else return []
  last = lines.find_last_where(line => not line.is_blank()) else first
  lines[first..last + 1].map(line => Text(line))
}

fn split(lines: [Text], mark: DecimalMark) -> List<List<Text>> {
  if lines.any(line => line.has('\t')) { return split_at('\t', lines) }
  if lines.count(line => line.has(';')) * 2 > lines.size { return split_at(';', lines) }

  tabbed = lines.map(line => with_tabs(line))
  if is_typed_table(tabbed, mark) { return with_short_rows_cut(split_at('\t', tabbed), mark) }

  has_quotes = lines.any(line => has_quoted_cell(line))
  is_csv = if mark == :point { are_cut_by_commas(lines) } else { has_quotes }
  if is_csv { return split_at(',', lines) }

  // With no tab to cut at, this takes the quotes off a single column.
  if has_quotes {
    return split_at('\t', lines.map(line => Text(line.trim_end().trim_suffix(","))))
  }

  spaced_table.cut(lines, mark)
}

// A ditto mark among words isn't one.
fn has_quoted_cell(line: Str) -> Bool {
  line.contains(`,"`) or (line.starts_with(`"`) and words_of(line)[0] != `"`)
}

// Puts a tab for each comma, outside quotes, that comes before a space or ends the line.
fn with_tabs(line: Str) -> Text {
  var is_quoted = List.filled(line.size, false)
  for at, byte in line.bytes {
    if byte != '"' or is_quoted[at] or (at > 0 and line[at - 1] is not ' ' | ',') { continue }
    if closing_quote(line, at, ',', 0) is some(close) { is_quoted[at..close + 1].fill(true) }
  }

  var bytes: List<u8> = line.bytes
  var is_before_gap = true
  for at in reverse 0..bytes.size {
    if bytes[at] == ',' and is_before_gap and not is_quoted[at] { bytes[at] = '\t' }
    is_before_gap = bytes[at] is ' ' | '\t'
  }

  bytes.utf8_lossy().replace("\t ", "\t")
}

// Whether lines from `with_tabs` were a table typed with a comma and a space. Other text may have
// such a comma too, in a heading or a remark, or at the end of each line.
fn is_typed_table(tabbed: [Text], mark: DecimalMark) -> Bool {
  rests = tabbed.filter(line => not line.is_blank()).map(line => cells_after_label(line, mark))
  if rests.size < 2 or rests.all(cells => cells.all(cell => cell.is_blank())) { return false }
  if rests.count(cells => not cells.is_empty()) * 2 > rests.size { return true }

  // Most of its rows may be just a label.
  not rests[0].is_empty()
    and rests[1..].any(cells => cells.any(cell => Number.read(cell, mark) is not none))
}

// A line that begins as CSV does has none.
fn cells_after_label(tabbed: Str, mark: DecimalMark) -> List<Text> {
  (label, some(rest)) = tabbed.cut('\t') else return []
  if may_have_separator(label, mark) { return [] }
  rest.split('\t').list().map(cell => Text(cell))
}

// A typed row is short of cells if a space was left out, as in "1850,170".
fn with_short_rows_cut(take rows: List<List<Text>>, mark: DecimalMark) -> List<List<Text>> {
  width = rows.map(row => row.size).max() else 0
  if not rows.any(row => row.size < width and may_have_separator(row[0], mark)) { return rows }
  for edit row in rows {
    if row.size < width and row[0].has(',') { row = split_at(',', row[..1])[0] + row[1..] }
  }

  rows
}

// The csv library would take a ditto mark for an opening quote, and refuses a whole table for one
// quote that's out of place. Here such a quote is only text in its own cell.
fn split_at(separator: u8, lines: [Text]) -> List<List<Text>> {
  text = "{lines.join("\n")}\n"
  var rows = List<List<Text>>(), row = List<Text>(), at = 0
  while at < text.size {
    close = if text[at] == '"' { closing_quote(text, at, separator, row.size) } else { none }
    var end = close else at
    while text[end] != separator and text[end] != '\n' { end += 1 }
    row.push(
      if close is some(last) and ends_cell(text, last, separator) {
        text.bytes[at + 1..last].replace(`""`, `"`).trim().utf8_lossy()
      } else {
        text.bytes[at..end].trim().utf8_lossy()
      }
    )

    if text[end] == '\n' { rows.push(replace(edit row, [])) }
    at = end + 1
  }

  rows
}

// The quote that closes the one at `open`, which begins a cell in that column.
fn closing_quote(text: [u8], open: Int, separator: u8, column: Int) -> Int? {
  var close = open + 1 + try text[open + 1..].find('"')
  while text.get(close + 1) == '"' { close += 2 + try text[close + 2..].find('"') }

  last_break = text[open..close].find_last('\n')
  is_last = ends_cell(text, close, separator)
  is_alone = is_last and begins_cell(text, close, separator)

  // A quote that's alone in its cell is a ditto mark, unless it's like the first in `", or so"`.
  is_closed = if ends_cell(text, open, separator) {
    last_break is none and is_last and not is_alone
  } else if last_break is some(offset) {
    // A ditto mark mustn't close a cell that was left open, but a cell may end in a line break.
    line = text[open + offset + 1..].cut('\n').0
    is_in_a_row = not line.starts_with(`"`) and line.count(byte => byte == separator) >= column
    is_last and not (is_alone and is_in_a_row)
  } else {
    true
  }

  if is_closed { close } else { none }
}

const spaces = ascii_set(" ")

fn begins_cell(text: [u8], at: Int, separator: u8) -> Bool {
  before = text[..at].trim_end_chars(spaces).last() else return true
  before == separator or before == '\n'
}

fn ends_cell(text: [u8], at: Int, separator: u8) -> Bool {
  after = text.get(text.skip(at + 1, spaces)) else return true
  after == separator or after == '\n'
}
