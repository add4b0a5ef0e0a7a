// Cuts pasted text into rows and cells, whether it came from a spreadsheet or was typed.
import csv
import ./heading { words_in_time_heading }
import ./number { DecimalMark, Number }
import ./timeline { are_dates_in_order, is_date }

pub fn rows_of(text: Str, mark: DecimalMark) -> List<List<Text>> {
  lines = filled_lines(text)
  rows = split(lines, mark)

  // A series that was written on one line is turned into a column.
  if rows is [only] { return only.map(cell => List<Text>.filled(1, cell)) }

  // In a single column an empty line is a missing value, but in a table it's only spacing.
  if only_filled_column(rows) is some(column) {
    return rows.map(row => List<Text>.filled(1, row.get(column) else ""))
  }

  rows.filter(row => row.any(cell => not cell.is_empty()))
}

fn only_filled_column(rows: [List<Text>]) -> Int? {
  var found: Int? = none
  for row in rows {
    for column, cell in row {
      if cell.is_empty() { continue }
      if found is some(other) and other != column { return none }
      found = column
    }
  }

  found
}

// Leaves out the blank lines at each end.
fn filled_lines(text: Str) -> List<Text> {
  plain = text.replace("\u{feff}", "").replace("\r\n", "\n").replace("\r", "\n")
  lines = plain.lines()
  first = lines.find_where(line => not line.is_blank()) else return []
  last = lines.find_last_where(line => not line.is_blank()) else first
  lines[first..last + 1].map(line => Text(line))
}

fn split(lines: [Text], mark: DecimalMark) -> List<List<Text>> {
  if lines.any(line => line.has('\t')) { return split_at('\t', lines) }
  if lines.count(line => line.has(';')) * 2 > lines.size { return split_at(';', lines) }

  tabbed = lines.map(line => with_tabs(line))
  if is_typed_table(tabbed, mark) { return with_short_rows_cut(split_at('\t', tabbed), mark) }

  is_csv = lines.any(line => line.has('"') or (mark == :point and has_bare_comma(line, mark)))
  if is_csv { split_at(',', lines) } else { split_at_spaces(lines, mark) }
}

// Puts a tab for each comma, outside quotes, that comes before a space or ends the line.
fn with_tabs(line: Str) -> Text {
  are_quotes_paired = line.bytes.count(byte => byte == '"') % 2 == 0
  var bytes: List<u8> = line.bytes
  var is_quoted = false, is_before_gap = true
  for at in reverse 0..bytes.size {
    if bytes[at] == '"' and are_quotes_paired { is_quoted = not is_quoted }
    if bytes[at] == ',' and is_before_gap and not is_quoted { bytes[at] = '\t' }
    is_before_gap = bytes[at] is ' ' | '\t'
  }

  bytes.utf8_lossy().replace("\t ", "\t")
}

// Whether lines from `with_tabs` were a table typed with a comma and a space. Other text may have
// such a comma too, in a heading or a remark, or at the end of each line.
fn is_typed_table(tabbed: [Text], mark: DecimalMark) -> Bool {
  rests = tabbed.filter(line => not line.is_blank()).map(line => cells_after_label(line, mark))
  if rests.size < 2 or rests.all(cells => cells.all(cell => cell.is_blank())) { return false }
  if rests.count(cells => not cells.is_empty()) * 2 > rests.size { return true }

  // Most of its rows may be just a label.
  not rests[0].is_empty()
    and rests[1..].any(cells => cells.any(cell => Number.read(cell, mark) is not none))
}

// A line that begins as CSV does has none.
fn cells_after_label(tabbed: Str, mark: DecimalMark) -> List<Text> {
  (label, some(rest)) = tabbed.cut('\t') else return []
  if has_bare_comma(label, mark) { return [] }
  rest.split('\t').list().map(cell => Text(cell))
}

// A typed row is short of cells if a space was left out, as in "1850,170".
fn with_short_rows_cut(take rows: List<List<Text>>, mark: DecimalMark) -> List<List<Text>> {
  width = rows.map(row => row.size).max() else 0
  if not rows.any(row => row.size < width and has_bare_comma(row[0], mark)) { return rows }
  for edit row in rows {
    if row.size < width and row[0].has(',') { row = split_at(',', row[..1])[0] + row[1..] }
  }

  rows
}

// A comma inside "1,200" doesn't separate anything, and one before a space is left to that space.
fn has_bare_comma(line: Str, mark: DecimalMark) -> Bool {
  words_of(line).any(word => word.has(',') and Number.read(word, mark) is none)
}

fn words_of(line: Str) -> List<Text> {
  line.words().list().map(word => Text(word.strip_suffix(",") else word))
}

fn split_at(separator: csv.Separator, lines: [Text]) -> List<List<Text>> {
  plain = lines.map(line => line.split(separator).list().map(cell => Text(cell.trim())))

  // A quote that's alone in its cell is a ditto mark, and mustn't join its line to later ones.
  if not plain.any(row => row.any(cell => cell.starts_with("\"") and cell.size > 1)) {
    return plain
  }

  text = csv.repair(lines.join("\n"), separator)
  var reader = csv.reader_with_blank_lines(text, separator)

  // If a quote was left open, the quotes are kept as text, and show up as unreadable cells.
  rows = reader.read_all() catch _ { return plain }
  rows.map(row => row.map(cell => Text(cell.trim())))
}

fn split_at_spaces(lines: [Text], mark: DecimalMark) -> List<List<Text>> {
  var rows = lines.map(line => words_of(line))
  filled = rows.count(words => words.size > 0)
  if rows.count(words => words.size > 1) * 2 <= filled {
    return rows.map(words => List<Text>.filled(1, words.join(" ")))
  }

  // A label such as "Day 1" has spaces of its own, so there only the last word is a value.
  worded = rows.count(words => words is [first, ..] and Number.read(first, mark) is none)
  if worded * 2 > filled and not has_columns_after_dates(rows) {
    return labels_and_values(rows, mark)
  }

  // A heading such as "Year Town population" may have more words than there are columns.
  width = rows[1..].map(words => words.size).max() else rows[0].size
  if rows[0].size > width > 1 {
    taken = words_in_time_heading(rows[0][..rows[0].size - width + 1])
    rows[0] = [rows[0][..taken].join(" ")] + rows[0][taken..]
  }

  rows.map(words => joined_from(max(width - 1, 0), words))
}

// A date may be only part of a label, as in "2020-03-01 09:00", unless the rest has its own
// heading.
fn has_columns_after_dates(rows: [List<Text>]) -> Bool {
  (top, below) = (rows[0], rows[1..].filter(words => words.size > 0))
  top.size > 2
    and not is_date(top[0])
    and below.count(words => words.size == top.size) * 2 > below.size
    and are_dates_in_order(below.map(words => words[0]).filter(word => is_date(word)), top[0])
}

// "Day 3" has no value if another row's label is "Day 4", and nor has "Feb 2020" beside "Jan 2020".
fn labels_and_values(rows: [List<Text>], mark: DecimalMark) -> List<List<Text>> {
  filled = rows.filter(words => words.size > 1)
  labels = Set.of(filled.flat_map(words => likenesses(words[..words.size - 1], mark)))
  rows.map(words => {
    if words.size < 2 { return words }
    if likenesses(words, mark).any(it => labels.has(it)) { return [words.join(" ")] }
    [words[..words.size - 1].join(" "), words[words.size - 1]]
  })
}

// Longer lines aren't compared, since the work grows with the square of their length.
const most_label_words = 6

// A label that ends in a number, with a blank for each word that may change from row to row. That's
// any word if it ends in a year, and otherwise just the number, so "Start 1" isn't like "Day 1".
fn likenesses(words: [Text], mark: DecimalMark) -> List<Text> {
  if not (2 <= words.size <= most_label_words) { return [] }
  last = words.size - 1
  if Number.read(words[last], mark) is none { return [] }
  blanks = if words[last].size == 4 { List.filled_by(words.size, at => at) } else { [last] }
  blanks.map(at => "{words[..at].join(" ")}\t{words[at + 1..].join(" ")}")
}

fn joined_from(column: Size, words: [Text]) -> List<Text> {
  if words.size <= column { return words }
  words[..column] + [words[column..].join(" ")]
}
