// Cuts pasted text into rows and cells, whether it came from a spreadsheet or was typed.
import csv
import ./number { DecimalMark, Number }

pub fn rows_of(text: Str, mark: DecimalMark) -> List<List<Text>> {
  lines = filled_lines(text)
  rows = if separator_of(lines, mark) is some(separator) {
    split_at(separator, lines)
  } else {
    split_at_spaces(lines, mark)
  }

  // A series that was written on one line is turned into a column.
  if rows is [only] { return only.map(cell => List<Text>.filled(1, cell)) }

  // In a single column an empty line is a missing value, but in a table it's only spacing.
  if rows.all(row => row.size == 1) { return rows }
  rows.filter(row => row.any(cell => not cell.is_empty()))
}

// Leaves out the blank lines at each end.
fn filled_lines(text: Str) -> List<Text> {
  plain = text.replace("\u{feff}", "").replace("\r\n", "\n").replace("\r", "\n")
  lines = plain.lines()
  first = lines.find_where(line => not line.is_blank()) else return []
  last = lines.find_last_where(line => not line.is_blank()) else first
  lines[first..last + 1].map(line => Text(line))
}

fn separator_of(lines: [Text], mark: DecimalMark) -> csv.Separator? {
  if lines.any(line => line.has('\t')) { return '\t' }
  if lines.count(line => line.has(';')) * 2 > lines.size { return ';' }
  if lines.any(line => line.has('"') or (mark == :point and has_bare_comma(line))) { return ',' }
  none
}

// A comma inside "1,200" doesn't separate anything, and one before a space is left to that space.
fn has_bare_comma(line: Str) -> Bool {
  words_of(line).any(word => word.has(',') and Number.read(word) is none)
}

fn words_of(line: Str) -> List<Text> {
  line.words().list().map(word => Text(word.strip_suffix(",") else word))
}

fn split_at(separator: csv.Separator, lines: [Text]) -> List<List<Text>> {
  text = csv.repair(lines.join("\n"), separator)
  var reader = csv.reader_with_blank_lines(text, separator)

  // If a quote was left open, the quotes are kept as text, and show up as unreadable cells.
  rows = reader.read_all() catch _ {
    lines.map(line => line.split(separator).list().map(cell => Text(cell)))
  }

  rows.map(row => row.map(cell => Text(cell.trim())))
}

fn split_at_spaces(lines: [Text], mark: DecimalMark) -> List<List<Text>> {
  rows = lines.map(line => words_of(line))
  filled = rows.count(words => words.size > 0)
  if rows.count(words => words.size > 1) * 2 <= filled {
    return rows.map(words => List<Text>.filled(1, words.join(" ")))
  }

  // A label such as "Day 1" has spaces of its own, so there only the last word is a value.
  if rows.count(words => words is [first, ..] and Number.read(first, mark) is none) * 2 > filled {
    return rows.map(words => label_and_value(words))
  }

  // A heading such as "Year Town population" may have more words than there are columns.
  width = rows[1..].map(words => words.size).max() else rows[0].size
  rows.map(words => joined_from(max(width - 1, 0), words))
}

fn label_and_value(words: [Text]) -> List<Text> {
  if words.size < 2 { return words }
  [words[..words.size - 1].join(" "), words[words.size - 1]]
}

fn joined_from(column: Size, words: [Text]) -> List<Text> {
  if words.size <= column { return words }
  words[..column] + [words[column..].join(" ")]
}
