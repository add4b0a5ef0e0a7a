// Cuts lines into cells at a separator, and takes the quotes off each cell that has them.
import ./quotes { closing_quote, is_last_in_cell, opens_cell }

// With `nothing`, each line is one cell.
pub table Separator | text: Str {
  nothing           | ""
  tab               | "\t"
  semicolon         | ";"
  comma             | ","
  comma_and_space   | ", "
}

// A quote that's out of place is only text in its own cell.
pub fn cut(lines: [Text], separator: Separator) -> List<List<Text>> {
  text = "{lines.join("\n")}\n"
  is_end = ends_in(text, separator)
  var rows = List<List<Text>>(), row = List<Text>(), at = 0
  while at < text.size {
    is_quoted = opens_cell(text, at, separator.text)
    close = if is_quoted { closing_quote(text, is_end, at, row.size) } else { none }
    var end = close else at
    while not is_end[end] { end += 1 }
    row.push(match close {
      none => text.bytes[at..end].trim().utf8_lossy()
      some(last) if is_last_in_cell(text, is_end, last) =>
        uncut(text, is_end, at + 1, last, separator).replace(`""`, `"`)
      some(_) => uncut(text, is_end, at, end, separator)
    })

    if text[end] == '\n' { rows.push(replace(edit row, [])) }
    has_space = separator == :comma_and_space and text.bytes[end..].starts_with(", ")
    at = end + if has_space { 2 } else { 1 }
  }

  rows
}

// Text that quotes hold together. A typed table's commas are found a line at a time, so one may be
// in a quoted cell that runs over several lines. There it's read as a tab.
fn uncut(text: [u8], is_end: [Bool], from: Int, to: Int, separator: Separator) -> Text {
  if separator != :comma_and_space { return text[from..to].trim().utf8_lossy() }
  var bytes: List<u8> = text[from..to]
  for at, edit byte in bytes {
    if byte == ',' and is_end[from + at] { byte = '\t' }
  }

  bytes.replace("\t ", "\t").trim().utf8_lossy()
}

// Whether each byte is a separator or a line break.
fn ends_in(text: [u8], separator: Separator) -> List<Bool> {
  if separator != :comma_and_space {
    between = separator.text.bytes.first() else '\n'
    return text.map(byte => byte == between or byte == '\n')
  }

  var is_end = List<Bool>()
  for line in text[..text.size - 1].split('\n') {
    is_end.extend(typed_commas(line))
    is_end.push(true)
  }

  is_end
}

// Whether each byte is a comma, outside quotes, that comes before a space or ends the line. So is
// one that comes just before such a comma.
pub fn typed_commas(line: [u8]) -> List<Bool> {
  var is_separator = commas_outside_quotes(line), is_before_gap = true
  for at in reverse 0..line.size {
    if not is_before_gap { is_separator[at] = false }
    is_before_gap = is_separator[at] or line[at] == ' '
  }

  is_separator
}

fn commas_outside_quotes(line: [u8]) -> List<Bool> {
  var is_comma = line.map(byte => byte == ','), at = 0
  while at < line.size {
    if opens_cell(line, at, Separator.comma_and_space.text)
        and closing_quote(line, is_comma, at, 0) is some(close) {
      is_comma[at..close].fill(false)
      at = close
    }

    at += 1
  }

  is_comma
}
