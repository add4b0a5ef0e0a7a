// Cuts lines into cells at a separator, and takes the quotes off each cell that has them.
import ./quotes { closing_quote, is_last_in_cell, opens_cell }

// With `nothing`, each line is one cell.
pub table Separator | text: Str {
  nothing           | ""
  tab               | "\t"
  semicolon         | ";"
  comma             | ","
  comma_and_space   | ", "
}

// A quote that's out of place is only text in its own cell.
pub fn cut(lines: [Text], separator: Separator) -> List<List<Text>> {
  text = "{lines.join("\n")}\n"
  is_end = ends_in(text, separator)
  var rows = List<List<Text>>(), row = List<Text>(), at = 0
  while at < text.size {
    is_quoted = opens_cell(text, at, separator.text)
    close = if is_quoted { closing_quote(text, it => is_end[it], at, row.size) } else { none }
    var end = close else at
    while not is_end[end] { end += 1 }
    row.push(match close {
      none => text.bytes[at..end].trim().utf8_lossy()
      some(last) if is_last_in_cell(text, it => is_end[it], last) =>
        uncut(text, is_end, at + 1, last, separator).replace(`""`, `"`)
      some(_) => uncut(text, is_end, at, end, separator)
    })

    if text[end] == '\n' { rows.push(replace(edit row, [])) }
    has_space = separator == :comma_and_space and text.bytes[end..].starts_with(", ")
    at = end + if has_space { 2 } else { 1 }
  }

  rows
}

// Text that quotes hold together. A typed table's commas are found a line at a time, so one may be
// in a quoted cell that runs over several lines. There it's read as a tab.
fn uncut(text: [u8], is_end: [Bool], from: Int, to: Int, separator: Separator) -> Text {
  held = text[from..to]
  if separator != :comma_and_space or not held.has(',') { return held.trim().utf8_lossy() }
  var bytes: List<u8> = held
  for at, edit byte in bytes {
    if byte == ',' and is_end[from + at] { byte = '\t' }
  }

  bytes.replace("\t ", "\t").trim().utf8_lossy()
}

// Whether each byte is a separator or a line break.
fn ends_in(text: [u8], separator: Separator) -> List<Bool> {
  var is_end = List.filled(text.size, false), start = 0
  for line in text[..text.size - 1].split('\n') {
    for at in separators_in(line, separator) { is_end[start + at] = true }
    is_end[start + line.size] = true
    start += line.size + 1
  }

  is_end
}

fn separators_in(line: [u8], separator: Separator) -> List<Int> {
  if separator == :comma_and_space { return typed_commas(line) }
  wanted = separator.text.bytes.first() else return []
  var places = List<Int>()
  for at, byte in line {
    if byte == wanted { places.push(at) }
  }

  places
}

const comma = ascii_set(",")

// Where a line has commas, outside quotes, that come before a space or end it.
pub fn typed_commas(line: [u8]) -> List<Int> {
  var places = List<Int>(), at = 0
  while at < line.size {
    if line[at] == ',' {
      after = line.skip(at, comma)
      if after == line.size or line[after] == ' ' {
        for place in at..after { places.push(place) }
      }

      at = after
    } else if opens_cell(line, at, Separator.comma_and_space.text)
        and closing_quote(line, it => line[it] == ',', at, 0) is some(close) {
      at = close + 1
    } else {
      at += 1
    }
  }

  places
}
