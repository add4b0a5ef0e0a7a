// A table that's typed with a comma and a space between its cells.
import ./cells { typed_commas }
import ./commas { may_have_separator }
import ./number { DecimalMark, Number }

// Other text may have such a comma too, in a heading or a remark, or at the end of each line.
pub fn fits(lines: [Text], mark: DecimalMark) -> Bool {
  rests = lines
    .map(line => parts_of(line))
    .filter(parts => not are_blank(parts))
    .map(parts => after_label(parts, mark))
  if rests.size < 2 or rests.all(parts => are_blank(parts)) { return false }
  if rests.count(parts => not parts.is_empty()) * 2 > rests.size { return true }

  // Most of its rows may be just a label.
  not rests[0].is_empty()
    and rests[1..].any(parts => parts.any(part => Number.read(part, mark) is not none))
}

// What's between a line's separators, with any quotes still on.
fn parts_of(line: Str) -> List<Text> {
  var parts = List<Text>(), start = 0
  for at in typed_commas(line) {
    parts.push(line.bytes[start..at].utf8_lossy())
    start = at + 1
  }

  parts.push(line.last_bytes(line.size - start))
  parts
}

fn are_blank(parts: [Text]) -> Bool { parts.all(part => part.is_blank()) }

// A line that begins as CSV does has nothing here.
fn after_label(parts: [Text], mark: DecimalMark) -> List<Text> {
  if parts.size < 2 or may_have_separator(parts[0], mark) { [] } else { parts[1..] }
}

pub fn cut(lines: [Text], mark: DecimalMark) -> List<List<Text>> {
  var rows = cells.cut(lines, :comma_and_space)

  // A row is short of cells if a space was left out, as in "1850,170".
  width = rows.map(row => row.size).max() else 0
  if not rows.any(row => row.size < width and may_have_separator(row[0], mark)) { return rows }
  for edit row in rows {
    if row.size < width and row[0].has(',') { row = cells.cut(row[..1], :comma)[0] + row[1..] }
  }

  rows
}
