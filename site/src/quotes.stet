// Finds where quoted cells begin and end. The csv library would take a ditto mark for an opening
// quote, and refuses a whole table for one quote that's out of place.
import ./commas { words_of }

// A quoted cell begins with a quote that's at the start of a line, or follows one of a separator's
// characters.
pub fn opens_cell(text: [u8], at: Int, separator: [u8]) -> Bool {
  text[at] == '"' and (at == 0 or text[at - 1] == '\n' or separator.has(text[at - 1]))
}

// Whether a line has one, if it's CSV. A ditto mark that's the first of some words isn't one.
pub fn has_quoted_cell(line: Str) -> Bool {
  first = line.bytes.find('"') else return false
  for at in first..line.size {
    if opens_cell(line, at, ",") and (at > 0 or words_of(line)[0] != `"`) { return true }
  }

  false
}

// The quote that closes the one at `open`, which begins a cell in that column. `is_end` says
// whether the text has a separator or a line break at some place.
pub fn closing_quote(text: [u8], is_end: fn(Int) -> Bool, open: Int, column: Int) -> Int? {
  var close = open + 1 + try text[open + 1..].find('"')
  while text.get(close + 1) == '"' { close += 2 + try text[close + 2..].find('"') }

  last_break = text[open..close].find_last('\n')
  is_last = is_last_in_cell(text, is_end, close)
  is_alone = is_last and is_first_in_cell(text, is_end, close)

  // A quote that's alone in its cell is a ditto mark, unless it's like the first in `", or so"`.
  is_closed = if is_last_in_cell(text, is_end, open) {
    last_break is none and is_last and not is_alone
  } else if last_break is some(offset) {
    // A ditto mark mustn't close a cell that was left open, but a cell may end in a line break.
    is_last and not (is_alone and is_a_row(text, is_end, open + offset + 1, column))
  } else {
    true
  }

  if is_closed { close } else { none }
}

// Whether the line at `start` is a row that reaches that column, and not the end of a quoted cell.
fn is_a_row(text: [u8], is_end: fn(Int) -> Bool, start: Int, column: Int) -> Bool {
  line = text[start..].cut('\n').0
  var separators = 0
  for at in start..start + line.size {
    if is_end(at) { separators += 1 }
  }

  not line.starts_with(`"`) and separators >= column
}

const spaces = ascii_set(" ")

fn is_first_in_cell(text: [u8], is_end: fn(Int) -> Bool, at: Int) -> Bool {
  start = text[..at].trim_end_chars(spaces).size
  start == 0 or is_end(start - 1)
}

pub fn is_last_in_cell(text: [u8], is_end: fn(Int) -> Bool, at: Int) -> Bool {
  after = text.skip(at + 1, spaces)
  after == text.size or is_end(after)
}
