// Tells the commas that separate cells from those that are in a number or its footnote.
import unicode
import ./number { DecimalMark, Number }

// "Q1,100" is a label and a value among others like it, but "c.1,200" is a number among numbers.
pub fn are_cut_by_commas(lines: [Text]) -> Bool {
  if lines.any(line => commas_in(line, :point) == :separate) { return true }
  doubtful = lines.count(line => may_have_separator(line, :point))
  doubtful > 0 and doubtful > lines.count(line => has_plain_number(line))
}

fn has_plain_number(line: Str) -> Bool {
  not may_have_separator(line, :point) and words_of(line).any(word => Number.read(word) is not none)
}

pub fn may_have_separator(line: Str, mark: DecimalMark) -> Bool {
  commas_in(line, mark) != :separate_nothing
}

// A comma inside "1,200" doesn't separate anything, whatever marks are around that number, and one
// before a space is left to that space. Those in "Q1,100" and "7(1,2)" may or may not.
type Commas = separate_nothing | may_separate | separate

fn commas_in(line: Str, mark: DecimalMark) -> Commas {
  var found = Commas.separate_nothing
  for word in words_of(with_empty_footnotes(line)) {
    if not word.has(',') or Number.read(word, mark) is not none { continue }
    (before, after) = around_number(word, mark) else return :separate
    is_name = before.char_list().any(it => it == '#' or unicode.is_letter(it))
    if before.has(',') or (before.ends_with(".") and not is_name) { return :separate }
    if after.has(',') and not is_footnote(after) { return :separate }
    if is_name or after.has(',') { found = :may_separate }
  }

  found
}

const footnote_marks = "*†‡[(⁰¹²³⁴⁵⁶⁷⁸⁹"

pub fn is_footnote(text: Str) -> Bool {
  text != "" and footnote_marks.contains(text.first_chars(1))
}

// The figures and commas in "9,600[1,2]" are no part of a table. Those in "[1,2,4]" may be.
fn with_empty_footnotes(line: Str) -> Text {
  (start, some(rest)) = line.cut('[') else return line
  if start == "" and rest.ends_with("]") and not rest.has('[') { return line }
  parts = rest.split('[').list().map(part => part.cut(']').1.map(it => "]{it}") else Text(part))
  "{start}[{parts.join("[")}"
}

const number_parts = ascii_set("0123456789,.")

// What's on each side of a word's first number, such as the "($" and ")" of "($3,100)".
fn around_number(word: Str, mark: DecimalMark) -> (Str, Str)? {
  first = try word.bytes.find_where(byte => byte.is_digit())
  number = word.bytes[first..].span(number_parts).as_str().trim_end_chars(ascii_set(",."))
  if Number.read(number, mark) is none { return none }
  (word.first_bytes(first), word.last_bytes(word.size - first - number.size))
}

// Leaves off the comma that ends a word.
pub fn words_of(line: Str) -> List<Text> {
  line.words().list().map(word => Text(word.strip_suffix(",") else word))
}
