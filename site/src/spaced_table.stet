// Cuts a table that has only spaces between its cells, though a cell may have spaces of its own.
import ./commas { is_footnote, words_of }
import ./heading { words_in_time_heading }
import ./labels { are_dates_in_order, is_date }
import ./number { DecimalMark, Number }

pub fn cut(lines: [Text], mark: DecimalMark) -> List<List<Text>> {
  var rows = lines.map(line => words_of(line))
  filled = rows.count(words => words.size > 0)
  if rows.count(words => words.size > 1) * 2 <= filled {
    return rows.map(words => List<Text>.filled(1, words.join(" ")))
  }

  // A label such as "Day 1" has spaces of its own, so there only the last word is a value.
  worded = rows.count(words => words is [first, ..] and Number.read(first, mark) is none)
  if worded * 2 > filled and not has_columns_after_dates(rows) {
    return labels_and_values(rows, mark)
  }

  // A heading such as "Year Town population" may have more words than there are columns.
  width = rows[1..].map(words => words.size).max() else rows[0].size
  if rows[0].size > width > 1 {
    taken = words_in_time_heading(rows[0][..rows[0].size - width + 1])
    rows[0] = [rows[0][..taken].join(" ")] + rows[0][taken..]
  }

  rows.map(words => joined_from(max(width - 1, 0), words))
}

// A date may be only part of a label, as in "2020-03-01 09:00", unless the rest has its own
// heading.
fn has_columns_after_dates(rows: [List<Text>]) -> Bool {
  (top, below) = (rows[0], rows[1..].filter(words => words.size > 0))
  top.size > 2
    and not is_date(top[0])
    and below.count(words => words.size == top.size) * 2 > below.size
    and are_dates_in_order(below.map(words => words[0]).filter(word => is_date(word)), top[0])
}

// "Day 3" has no value if another row's label is "Day 4", and nor has "Feb 2020" beside "Jan 2020".
fn labels_and_values(rows: [List<Text>], mark: DecimalMark) -> List<List<Text>> {
  filled = rows.filter(words => words.size > 1 and not is_remark(words[words.size - 1]))
  labels = Set.of(filled.flat_map(words => likenesses(words[..words.size - 1], mark)))
  rows.map(words => {
    if words.size < 2 { return words }
    if likenesses(words, mark).any(it => labels.has(it)) { return [words.join(" ")] }
    [words[..words.size - 1].join(" "), words[words.size - 1]]
  })
}

// What comes before a footnote or a quote may be a value, and not the end of a label.
fn is_remark(word: Str) -> Bool { is_footnote(word) or word.starts_with(`"`) }

// Longer lines aren't compared, since the work grows with the square of their length.
const most_label_words = 6

// A label that ends in a number, with a blank for each word that may change from row to row. That's
// any word if it ends in a year, and otherwise just the number, so "Start 1" isn't like "Day 1".
fn likenesses(words: [Text], mark: DecimalMark) -> List<Text> {
  if not (2 <= words.size <= most_label_words) { return [] }
  last = words.size - 1
  if Number.read(words[last], mark) is none { return [] }
  blanks = if words[last].size == 4 { List.filled_by(words.size, at => at) } else { [last] }
  blanks.map(at => "{words[..at].join(" ")}\t{words[at + 1..].join(" ")}")
}

fn joined_from(column: Size, words: [Text]) -> List<Text> {
  if words.size <= column { return words }
  words[..column] + [words[column..].join(" ")]
}
