// What a heading says about the times below it.

const units: List<Text> = [
  "year", "quarter", "month", "week", "day", "hour", "minute", "second", "generation", "round",
  "square", "fold", "step",
]

fn plain_words(heading: Str) -> List<Text> {
  heading.lower_ascii().replace("(", " ").replace(")", " ").words().list().map(word => Text(word))
}

// Whether a heading names a time and nothing else, as "Year", "Date" and "Time (hours)" do.
pub fn is_time_heading(heading: Str) -> Bool {
  match plain_words(heading) {
    ["date" | "time"] => true
    [word] => units.has(word)
    ["time", ..] => unit_named(heading) is not none
    else => false
  }
}

// The unit that a heading such as "Time (hours)" names. "Cases per day" doesn't count days.
pub fn unit_named(heading: Str) -> Text? {
  for word in plain_words(heading) {
    if word == "per" { return none }
    unit = singular(word)
    if units.has(unit) { return unit }
  }

  none
}

// The word may be joined to another, as in "Year-month".
pub fn mentions_months(heading: Str) -> Bool {
  letters = heading.lower_ascii().bytes.map(byte => if byte is 'a'..='z' { byte } else { ' ' })
  letters.utf8_lossy().words().list().any(word => word is "month" | "months")
}

// What numbers count down to. Those that count back to the present keep the heading's last word,
// and its own words for a unit that isn't known here, such as "centuries".
pub type Countdown = year_zero | present(own_unit: Text?, ending: Text)

const gaps: List<Text> = ["[", "]", "\{", "}", "\u{a0}"]
const words_for_any_time: List<Text> = ["time", "date", "age", "cal", "in"]

// These leave out brackets of every kind.
fn bare_words(heading: Str) -> List<Text> {
  var spaced = Text(heading)
  for gap in gaps { spaced = spaced.replace(gap, " ") }
  plain_words(spaced)
}

pub fn countdown_named(heading: Str) -> Countdown? {
  words = bare_words(heading)
  match try words.last() {
    "bc" | "bce" => :year_zero
    "ago" => :present(own_unit_in(words[..words.size - 1]), "ago")
    "bp" => :present(own_unit_in(words[..words.size - 1]), "BP")
    else => none
  }
}

fn own_unit_in(words: [Text]) -> Text? {
  own = words.filter(word => not words_for_any_time.has(word)).join(" ")
  if own == "" or unit_named(own) is not none { none } else { own }
}

const multiples: List<Text> = ["thousand", "million", "billion"]

fn singular(word: Str) -> Text { word.strip_suffix("s") else word }

// A unit such as "million years", from "Million years" or "Age (millions of years)".
fn large_unit_in(words: [Text]) -> Text? {
  unit = try unit_named(words.join(" "))
  before = words[..try words.find_where(word => singular(word) == unit)]
  multiple = singular(try before.last_where(word => word != "of"))
  if multiples.has(multiple) { "{multiple} {unit}s" } else { none }
}

pub fn is_large(unit: Str) -> Bool { multiples.any(multiple => unit.starts_with(multiple)) }

pub fn plural(unit: Str) -> Text {
  if is_large(unit) { unit } else { "{unit}s" }
}

// The unit of the numbers under a heading. BC and BP mean years, unless it names something else.
pub fn unit_counted(heading: Str, countdown: Countdown?) -> Text? {
  words = bare_words(heading)
  if large_unit_in(words) is some(unit) { return unit }
  if countdown is none { return unit_named(heading) }
  if unit_named(words.join(" ")) is some(unit) { return unit }
  if countdown is some(:year_zero | :present(none, "BP")) { "year" } else { none }
}

// How many words at the start of a line are the times' heading, if only a space ends it. That's
// one, unless they're like "Million years" or "Years ago". "Year BC population" may be about
// Canada.
pub fn words_in_time_heading(words: [Text]) -> Size {
  at = words.find_where(word => unit_named(word) is not none) else return 1
  lead = bare_words(words[..at + 1].join(" "))
  if at > 0 and not (multiples.has(singular(lead[0])) and large_unit_in(lead) is not none) {
    return 1
  }

  next = words.get(at + 1) else return at + 1
  is_clear = words[at].lower_ascii().ends_with("s") or next.ends_with(")") or next.ends_with("]")
  if is_clear and countdown_named(next) is not none { at + 2 } else { at + 1 }
}
