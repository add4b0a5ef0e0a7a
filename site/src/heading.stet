// What a heading says about the times below it.

const units: List<Text> = [
  "year", "quarter", "month", "week", "day", "hour", "minute", "second", "generation", "round",
  "square", "fold", "step",
]

fn plain_words(heading: Str) -> List<Text> {
  heading.lower_ascii().replace("(", " ").replace(")", " ").words().list().map(word => Text(word))
}

// Whether a heading names a time and nothing else, as "Year", "Date" and "Time (hours)" do.
pub fn is_time_heading(heading: Str) -> Bool {
  match plain_words(heading) {
    ["date" | "time"] => true
    [word] => units.has(word)
    ["time", ..] => unit_named(heading) is not none
    else => false
  }
}

// The unit that a heading such as "Time (hours)" names. "Cases per day" doesn't count days.
pub fn unit_named(heading: Str) -> Text? {
  for word in plain_words(heading) {
    if word == "per" { return none }
    unit = word.strip_suffix("s") else word
    if units.has(unit) { return unit }
  }

  none
}

// What numbers count down to. Those that count back to the present keep the heading's last word,
// and its own words for a unit that isn't known here, such as "centuries".
pub type Countdown = year_zero | present(own_unit: Text?, ending: Text)

const gaps: List<Text> = ["[", "]", "\{", "}", "\u{a0}"]
const words_for_any_time: List<Text> = ["time", "date", "age", "cal", "in"]

// These leave out brackets of every kind.
fn bare_words(heading: Str) -> List<Text> {
  var spaced = Text(heading)
  for gap in gaps { spaced = spaced.replace(gap, " ") }
  plain_words(spaced)
}

pub fn countdown_named(heading: Str) -> Countdown? {
  words = bare_words(heading)
  match try words.last() {
    "bc" | "bce" => :year_zero
    "ago" => :present(own_unit_in(words[..words.size - 1]), "ago")
    "bp" => :present(own_unit_in(words[..words.size - 1]), "BP")
    else => none
  }
}

fn own_unit_in(words: [Text]) -> Text? {
  own = words.filter(word => not words_for_any_time.has(word)).join(" ")
  if own == "" or unit_named(own) is not none { none } else { own }
}

// The unit of the numbers under a heading. BC and BP mean years, unless it names something else.
pub fn unit_counted(heading: Str, countdown: Countdown?) -> Text? {
  if countdown is none { return unit_named(heading) }
  if unit_named(bare_words(heading).join(" ")) is some(unit) { return unit }
  if countdown is some(:year_zero | :present(none, "BP")) { "year" } else { none }
}
