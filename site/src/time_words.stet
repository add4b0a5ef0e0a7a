// Puts times into words, whether they're a row's or between two rows.
import ./heading { is_large, plural }
import ./melody { ticks_per_row }
import ./number { Number, without_end_zeros }
import ./time_kind { day_at, millionths, month_at }
import ./timeline { Span, Timeline }

// Whether a time has its unit after its number, as in "21 days ago" and "5 million years".
pub fn has_unit_last(timeline: Timeline) -> Bool {
  timeline.kind.counts_back() or is_large(timeline.unit())
}

// A number of the timeline's units, as in "week 12".
pub fn with_unit(timeline: Timeline, number: Str) -> Text {
  if timeline.kind is :numbers(unit, some(:present(own_unit, ending))) {
    return "{number} {own_unit else if number == "1" { unit } else { plural(unit) }} {ending}"
  }

  if has_unit_last(timeline) { "{number} {timeline.unit()}" } else { "{timeline.unit()} {number}" }
}

// A stamp that counts numbers, written so that it can be typed back in.
pub fn figure(timeline: Timeline, stamp: Int) -> Text {
  sign = if stamp < 0 and not timeline.kind.counts_back() { "-" } else { "" }
  fraction = without_end_zeros((stamp.abs() % millionths).zero_pad(6))
  point = if fraction == "" { "" } else { timeline.mark.decimal }
  "{sign}{stamp.abs() / millionths}{point}{fraction}"
}

// A row's label, with its unit if it's a time that's a bare number.
pub fn for_label(timeline: Timeline, label: Str) -> Text {
  is_bare =
    timeline.kind is :numbers(_, _) and (has_unit_last(timeline) or Number.read(label) is not none)
  if is_bare { with_unit(timeline, label) } else { label }
}

// "3000 to 1000" would read as going back in time, so times that count back are given in full.
pub fn for_range(timeline: Timeline, first: Str, last: Str) -> Text {
  if not timeline.kind.counts_back() { return "{first} to {last}" }
  "{for_label(timeline, first)} to {for_label(timeline, last)}"
}

// When steady addition rings or ends: some instants after the row `first`, and no later than the
// last row. A name is only given alone at its very instant, so this may be "May +1.00".
pub fn after_row(timeline: Timeline, labels: [Text], first: Size, instants: Int) -> Text {
  row = timeline.row_after(first, instants)
  rest = instants - timeline.instants_between(first, row)
  if rest == 0 { return for_label(timeline, labels[row]) }
  if timeline.kind == :names {
    return past_name(labels[row], F64(rest) / F64(timeline.instants_between(row, row + 1)))
  }

  after_stamp(timeline, timeline.span(), timeline.stamps[row], rest, 1000)
}

// Where the playhead is among names. Unlike `after_row`, this rounds to a hundredth of a step
// before it picks the name, so it gives "June" in place of "May +1.00".
pub fn among_names(names: [Text], position: Int) -> Text {
  hundredths = (position * 100 + ticks_per_row / 2) / ticks_per_row
  (name, part) = (names[hundredths / 100], hundredths % 100)
  if part == 0 { name } else { past_name(name, F64(part) / 100.0) }
}

// There's no label between "May" and "June", so that's given as a part of the step from May.
fn past_name(name: Str, part: F64) -> Text { "{name} +{part.to_fixed(2)}" }

// Where the playhead is among times. If its clock is shared, that may be outside the timeline's own
// rows, so this goes by the whole span of the listen.
pub fn on_clock(timeline: Timeline, span: Span, progress: F64) -> Text {
  after_stamp(timeline, span, span.from, span.instant_at(progress), 100)
}

// Over fewer days than this, a date alone is too coarse to tell moments apart.
const fewest_plain_days = 100

// The time that's some of the span's instants after a stamp. A number keeps enough places to tell
// that many `parts` of the span.
fn after_stamp(timeline: Timeline, span: Span, from: Int, instants: Int, parts: Int) -> Text {
  per_stamp = span.instants_per_stamp()
  (stamp, rest) = (from + instants / per_stamp, instants % per_stamp)
  match timeline.kind {
    :names | :numbers(_, _) | :school_years =>
      with_unit(timeline, figure(timeline, rounded(stamp, span, parts)))
    :days => {
      date = day_at(stamp)
      minutes = rest * 24 * 60 / per_stamp
      if minutes == 0 or span.length() >= fewest_plain_days { return "{date}" }
      "{date} {(minutes / 60).zero_pad(2)}:{(minutes % 60).zero_pad(2)}"
    }
    :months => {
      month = month_at(stamp)
      if rest == 0 { return "{month}" }
      "{month.first_day().with_day(1 + rest * month.last_day().day / per_stamp)}"
    }
  }
}

// This never rounds away a whole unit.
fn rounded(stamp: Int, span: Span, parts: Int) -> Int {
  var step = millionths
  while step > 1 and step * parts > span.length() { step /= 10 }
  (stamp + step / 2).floor_div(step) * step
}
