// When each row of a series happened. Rows needn't be evenly spaced.
import time
import ./melody { ticks_per_row }
import ./number { DecimalMark, Number }

// What a stamp counts. Plain numbers are counted in millionths.
type Scale = numbers | days | months

const millionths = 1_000_000
const largest_stamp = 4_000_000_000_000_000_000  // The gap between two of these still fits an Int.
const days_per_year = 365.2425
const day_zero = time.Date { year: 2000, month: 1, day: 1 }

const units: List<Text> = [
  "year", "quarter", "month", "week", "day", "hour", "minute", "second", "generation", "round",
  "square", "fold", "step",
]

pub type Timeline { pub readonly stamps: List<Int>, pub readonly unit: Text, scale: Scale }

pub fn Timeline.even(rows: Size) -> Timeline {
  Timeline {
    stamps: List.filled_by(rows, row => (row + 1) * millionths),
    unit: "step",
    scale: :numbers,
  }
}

// This is none unless the labels are all times of one kind, each later than the last.
pub fn Timeline.read(labels: [Text], heading: Str, mark: DecimalMark) -> Timeline? {
  (scale, _) = try read_stamp(try labels.first(), mark)
  var stamps = List<Int>()
  for label in labels {
    (kind, stamp) = try read_stamp(label, mark)
    if kind != scale or (stamps.last() is some(latest) and stamp <= latest) { return none }
    stamps.push(stamp)
  }

  Timeline { unit: unit_of(scale, stamps[0], stamps[stamps.size - 1], heading), stamps, scale }
}

pub fn is_time(label: Str, mark: DecimalMark) -> Bool { read_stamp(label, mark) is not none }

fn read_stamp(label: Str, mark: DecimalMark) -> (Scale, Int)? {
  if time.Date.parse(label) is some(date) { return (:days, time.days_between(day_zero, date)) }

  if time.YearMonth.parse(label) is some(month) {
    return (:months, Int(month.year) * 12 + month.month)
  }

  stamp = try (try Number.read(label, mark)).in_units(-6).to_int()
  if -largest_stamp <= stamp <= largest_stamp { (:numbers, stamp) } else { none }
}

// The unit that a heading such as "Time (hours)" names.
pub fn unit_named(heading: Str) -> Text? {
  plain = heading.lower_ascii().replace("(", " ").replace(")", " ")
  for word in plain.words() {
    unit = word.strip_suffix("s") else word
    if units.has(unit) { return unit }
  }

  none
}

fn unit_of(scale: Scale, first: Int, last: Int, heading: Str) -> Text {
  looks_like_years = first >= 1000 * millionths and last <= 3000 * millionths
  match scale {
    :days => if last - first > 1500 { "year" } else { "day" }
    :months => if last - first > 48 { "year" } else { "month" }
    :numbers => unit_named(heading) else if looks_like_years { "year" } else { "step" }
  }
}

fn Timeline.stamps_per_unit(self) -> F64 {
  match @scale {
    :numbers => F64(millionths)
    :days => if @unit == "year" { days_per_year } else { 1.0 }
    :months => if @unit == "year" { 12.0 } else { 1.0 }
  }
}

pub fn Timeline.exact_stamps_per_unit(self) -> Number {
  Number.read("{@stamps_per_unit()}") else panic("each is a short decimal")
}

pub fn Timeline.units_between(self, first: Size, last: Size) -> F64 {
  F64(@stamps[last] - @stamps[first]) / @stamps_per_unit()
}

pub fn Timeline.times(self) -> List<F64> {
  List.filled_by(@stamps.size, row => @units_between(0, row))
}

// The stamps at which a listen begins and ends. Its progress runs from 0 to 1 between them.
pub data Span { from: Int, to: Int }

pub fn Timeline.span(self) -> Span { Span { from: @stamps[0], to: @stamps[@stamps.size - 1] } }

// Two series share a clock if they count time in the same way, and overlap.
pub fn Timeline.span_with(self, other: Timeline) -> Span? {
  (own, theirs) = (@span(), other.span())
  if @scale != other.scale or (@scale == :numbers and @unit != other.unit) { return none }
  if own.to <= theirs.from or theirs.to <= own.from { return none }
  Span { from: min(own.from, theirs.from), to: max(own.to, theirs.to) }
}

pub fn Timeline.progress_of(self, row: Size, span: Span) -> F64 {
  F64(@stamps[row] - span.from) / F64(span.to - span.from)
}

// Before the series begins and after it ends, this is one tick outside it.
pub fn Timeline.position_at(self, progress: F64, span: Span) -> Int {
  last = @stamps.size - 1
  if progress < @progress_of(0, span) { return -1 }
  if progress > @progress_of(last, span) { return last * ticks_per_row + 1 }

  length = F64(span.to - span.from)
  row = @stamps.partition_point(stamp => F64(stamp - span.from) / length <= progress) - 1
  if row == last { return last * ticks_per_row }
  (from, to) = (@progress_of(row, span), @progress_of(row + 1, span))
  ticks = ((progress - from) / (to - from) * F64(ticks_per_row)).round()
  row * ticks_per_row + ticks.to_int_clamped(0, ticks_per_row)
}

// Instants divide time evenly, wherever the rows are. A timeline has at least this many, which is
// too fine to hear, and coarse enough that a row's progress rounds to that row's instant.
const fewest_instants = 1 << 45

fn Timeline.length(self) -> Int { @span().to - @span().from }

fn Timeline.instants_per_stamp(self) -> Int {
  var count = 1
  while count * @length() < fewest_instants { count *= 2 }
  count
}

pub fn Timeline.instants_between(self, first: Size, last: Size) -> Int {
  (@stamps[last] - @stamps[first]) * @instants_per_stamp()
}

// The instants since the row `first`. Before that row this is -1, and it stops at the last.
pub fn Timeline.instants_since(self, first: Size, progress: F64, span: Span) -> Int {
  last = @stamps.size - 1
  (from, to) = (@progress_of(first, span), @progress_of(last, span))
  whole = @instants_between(first, last)
  if progress < from { return -1 }
  if progress >= to { return whole }
  ((progress - from) / (to - from) * F64(whole)).round().to_int_clamped(0, whole)
}

// The latest row that has been reached, some instants after the row `first`.
pub fn Timeline.row_after(self, first: Size, instants: Int) -> Size {
  reached = @stamps[first] + instants / @instants_per_stamp()
  @stamps.partition_point(stamp => stamp <= reached) - 1
}

// Over fewer days than this, a date alone is too coarse to tell moments apart.
const fewest_plain_days = 100

// The time that's some instants after a row, and no later than the last.
pub fn Timeline.time_after(self, row: Size, instants: Int) -> Text {
  per_stamp = @instants_per_stamp()
  (stamp, rest) = (@stamps[row] + instants / per_stamp, instants % per_stamp)
  match @scale {
    :numbers => "{@unit} {F64(@rounded(stamp)) / F64(millionths)}"
    :days => {
      date = day_zero.plus_days(stamp) else panic("it's between two dates")
      minutes = rest * 24 * 60 / per_stamp
      if minutes == 0 or @length() >= fewest_plain_days { return "{date}" }
      "{date} {(minutes / 60).zero_pad(2)}:{(minutes % 60).zero_pad(2)}"
    }
    :months => {
      month = time.YearMonth { year: (stamp - 1) / 12, month: (stamp - 1) % 12 + 1 }
      if rest == 0 { return "{month}" }
      "{month.first_day().with_day(1 + rest * month.last_day().day / per_stamp)}"
    }
  }
}

// Keeps enough places to tell a thousandth of the timeline, and every whole unit.
fn Timeline.rounded(self, stamp: Int) -> Int {
  var step = millionths
  while step > 1 and step * 1000 > @length() { step /= 10 }
  (stamp + step / 2).floor_div(step) * step
}
