// When each row of a series happened. Rows needn't be evenly spaced.
import ./heading { is_large, plural }
import ./melody { ticks_per_row }
import ./number { DecimalMark, Number, without_end_zeros }
import ./time_kind { TimeKind, day_at, largest_stamp, millionths, month_at }

part proofs/timeline

pub type Timeline {
  pub readonly stamps: List<Int>,
  pub readonly kind: TimeKind,
  pub readonly mark: DecimalMark,
  // Where the whole series begins and ends, even if this is only a period of it.
  whole: Span,
}
  claim @stamps.size >= 2 and are_rising(@stamps)
  claim every stamp in @stamps { -largest_stamp <= stamp <= largest_stamp }

pub spec fn are_rising(stamps: [Int]) -> Bool {
  every later in 0..stamps.size {
    every earlier in 0..later { stamps[earlier] < stamps[later] }
  }
}

pub fn Timeline.new(take stamps: List<Int>, take kind: TimeKind, mark: DecimalMark) -> Timeline {
  proved require stamps.size >= 2 and are_rising(stamps)
  proved require every stamp in stamps { -largest_stamp <= stamp <= largest_stamp }

  whole = Span { from: stamps[0], to: stamps[stamps.size - 1] }
  Timeline { stamps, kind, mark, whole }
}

pub fn Timeline.even(rows: Size, take kind: TimeKind) -> Timeline {
  require 2 <= rows <= largest_stamp / millionths

  Timeline(List.filled_by(rows, row => (row + 1) * millionths), kind, :point)
}

pub fn Timeline.unit(self) -> Text { @kind.unit(@length()) }

fn Timeline.stamps_per_unit(self) -> F64 { @kind.stamps_per_unit(@length()) }

pub fn Timeline.exact_stamps_per_unit(self) -> Number {
  Number.read("{@stamps_per_unit()}") else panic("each is a short decimal")
}

pub fn Timeline.units_between(self, first: Size, last: Size) -> F64 {
  F64(@stamps[last] - @stamps[first]) / @stamps_per_unit()
}

// The stamps at which a listen begins and ends. Its progress runs from 0 to 1 between them.
pub data Span { from: Int, to: Int }

pub fn Span.progress_at(self, stamp: Int) -> F64 { F64(stamp - @from) / F64(@to - @from) }

pub spec fn Timeline.is_within(self, span: Span) -> Bool {
  0 < span.to - span.from <= Int.max_value()
    and every stamp in @stamps { span.from <= stamp <= span.to }
}

pub fn Timeline.span(self) -> Span {
  claim @is_within(result)

  Span { from: @stamps[0], to: @stamps[@stamps.size - 1] }
}

// The stamps that are kept, including both ends. An end that's none is no limit.
pub data Period { from: Int? = none, to: Int? = none }

pub spec fn Period.has(self, stamp: Int) -> Bool {
  (if @from is some(from) { from <= stamp }) and (if @to is some(to) { stamp <= to })
}

// The first row in a period, and the row after its last.
pub fn Timeline.rows_in(self, period: Period) -> (Size, Size) {
  claim result.0 <= @stamps.size and result.1 <= @stamps.size
  claim every row, stamp in @stamps { period.has(stamp) == (result.0 <= row < result.1) }

  first = if period.from is some(from) { @stamps.partition_point(it => it < from) } else { 0 }
  end = if period.to is some(to) { @stamps.partition_point(it => it <= to) } else { @stamps.size }
  (first, end)
}

pub fn Timeline.slice(self, first: Size, end: Size) -> Timeline {
  require first + 2 <= end <= @stamps.size

  claim result.stamps == @stamps[first..end]

  Timeline { ..self, stamps: @stamps[first..end] }
}

// Two series share a clock if they count time in the same way, and overlap. Their periods go on
// sharing it, whether or not those overlap.
pub fn Timeline.span_with(self, other: Timeline) -> Span? {
  claim if result is some(shared) { @is_within(shared) and other.is_within(shared) }

  // "3000 years ago" is never played beside the year -3000.
  claim if result is not none { @kind.counts_back() == other.kind.counts_back() }

  (own, theirs) = (@span(), other.span())
  if @kind.counting() != other.kind.counting() { return none }
  if @whole.to <= other.whole.from or other.whole.to <= @whole.from { return none }
  Span { from: min(own.from, theirs.from), to: max(own.to, theirs.to) }
}

pub fn Timeline.progress_of(self, row: Size, span: Span) -> F64 { span.progress_at(@stamps[row]) }

fn Timeline.row_reached(self, progress: F64, span: Span) -> Int {
  claim -1 <= result < @stamps.size
  claim if @is_within(span) and result >= 0 { @progress_of(result, span) <= progress }
  claim if @is_within(span) and result + 1 < @stamps.size {
    not (@progress_of(result + 1, span) <= progress)
  }

  @stamps.partition_point(stamp => span.progress_at(stamp) <= progress) - 1
}

// Which of `count` equal steps between two moments is nearest to `progress`.
fn nearest_step(progress: F64, from: F64, to: F64, count: Int) -> Int {
  claim 0 <= result <= count

  ((progress - from) / (to - from) * F64(count)).round().to_int_clamped(0, count)
}

// Before the series begins and after it ends, this is one tick outside it.
pub fn Timeline.position_at(self, progress: F64, span: Span) -> Int {
  last = @stamps.size - 1
  if progress < @progress_of(0, span) { return -1 }
  if progress > @progress_of(last, span) { return last * ticks_per_row + 1 }

  row = @row_reached(progress, span)
  if row == last { return last * ticks_per_row }
  (from, to) = (@progress_of(row, span), @progress_of(row + 1, span))
  row * ticks_per_row + nearest_step(progress, from, to, ticks_per_row)
}

// Instants divide time evenly, wherever the rows are. A timeline has at least this many, which is
// too fine to hear, and coarse enough that a row's progress rounds to that row's instant.
const fewest_instants = 1 << 45

fn Timeline.length(self) -> Int { @span().to - @span().from }

fn Timeline.instants_per_stamp(self) -> Int {
  claim result >= 1

  var count = 1
  while count * @length() < fewest_instants { count *= 2 }
  count
}

pub fn Timeline.instants_between(self, first: Size, last: Size) -> Int {
  (@stamps[last] - @stamps[first]) * @instants_per_stamp()
}

// The instants since the row `first`. Before that row this is -1, and it stops at the last.
pub fn Timeline.instants_since(self, first: Size, progress: F64, span: Span) -> Int {
  last = @stamps.size - 1
  (from, to) = (@progress_of(first, span), @progress_of(last, span))
  whole = @instants_between(first, last)
  if progress < from { return -1 }
  if progress >= to { return whole }
  nearest_step(progress, from, to, whole)
}

// The latest row that has been reached, some instants after the row `first`.
pub fn Timeline.row_after(self, first: Size, instants: Int) -> Size {
  reached = @stamps[first] + instants / @instants_per_stamp()
  @stamps.partition_point(stamp => stamp <= reached) - 1
}

// Whether a time has its unit after its number, as in "21 days ago" and "5 million years".
pub fn Timeline.has_unit_last(self) -> Bool { @kind.counts_back() or is_large(@unit()) }

// A number of this timeline's units in words, as in "week 12".
pub fn Timeline.with_unit(self, number: Str) -> Text {
  if @kind is :numbers(unit, some(:present(own_unit, ending))) {
    return "{number} {own_unit else if number == "1" { unit } else { plural(unit) }} {ending}"
  }

  if @has_unit_last() { "{number} {@unit()}" } else { "{@unit()} {number}" }
}

// Over fewer days than this, a date alone is too coarse to tell moments apart.
const fewest_plain_days = 100

// A stamp that counts numbers, written so that it can be typed back in.
pub fn Timeline.figure(self, stamp: Int) -> Text {
  sign = if stamp < 0 and not @kind.counts_back() { "-" } else { "" }
  fraction = without_end_zeros((stamp.abs() % millionths).zero_pad(6))
  "{sign}{stamp.abs() / millionths}{if fraction == "" { "" } else { @mark.decimal }}{fraction}"
}

// The time at some moment of a listen, which may be outside this timeline if its clock is shared.
pub fn Timeline.time_at(self, progress: F64, span: Span) -> Text {
  require -largest_stamp <= span.from < span.to <= largest_stamp

  clock = Timeline { ..self, stamps: [span.from, span.to] }
  clock.time_after(0, clock.instants_since(0, progress, span), parts: 100)
}

// The time that's some instants after a row, and no later than the last.
pub fn Timeline.time_after(self, row: Size, instants: Int, parts: Int = 1000) -> Text {
  per_stamp = @instants_per_stamp()
  (stamp, rest) = (@stamps[row] + instants / per_stamp, instants % per_stamp)
  match @kind {
    :names | :numbers(_, _) | :school_years => @with_unit(@figure(@rounded(stamp, parts)))
    :days => {
      date = day_at(stamp)
      minutes = rest * 24 * 60 / per_stamp
      if minutes == 0 or @length() >= fewest_plain_days { return "{date}" }
      "{date} {(minutes / 60).zero_pad(2)}:{(minutes % 60).zero_pad(2)}"
    }
    :months => {
      month = month_at(stamp)
      if rest == 0 { return "{month}" }
      "{month.first_day().with_day(1 + rest * month.last_day().day / per_stamp)}"
    }
  }
}

// Keeps enough places to tell that many parts of the timeline, and every whole unit.
fn Timeline.rounded(self, stamp: Int, parts: Int) -> Int {
  var step = millionths
  while step > 1 and step * parts > @length() { step /= 10 }
  (stamp + step / 2).floor_div(step) * step
}

// Whether two timelines have their rows at the same intervals, wherever each of them begins.
pub spec fn have_same_intervals(one: Timeline, other: Timeline) -> Bool {
  one.stamps.size == other.stamps.size and every row, stamp in one.stamps {
    stamp - one.stamps[0] == other.stamps[row] - other.stamps[0]
  }
}
