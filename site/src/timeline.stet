// When each row of a series happened. Rows needn't be evenly spaced.
import ./melody { ticks_per_row }
import ./number { DecimalMark, Number }
import ./time_kind { TimeKind, largest_stamp, millionths }

part proofs/timeline

pub type Timeline {
  pub readonly stamps: List<Int>,
  pub readonly kind: TimeKind,
  pub readonly mark: DecimalMark,
  // Where the whole series begins and ends, even if this is only a period of it.
  whole: Span,
}
  claim @stamps.size >= 2 and are_rising(@stamps)
  claim every stamp in @stamps { -largest_stamp <= stamp <= largest_stamp }

pub spec fn are_rising(stamps: [Int]) -> Bool {
  every later in 0..stamps.size {
    every earlier in 0..later { stamps[earlier] < stamps[later] }
  }
}

pub fn Timeline.new(take stamps: List<Int>, take kind: TimeKind, mark: DecimalMark) -> Timeline {
  proved require stamps.size >= 2 and are_rising(stamps)
  proved require every stamp in stamps { -largest_stamp <= stamp <= largest_stamp }

  whole = Span { from: stamps[0], to: stamps[stamps.size - 1] }
  Timeline { stamps, kind, mark, whole }
}

pub fn Timeline.even(rows: Size, take kind: TimeKind) -> Timeline {
  require 2 <= rows <= largest_stamp / millionths

  Timeline(List.filled_by(rows, row => (row + 1) * millionths), kind, :point)
}

pub fn Timeline.unit(self) -> Text { @kind.unit(@span().length()) }

fn Timeline.stamps_per_unit(self) -> F64 { @kind.stamps_per_unit(@span().length()) }

pub fn Timeline.exact_stamps_per_unit(self) -> Number {
  Number.read("{@stamps_per_unit()}") else panic("each is a short decimal")
}

pub fn Timeline.units_between(self, first: Size, last: Size) -> F64 {
  F64(@stamps[last] - @stamps[first]) / @stamps_per_unit()
}

// The stamps at which a listen begins and ends. Its progress runs from 0 to 1 between them.
pub data Span { from: Int, to: Int }

pub fn Span.length(self) -> Int { @to - @from }

pub fn Span.progress_at(self, stamp: Int) -> F64 { F64(stamp - @from) / F64(@to - @from) }

pub spec fn Timeline.is_within(self, span: Span) -> Bool {
  0 < span.to - span.from <= Int.max_value()
    and every stamp in @stamps { span.from <= stamp <= span.to }
}

pub fn Timeline.span(self) -> Span {
  claim @is_within(result)

  Span { from: @stamps[0], to: @stamps[@stamps.size - 1] }
}

// The stamps that are kept, including both ends. An end that's none is no limit.
pub data Period { from: Int? = none, to: Int? = none }

pub spec fn Period.has(self, stamp: Int) -> Bool {
  (if @from is some(from) { from <= stamp }) and (if @to is some(to) { stamp <= to })
}

// The first row in a period, and the row after its last.
pub fn Timeline.rows_in(self, period: Period) -> (Size, Size) {
  claim result.0 <= @stamps.size and result.1 <= @stamps.size
  claim every row, stamp in @stamps { period.has(stamp) == (result.0 <= row < result.1) }

  first = if period.from is some(from) { @stamps.partition_point(it => it < from) } else { 0 }
  end = if period.to is some(to) { @stamps.partition_point(it => it <= to) } else { @stamps.size }
  (first, end)
}

pub fn Timeline.slice(self, first: Size, end: Size) -> Timeline {
  require first + 2 <= end <= @stamps.size

  claim result.stamps == @stamps[first..end]

  Timeline { ..self, stamps: @stamps[first..end] }
}

// Two series share a clock if they count time in the same way, and overlap. Their periods go on
// sharing it, whether or not those overlap.
pub fn Timeline.span_with(self, other: Timeline) -> Span? {
  claim if result is some(shared) { @is_within(shared) and other.is_within(shared) }

  // "3000 years ago" is never played beside the year -3000.
  claim if result is not none {
    (@kind is :numbers(_, some(:present(_, _))))
      == (other.kind is :numbers(_, some(:present(_, _))))
  }

  (own, theirs) = (@span(), other.span())
  if @kind.counting() != other.kind.counting() { return none }
  if @whole.to <= other.whole.from or other.whole.to <= @whole.from { return none }
  Span { from: min(own.from, theirs.from), to: max(own.to, theirs.to) }
}

pub fn Timeline.progress_of(self, row: Size, span: Span) -> F64 { span.progress_at(@stamps[row]) }

fn Timeline.row_reached(self, progress: F64, span: Span) -> Int {
  claim -1 <= result < @stamps.size
  claim if @is_within(span) and result >= 0 { @progress_of(result, span) <= progress }
  claim if @is_within(span) and result + 1 < @stamps.size {
    not (@progress_of(result + 1, span) <= progress)
  }

  @stamps.partition_point(stamp => span.progress_at(stamp) <= progress) - 1
}

// Which of `count` equal steps between two moments is nearest to `progress`.
fn nearest_step(progress: F64, from: F64, to: F64, count: Int) -> Int {
  claim 0 <= result <= count

  ((progress - from) / (to - from) * F64(count)).round().to_int_clamped(0, count)
}

// Before the series begins and after it ends, this is one tick outside it.
pub fn Timeline.position_at(self, progress: F64, span: Span) -> Int {
  last = @stamps.size - 1
  if progress < @progress_of(0, span) { return -1 }
  if progress > @progress_of(last, span) { return last * ticks_per_row + 1 }

  row = @row_reached(progress, span)
  if row == last { return last * ticks_per_row }
  (from, to) = (@progress_of(row, span), @progress_of(row + 1, span))
  row * ticks_per_row + nearest_step(progress, from, to, ticks_per_row)
}

// Instants divide time evenly, wherever the rows are. A span has at least this many, which is too
// fine to hear, and coarse enough that a row's progress rounds to that row's instant.
const fewest_instants = 1 << 45

pub fn Span.instants_per_stamp(self) -> Int {
  require @from < @to

  claim result >= 1

  var count = 1
  while count * @length() < fewest_instants { count *= 2 }
  count
}

pub fn Span.instant_at(self, progress: F64) -> Int {
  whole = @length() * @instants_per_stamp()
  if progress >= 1.0 { whole } else { nearest_step(progress, 0.0, 1.0, whole) }
}

pub fn Timeline.instants_between(self, first: Size, last: Size) -> Int {
  (@stamps[last] - @stamps[first]) * @span().instants_per_stamp()
}

// The instants since the row `first`. Before that row this is -1, and it stops at the last.
pub fn Timeline.instants_since(self, first: Size, progress: F64, span: Span) -> Int {
  last = @stamps.size - 1
  (from, to) = (@progress_of(first, span), @progress_of(last, span))
  whole = @instants_between(first, last)
  if progress < from { return -1 }
  if progress >= to { return whole }
  nearest_step(progress, from, to, whole)
}

// The latest row that has been reached, some instants after the row `first`.
pub fn Timeline.row_after(self, first: Size, instants: Int) -> Size {
  reached = @stamps[first] + instants / @span().instants_per_stamp()
  @stamps.partition_point(stamp => stamp <= reached) - 1
}

// Whether two timelines have their rows at the same intervals, wherever each of them begins.
pub spec fn have_same_intervals(one: Timeline, other: Timeline) -> Bool {
  one.stamps.size == other.stamps.size and every row, stamp in one.stamps {
    stamp - one.stamps[0] == other.stamps[row] - other.stamps[0]
  }
}
