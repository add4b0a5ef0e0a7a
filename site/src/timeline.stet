// When each row of a series happened. Rows needn't be evenly spaced.
import time
import ./heading { Countdown, countdown_named, is_large, plural, unit_counted }
import ./melody { ticks_per_row }
import ./number { DecimalMark, Number, without_end_zeros }
import ./school_year { SchoolYear, are_school_years }

part proofs/timeline

// What a stamp counts. Plain numbers are counted in millionths.
pub type Scale = numbers | days | months

// What the rows' labels are. Those that aren't times are only names, for rows that are a step
// apart.
pub type Labeling = times | school_years | names

pub const millionths = 1_000_000
const largest_stamp = 4_000_000_000_000_000_000  // The gap between two of these still fits an Int.
const days_per_year = 365.2425
const day_zero = time.Date { year: 2000, month: 1, day: 1 }

// If the times count down, each stamp is the negative of its number.
pub type Timeline {
  pub readonly stamps: List<Int>,
  pub readonly unit: Text,
  pub readonly countdown: Countdown? = none,
  pub readonly labeling: Labeling,
  pub readonly scale: Scale,
  pub readonly mark: DecimalMark = :point,
  // Where the whole series begins and ends, even if this is only a period of it.
  whole: Span,
}
  claim @stamps.size >= 2 and are_rising(@stamps)
  claim @countdown is none or @scale == :numbers
  claim every stamp in @stamps { -largest_stamp <= stamp <= largest_stamp }

spec fn are_rising(stamps: [Int]) -> Bool {
  every later in 0..stamps.size {
    every earlier in 0..later { stamps[earlier] < stamps[later] }
  }
}

pub fn Timeline.even(rows: Size, labeling: Labeling) -> Timeline {
  require 2 <= rows <= largest_stamp / millionths

  Timeline {
    stamps: List.filled_by(rows, row => (row + 1) * millionths),
    unit: "step",
    labeling,
    scale: :numbers,
    whole: Span { from: millionths, to: rows * millionths },
  }
}

// This is none unless the labels are all times of one kind, each later than the last.
pub fn Timeline.read(labels: [Text], heading: Str, mark: DecimalMark) -> Timeline? {
  require labels.size >= 2

  if not are_school_years(labels, heading) { return read_each(labels, heading, mark) }
  firsts = labels.filter_map(label => SchoolYear.read(label)).map(it => "{it.first}")
  years = try read_each(firsts, "Year", mark)
  Timeline { ..years, labeling: :school_years }
}

fn read_each(labels: [Text], heading: Str, mark: DecimalMark) -> Timeline? {
  require labels.size >= 2

  (scale, _) = try read_stamp(try labels.first(), mark)
  countdown = if scale == :numbers { countdown_of(labels, heading, mark) } else { none }
  var stamps = List<Int>()
  for label in labels {
    (kind, written) = try read_stamp(label, mark)
    stamp = if countdown is none { written } else { -written }
    if kind != scale or (stamps.last() is some(latest) and stamp <= latest) { return none }
    stamps.push(stamp)
  }

  whole = Span { from: stamps[0], to: stamps[stamps.size - 1] }
  unit = unit_of(scale, whole.from, whole.to, heading, countdown)
  Timeline { stamps, unit, countdown, labeling: :times, scale, mark, whole }
}

// Negative numbers already rise as time goes on, whatever their heading says.
fn countdown_of(labels: [Text], heading: Str, mark: DecimalMark) -> Countdown? {
  countdown = try countdown_named(heading)
  for label in labels {
    if (try Number.read(label, mark)).digits.sign() < 0 { return none }
  }

  countdown
}

pub fn is_time(label: Str, mark: DecimalMark) -> Bool { read_stamp(label, mark) is not none }

// Whether the labels are times in order, either way up.
pub fn are_times(labels: [Text], heading: Str, mark: DecimalMark) -> Bool {
  labels.size >= 2
    and [labels, labels.reversed()].any(order => Timeline.read(order, heading, mark) is not none)
}

// A month such as 2020-03 counts as a date.
pub fn is_date(label: Str) -> Bool { read_stamp(label, :point) is some((:days | :months, _)) }

pub fn are_dates_in_order(labels: [Text], heading: Str) -> Bool {
  labels.all(label => is_date(label))
    and not are_school_years(labels, heading)
    and are_times(labels, heading, :point)
}

pub fn day_stamp(date: time.Date) -> Int { time.days_between(day_zero, date) }

pub fn month_stamp(month: time.YearMonth) -> Int { Int(month.year) * 12 + month.month }

pub fn day_at(stamp: Int) -> time.Date {
  day_zero.plus_days(stamp) else panic("it's between two dates")
}

pub fn month_at(stamp: Int) -> time.YearMonth {
  time.YearMonth { year: (stamp - 1) / 12, month: (stamp - 1) % 12 + 1 }
}

fn read_stamp(label: Str, mark: DecimalMark) -> (Scale, Int)? {
  if time.Date.parse(label) is some(date) { return (:days, day_stamp(date)) }
  if time.YearMonth.parse(label) is some(month) { return (:months, month_stamp(month)) }

  stamp = try (try Number.read(label, mark)).in_units(-6).to_int()
  if -largest_stamp <= stamp <= largest_stamp { (:numbers, stamp) } else { none }
}

fn unit_of(scale: Scale, first: Int, last: Int, heading: Str, countdown: Countdown?) -> Text {
  (least, most) = if countdown is none { (first, last) } else { (-last, -first) }
  looks_like_years = least >= 1000 * millionths and most <= 3000 * millionths
  match scale {
    :days => if last - first > 1500 { "year" } else { "day" }
    :months => if last - first > 48 { "year" } else { "month" }
    :numbers => unit_counted(heading, countdown) else if looks_like_years { "year" } else { "step" }
  }
}

fn Timeline.stamps_per_unit(self) -> F64 {
  match @scale {
    :numbers => F64(millionths)
    :days => if @unit == "year" { days_per_year } else { 1.0 }
    :months => if @unit == "year" { 12.0 } else { 1.0 }
  }
}

pub fn Timeline.exact_stamps_per_unit(self) -> Number {
  Number.read("{@stamps_per_unit()}") else panic("each is a short decimal")
}

pub fn Timeline.units_between(self, first: Size, last: Size) -> F64 {
  F64(@stamps[last] - @stamps[first]) / @stamps_per_unit()
}

// The stamps at which a listen begins and ends. Its progress runs from 0 to 1 between them.
pub data Span { from: Int, to: Int }

pub fn Span.progress_at(self, stamp: Int) -> F64 { F64(stamp - @from) / F64(@to - @from) }

pub spec fn Timeline.is_within(self, span: Span) -> Bool {
  0 < span.to - span.from <= Int.max_value()
    and every stamp in @stamps { span.from <= stamp <= span.to }
}

pub fn Timeline.span(self) -> Span {
  claim @is_within(result)

  Span { from: @stamps[0], to: @stamps[@stamps.size - 1] }
}

// The stamps that are kept, including both ends. An end that's none is no limit.
pub data Period { from: Int? = none, to: Int? = none }

pub spec fn Period.has(self, stamp: Int) -> Bool {
  (if @from is some(from) { from <= stamp }) and (if @to is some(to) { stamp <= to })
}

// The first row in a period, and the row after its last.
pub fn Timeline.rows_in(self, period: Period) -> (Size, Size) {
  claim result.0 <= @stamps.size and result.1 <= @stamps.size
  claim every row, stamp in @stamps { period.has(stamp) == (result.0 <= row < result.1) }

  first = if period.from is some(from) { @stamps.partition_point(it => it < from) } else { 0 }
  end = if period.to is some(to) { @stamps.partition_point(it => it <= to) } else { @stamps.size }
  (first, end)
}

// Numbers keep their unit. That of dates and months goes by how long they last.
pub fn Timeline.slice(self, first: Size, end: Size) -> Timeline {
  require first + 2 <= end <= @stamps.size

  claim result.stamps == @stamps[first..end]

  unit = if @scale == :numbers {
    @unit
  } else {
    unit_of(@scale, @stamps[first], @stamps[end - 1], "", none)
  }

  Timeline { ..self, stamps: @stamps[first..end], unit }
}

// The unit in which the times count back to the present, if they do.
fn Timeline.units_back(self) -> Text? {
  some(:present(own_unit, _)) = @countdown else return none
  own_unit else plural(@unit)
}

// Two series share a clock if they count time in the same way, and overlap. Their periods go on
// sharing it, whether or not those overlap.
pub fn Timeline.span_with(self, other: Timeline) -> Span? {
  claim if result is some(shared) { @is_within(shared) and other.is_within(shared) }

  // "3000 years ago" is never played beside the year -3000.
  claim if result is not none {
    (@countdown is some(:present(_, _))) == (other.countdown is some(:present(_, _)))
  }

  (own, theirs) = (@span(), other.span())
  if @scale != other.scale or (@scale == :numbers and @unit != other.unit) { return none }
  if @units_back() != other.units_back() { return none }
  if @whole.to <= other.whole.from or other.whole.to <= @whole.from { return none }
  Span { from: min(own.from, theirs.from), to: max(own.to, theirs.to) }
}

pub fn Timeline.progress_of(self, row: Size, span: Span) -> F64 { span.progress_at(@stamps[row]) }

fn Timeline.row_reached(self, progress: F64, span: Span) -> Int {
  claim -1 <= result < @stamps.size
  claim if @is_within(span) and result >= 0 { @progress_of(result, span) <= progress }
  claim if @is_within(span) and result + 1 < @stamps.size {
    not (@progress_of(result + 1, span) <= progress)
  }

  @stamps.partition_point(stamp => span.progress_at(stamp) <= progress) - 1
}

// Which of `count` equal steps between two moments is nearest to `progress`.
fn nearest_step(progress: F64, from: F64, to: F64, count: Int) -> Int {
  claim 0 <= result <= count

  ((progress - from) / (to - from) * F64(count)).round().to_int_clamped(0, count)
}

// Before the series begins and after it ends, this is one tick outside it.
pub fn Timeline.position_at(self, progress: F64, span: Span) -> Int {
  last = @stamps.size - 1
  if progress < @progress_of(0, span) { return -1 }
  if progress > @progress_of(last, span) { return last * ticks_per_row + 1 }

  row = @row_reached(progress, span)
  if row == last { return last * ticks_per_row }
  (from, to) = (@progress_of(row, span), @progress_of(row + 1, span))
  row * ticks_per_row + nearest_step(progress, from, to, ticks_per_row)
}

// Instants divide time evenly, wherever the rows are. A timeline has at least this many, which is
// too fine to hear, and coarse enough that a row's progress rounds to that row's instant.
const fewest_instants = 1 << 45

fn Timeline.length(self) -> Int { @span().to - @span().from }

fn Timeline.instants_per_stamp(self) -> Int {
  claim result >= 1

  var count = 1
  while count * @length() < fewest_instants { count *= 2 }
  count
}

pub fn Timeline.instants_between(self, first: Size, last: Size) -> Int {
  (@stamps[last] - @stamps[first]) * @instants_per_stamp()
}

// The instants since the row `first`. Before that row this is -1, and it stops at the last.
pub fn Timeline.instants_since(self, first: Size, progress: F64, span: Span) -> Int {
  last = @stamps.size - 1
  (from, to) = (@progress_of(first, span), @progress_of(last, span))
  whole = @instants_between(first, last)
  if progress < from { return -1 }
  if progress >= to { return whole }
  nearest_step(progress, from, to, whole)
}

// The latest row that has been reached, some instants after the row `first`.
pub fn Timeline.row_after(self, first: Size, instants: Int) -> Size {
  reached = @stamps[first] + instants / @instants_per_stamp()
  @stamps.partition_point(stamp => stamp <= reached) - 1
}

// A label that counts down has no sign, except that 3000 BC is the year -3000.
pub fn Timeline.label_for(self, typed: Str, mark: DecimalMark) -> Text {
  countdown = @countdown else return typed
  unsigned = typed.replace("−", "-").strip_prefix("-") else typed.strip_prefix("+") else typed
  is_negative = countdown == :year_zero and Number.read(typed, mark)?.is_positive() == true
  if is_negative { "-{unsigned}" } else { unsigned }
}

pub fn Timeline.counts_back(self) -> Bool { @units_back() is not none }

// Whether a time has its unit after its number, as in "21 days ago" and "5 million years".
pub fn Timeline.has_unit_last(self) -> Bool { @counts_back() or is_large(@unit) }

// A number of this timeline's units in words, as in "week 12".
pub fn Timeline.with_unit(self, number: Str) -> Text {
  if not @has_unit_last() { return "{@unit} {number}" }
  some(:present(own_unit, ending)) = @countdown else return "{number} {@unit}"
  "{number} {own_unit else if number == "1" { @unit } else { plural(@unit) }} {ending}"
}

// Over fewer days than this, a date alone is too coarse to tell moments apart.
const fewest_plain_days = 100

// A stamp that counts numbers, written so that it can be typed back in.
pub fn Timeline.figure(self, stamp: Int) -> Text {
  sign = if stamp < 0 and not @counts_back() { "-" } else { "" }
  fraction = without_end_zeros((stamp.abs() % millionths).zero_pad(6))
  "{sign}{stamp.abs() / millionths}{if fraction == "" { "" } else { @mark.decimal }}{fraction}"
}

// The time at some moment of a listen, which may be outside this timeline if its clock is shared.
pub fn Timeline.time_at(self, progress: F64, span: Span) -> Text {
  require -largest_stamp <= span.from < span.to <= largest_stamp

  clock = Timeline { ..self, stamps: [span.from, span.to] }
  clock.time_after(0, clock.instants_since(0, progress, span), parts: 100)
}

// The time that's some instants after a row, and no later than the last.
pub fn Timeline.time_after(self, row: Size, instants: Int, parts: Int = 1000) -> Text {
  per_stamp = @instants_per_stamp()
  (stamp, rest) = (@stamps[row] + instants / per_stamp, instants % per_stamp)
  match @scale {
    :numbers => @with_unit(@figure(@rounded(stamp, parts)))
    :days => {
      date = day_at(stamp)
      minutes = rest * 24 * 60 / per_stamp
      if minutes == 0 or @length() >= fewest_plain_days { return "{date}" }
      "{date} {(minutes / 60).zero_pad(2)}:{(minutes % 60).zero_pad(2)}"
    }
    :months => {
      month = month_at(stamp)
      if rest == 0 { return "{month}" }
      "{month.first_day().with_day(1 + rest * month.last_day().day / per_stamp)}"
    }
  }
}

// Keeps enough places to tell that many parts of the timeline, and every whole unit.
fn Timeline.rounded(self, stamp: Int, parts: Int) -> Int {
  var step = millionths
  while step > 1 and step * parts > @length() { step /= 10 }
  (stamp + step / 2).floor_div(step) * step
}

// Whether two timelines have their rows at the same intervals, wherever each of them begins.
pub spec fn have_same_intervals(one: Timeline, other: Timeline) -> Bool {
  one.stamps.size == other.stamps.size and every row, stamp in one.stamps {
    stamp - one.stamps[0] == other.stamps[row] - other.stamps[0]
  }
}
