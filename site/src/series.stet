// A series that can be played.
import big { Integer, power }
import ./addition
import ./average { Rows }
import ./height { Fraction, exact, is_positive, starting_row }
import ./number { Number, are_whole_in, exact_units }
import ./time_words
import ./timeline { Period, Timeline }

// A row's real value is its entry in `values`, times 10^exponent, over `divisor`. All the rows
// share that factor, so the sound can ignore it.
pub type Series {
  pub readonly name: Text,
  pub readonly labels: List<Text>,
  pub readonly timeline: Timeline,
  pub readonly values: List<Integer?>,
  // Steady addition is a straight line between its rows too. Any other series glides between them.
  pub readonly is_straight: Bool = false,
  // The values are averages, or steady addition through them.
  pub readonly is_averaged: Bool = false,
  exponent: Int,
  divisor: Integer,
}
  claim @values.size == @timeline.stamps.size

pub fn Series.new(name: Str, labels: [Text], timeline: Timeline, numbers: [Number?]) -> Series {
  require labels.size == numbers.size, timeline.stamps.size == numbers.size

  // No digit is lost, however far apart the numbers are in size.
  claim are_whole_in(numbers, result.exponent)
  claim result.values.size == numbers.size and every row, number in numbers {
    exact(result.values[row]) == exact_units(number, result.exponent)
      and (result.values[row] is none) == (number is none)
  }

  claim result.timeline == timeline and not result.is_straight

  exponent = numbers.filter_map(number => number?.exponent).min() else 0
  values = numbers.map(number => number?.in_units(exponent))
  Series { name, labels, timeline, values, exponent, divisor: Integer.from_int(1) }
}

pub fn Series.when(self, row: Size) -> Text { time_words.for_label(@timeline, @labels[row]) }

pub fn Series.range_text(self, first: Size, last: Size) -> Text {
  time_words.for_range(@timeline, @labels[first], @labels[last])
}

pub fn Series.when_after(self, first: Size, instants: Int) -> Text {
  time_words.after_row(@timeline, @labels, first, instants)
}

pub fn Series.value_at(self, row: Size) -> Number? {
  Number { digits: try @values[row], exponent: @exponent }.over(@divisor)
}

// How many times as large the value at `row` is as the one at `base`.
pub fn Series.ratio(self, row: Size, base: Size) -> Number? {
  if not is_positive(@values[row]) or not is_positive(@values[base]) { return none }
  Number { digits: try @values[row] }.over(try @values[base])
}

// How much is added in a unit of time, from the row `first` to the last.
pub fn Series.gain_from(self, first: Size) -> Number? {
  last = @values.size - 1
  gain = Number { digits: (try @values[last]).sub(try @values[first]), exponent: @exponent }
  stamps = @timeline.stamps[last] - @timeline.stamps[first]
  gain.times(@timeline.exact_stamps_per_unit()).over(@divisor.mul_int(stamps))
}

// Whether `scaled` is `series` with every value multiplied by `factor`.
pub spec fn is_scaled(series: Series, scaled: Series, factor: Fraction) -> Bool {
  height.is_scaled(series.values, scaled.values, factor)
    and scaled.timeline == series.timeline
    and scaled.is_straight == series.is_straight
}

pub fn Series.times(self, factor: Number) -> Series {
  claim if factor.digits.value() > 0 {
    is_scaled(self, result, Fraction { times: factor.digits.value(), over: 1 })
  }

  claim result.timeline == @timeline

  values = @values.map(value => value?.mul(factor.digits))
  Series { ..self, values, exponent: @exponent + factor.exponent }
}

// Why a series can't be played in a period. A second series is said to have its `lack`, and the
// first is given its `refusal`.
pub table Shortfall | lack: Str             | refusal: Str {
  too_few_rows      | "too few rows"        | "That period has fewer than two rows."
  nothing_positive  | "no value above zero" | "That period has no value above zero."
}

spec fn Series.has_two_rows_in(self, period: Period) -> Bool {
  any row in 1..@values.size {
    period.has(@timeline.stamps[row - 1]) and period.has(@timeline.stamps[row])
  }
}

spec fn Series.has_a_tone_in(self, period: Period) -> Bool {
  any row, value in @values { period.has(@timeline.stamps[row]) and exact(value) > 0 }
}

// Just the rows that are in a period.
pub fn Series.during(self, period: Period) -> Series fails Shortfall {
  // It's refused just when the period has no two rows, or none above zero.
  claim succeeds == (@has_two_rows_in(period) and @has_a_tone_in(period))

  // These are the rows that `rows_in` is proved to give, with nothing added or changed.
  claim if succeeds and @timeline.rows_in(period) returns (first, end) {
    result.values == @values[first..end]
      and result.labels == @labels[first..end]
      and result.timeline.stamps == @timeline.stamps[first..end]
      and result.is_straight == @is_straight
  }

  // Nothing from outside the period is played, and nothing inside it is lost.
  claim if succeeds {
    (every stamp in result.timeline.stamps { period.has(stamp) })
      and every stamp in @timeline.stamps {
        not period.has(stamp) or result.timeline.stamps.has(stamp)
      }
  }

  (first, end) = @timeline.rows_in(period)
  if end - first < 2 { fail Shortfall.too_few_rows }
  if starting_row(@values[first..end]) is none { fail Shortfall.nothing_positive }
  Series {
    ..self,
    labels: @labels[first..end],
    timeline: @timeline.slice(first, end),
    values: @values[first..end],
  }
}

// The same rows, with their averages for values. A series needs a value above zero, so it's left as
// it is if no average would be.
pub fn Series.averaged(self, rows: Rows) -> Series {
  // With averaging off, nothing changes.
  claim if rows == 1 { result == self }

  claim result.labels == @labels
    and result.timeline == @timeline
    and result.is_straight == @is_straight
  claim if rows > 1 and average.means_of(@values, rows) returns means {
    if any mean in means { exact(mean) > 0 } {
      result.is_averaged
        and result.values == means
        and result.exponent == @exponent
        and result.divisor.value() == @divisor.value() * average.parts
    } else {
      result == self
    }
  }

  // No break is filled, and there's still something to hear.
  claim every row, value in @values { exact(value) > 0 or exact(result.values[row]) <= 0 }
  claim starting_row(@values) is none or starting_row(result.values) is not none

  if rows == 1 { return self }
  values = average.means_of(@values, rows)
  if starting_row(values) is none { return self }
  Series { ..self, values, is_averaged: true, divisor: @divisor.mul_int(average.parts) }
}

pub table Addition | title: Str {
  same_end         | "Steady addition, to the same end"
  first_pace       | "Steady addition, at the first step’s pace"
}

// The two rows that steady addition goes through.
fn rows_for(values: [Integer?], kind: Addition) -> (Size, Size)? {
  claim if result is none {
    every later in 0..values.size {
      every earlier in 0..later { exact(values[earlier]) <= 0 or exact(values[later]) <= 0 }
    }
  }

  claim if result is some((from, to)) {
    starting_row(values) == from
      and from < to < values.size
      and exact(values[to]) > 0
      and match kind {
        :same_end => every row in to + 1..values.size { exact(values[row]) <= 0 }
        :first_pace => every row in from + 1..to { exact(values[row]) <= 0 }
      }
  }

  from = try starting_row(values)
  later = values[from + 1..]
  to = from + 1 + try match kind {
    :same_end => later.find_last_where(value => is_positive(value))
    :first_pace => later.find_where(value => is_positive(value))
  }

  (from, to)
}

// This is none unless there are two positive values to draw a line through.
pub fn Series.by_addition(self, kind: Addition) -> Series? {
  claim (result is none) == (rows_for(@values, kind) is none)
  claim if result is some(line) and rows_for(@values, kind) is some((from, to)) {
    line.is_straight and line.timeline == @timeline and every row, value in line.values {
      exact(value) == addition.on_line(@values, @timeline.stamps, from, to, row)
    }
  }

  (from, to) = try rows_for(@values, kind)
  Series {
    ..self,
    name: kind.title,
    values: addition.line_through(@values, @timeline.stamps, from, to),
    is_straight: true,
    divisor: @divisor.mul_int(@timeline.stamps[to] - @timeline.stamps[from]),
  }
}

// Numbers that are written in other units make a scaled series, however each of them is written.
// `unit` is any power of ten in which they're all whole.
pub proof fn scaling_scales_the_series(
  name: Str,
  labels: [Text],
  timeline: Timeline,
  numbers: [Number?],
  scaled: [Number?],
  unit: Int,
  factor: Fraction,
) {
  require labels.size == numbers.size == scaled.size == timeline.stamps.size
  require factor.is_positive(), are_whole_in(numbers, unit), are_whole_in(scaled, unit)
  require any number in numbers { exact_units(number, unit) > 0 }
  require every row, number in numbers {
    exact_units(scaled[row], unit) * factor.over == exact_units(number, unit) * factor.times
  }

  claim if Series(name, labels, timeline, numbers) returns series
      and Series(name, labels, timeline, scaled) returns other {
    is_scaled(series, other, in_own_units(factor, series.exponent - unit, other.exponent - unit))
  }

  if Series(name, labels, timeline, numbers) returns series
      and Series(name, labels, timeline, scaled) returns other {
    prove unit <= series.exponent and unit <= other.exponent
    own = in_own_units(factor, series.exponent - unit, other.exponent - unit)
    prove every row in 0..numbers.size {
      exact(other.values[row]) * own.over == exact(series.values[row]) * own.times
    } by {
      number.units_convert(numbers[row], series.exponent, unit)
      number.units_convert(scaled[row], other.exponent, unit)
    }
  }
}

// Each series keeps its values in a power of ten of its own, which changes the factor between them.
pub spec fn in_own_units(factor: Fraction, from: Int, to: Int) -> Fraction {
  Fraction { times: factor.times * power(10, from), over: factor.over * power(10, to) }
}

// Multiplying a series' values multiplies its steady addition by the same amount.
pub proof fn scaling_scales_the_addition(
  series: Series,
  scaled: Series,
  factor: Fraction,
  kind: Addition,
) {
  require is_scaled(series, scaled, factor)

  claim if series.by_addition(kind) returns line and scaled.by_addition(kind) returns other {
    (line is none) == (other is none)
      and if line is some(plain) and other is some(larger) { is_scaled(plain, larger, factor) }
  }

  height.scaling_keeps_the_start(series.values, scaled.values, factor)

  // Both lines go through the same two rows.
  prove rows_for(scaled.values, kind) == rows_for(series.values, kind)
  (from, to) = rows_for(series.values, kind) else return
  stamps = series.timeline.stamps
  prove every row in 0..stamps.size {
    addition.on_line(scaled.values, stamps, from, to, row) * factor.over
      == addition.on_line(series.values, stamps, from, to, row) * factor.times
  }
}

// Multiplying a series' values multiplies its averages by the same amount.
pub proof fn scaling_scales_the_averages(
  series: Series,
  scaled: Series,
  factor: Fraction,
  rows: Rows,
) {
  require is_scaled(series, scaled, factor), average.have_same_gaps(series.values, scaled.values)

  claim if series.averaged(rows) returns means and scaled.averaged(rows) returns others {
    is_scaled(means, others, factor)
  }

  average.scaling_scales_the_means(series.values, scaled.values, factor, rows)
}

// A period with no limits keeps every row.
pub proof fn no_limits_keep_every_row(series: Series) {
  claim if series.during(Period {}) returns kept {
    kept.values == series.values and kept.timeline.stamps == series.timeline.stamps
  }
}

// If two series are in proportion during a period, then so are their periods, whatever values they
// have outside it. voices.stet proves that such series have the same cues.
pub proof fn only_the_period_matters(one: Series, other: Series, period: Period, factor: Fraction) {
  require one.timeline == other.timeline, one.is_straight == other.is_straight, factor.is_positive()
  require every row, stamp in one.timeline.stamps {
    if period.has(stamp) {
      exact(other.values[row]) * factor.over == exact(one.values[row]) * factor.times
    }
  }

  claim if one.during(period) returns kept and other.during(period) returns same {
    is_scaled(kept, same, factor)
  }
}

// So are their periods' averages, if the same rows are missing there.
pub proof fn only_the_period_is_averaged(
  one: Series,
  other: Series,
  period: Period,
  factor: Fraction,
  rows: Rows,
) {
  require one.timeline == other.timeline, one.is_straight == other.is_straight, factor.is_positive()
  require every row, stamp in one.timeline.stamps {
    if period.has(stamp) {
      exact(other.values[row]) * factor.over == exact(one.values[row]) * factor.times
        and (other.values[row] is none) == (one.values[row] is none)
    }
  }

  claim if one.during(period) returns kept
      and other.during(period) returns same
      and kept.averaged(rows) returns means
      and same.averaged(rows) returns others {
    is_scaled(means, others, factor)
  }

  if one.during(period) returns kept and other.during(period) returns same {
    scaling_scales_the_averages(kept, same, factor, rows)
  }
}
