// Smooths a series' values, by taking each one's mean with those of the rows just before it.
import big { Integer }
import ./height { Fraction, exact, is_positive, is_scaled }

// How many rows a mean is taken over. One row leaves every value as it is.
pub type Rows = Int where 1 <= it <= 12

// Every count of rows divides this, so a mean is a whole number of these parts and isn't rounded.
pub const parts = 27_720

// A row and those before it, as far as there are any.
pub spec fn window_of(values: [Integer?], rows: Int, row: Int) -> [Integer?] {
  require 0 <= row < values.size, rows >= 1

  if row < rows { values[..row + 1] } else { values[row - (rows - 1)..row + 1] }
}

// Whether `mean` is the ordinary mean of the values that aren't missing, in parts.
pub spec fn is_mean(window: [Integer?], mean: Integer?) -> Bool {
  mean is not none
    and exact(mean) * window.count(value => value is not none) == window.sum(exact) * parts
}

// Whether some value that isn't missing is as large as `mean`, and some is as small.
pub spec fn is_within(window: [Integer?], mean: Integer?) -> Bool {
  (any value in window { value is not none and exact(value) * parts >= exact(mean) })
    and any value in window { value is not none and exact(value) * parts <= exact(mean) }
}

// Whether `played` is what the last of some rows has to be played as, in parts.
pub spec fn is_played_as(window: [Integer?], played: Integer?) -> Bool {
  require window.size >= 1

  own = window[window.size - 1]
  if exact(own) > 0 { return is_mean(window, played) }
  exact(played) == exact(own) * parts and (played is none) == (own is none)
}

// A mean for each row, multiplied by `parts`.
pub fn means_of(values: [Integer?], rows: Rows) -> List<Integer?> {
  claim result.size == values.size
  claim every row, played in result { is_played_as(window_of(values, rows, row), played) }

  // No average is above the largest, or below the smallest, of the values that it's made from.
  claim every row, played in result {
    played is none or is_within(window_of(values, rows, row), played)
  }

  // No break is filled, and only a negative value can make a new one.
  claim every row, value in values { exact(value) > 0 or exact(result[row]) <= 0 }
  claim every row, value in values {
    exact(value) <= 0
      or exact(result[row]) > 0
      or any other in window_of(values, rows, row) { exact(other) < 0 }
  }

  List.filled_by(values.size, row => mean_at_end(values[max(row + 1 - rows, 0)..row + 1]))
}

// What the last of some rows is played as.
fn mean_at_end(window: [Integer?]) -> Integer? {
  require 1 <= window.size <= 12

  claim is_played_as(window, result)
  claim result is none or is_within(window, result)
  claim exact(window[window.size - 1]) <= 0
    or exact(result) > 0
    or any value in window { exact(value) < 0 }

  // A value that breaks the tone stays as it is, or its neighbors would fill the break.
  own = window[window.size - 1]
  if not is_positive(own) { return own?.mul_int(parts) }

  var total = Integer.from_int(0), count = 0
  for at, value in window {
    invariant total.value() == window[..at].sum(exact)
    invariant count == window[..at].count(other => other is not none)

    total = total.add(value else continue)
    count += 1
  }

  mean = total.mul_int(parts / count)
  prove is_mean(window, mean)
  proof values_bound_their_total(window, mean.value())
  mean
}

// Values that are all below some level, or all above it, can't add up to as many times that level.
proof fn values_bound_their_total(window: [Integer?], level: Int) {
  spec count = window.count(value => value is not none)
  claim if every value in window { value is none or exact(value) * parts < level } {
    window.sum(exact) * parts <= level * count - count
  }

  claim if every value in window { value is none or exact(value) * parts > level } {
    window.sum(exact) * parts >= level * count + count
  }

  if window.size > 0 { values_bound_their_total(window[..window.size - 1], level) }
}

// To an average, a missing value isn't the same as a zero.
pub spec fn have_same_gaps(values: [Integer?], others: [Integer?]) -> Bool {
  others.size == values.size
    and every row, value in values { (others[row] is none) == (value is none) }
}

// Multiplying every value by the same positive amount multiplies every mean by it.
pub proof fn scaling_scales_the_means(
  values: [Integer?],
  scaled: [Integer?],
  factor: Fraction,
  rows: Rows,
) {
  require is_scaled(values, scaled, factor), have_same_gaps(values, scaled)

  claim if means_of(values, rows) returns means and means_of(scaled, rows) returns others {
    is_scaled(means, others, factor)
  }

  if means_of(values, rows) returns means and means_of(scaled, rows) returns others {
    prove every row in 0..values.size {
      exact(others[row]) * factor.over == exact(means[row]) * factor.times
    } by {
      scaling_scales_a_mean(
        window_of(values, rows, row),
        window_of(scaled, rows, row),
        factor,
        means[row],
        others[row],
      )
    }
  }
}

proof fn scaling_scales_a_mean(
  window: [Integer?],
  scaled: [Integer?],
  factor: Fraction,
  mean: Integer?,
  other: Integer?,
) {
  require window.size >= 1, is_scaled(window, scaled, factor), have_same_gaps(window, scaled)
  require is_played_as(window, mean), is_played_as(scaled, other)

  claim exact(other) * factor.over == exact(mean) * factor.times

  scaling_scales_the_total(window, scaled, factor)
  last = window.size - 1
  if exact(window[last]) > 0 {
    count = window.count(value => value is not none)
    prove count > 0
    prove exact(other) * factor.over * count == exact(mean) * factor.times * count
  }
}

proof fn scaling_scales_the_total(window: [Integer?], scaled: [Integer?], factor: Fraction) {
  require is_scaled(window, scaled, factor), have_same_gaps(window, scaled)

  claim scaled.sum(exact) * factor.over == window.sum(exact) * factor.times
  claim scaled.count(value => value is not none) == window.count(value => value is not none)

  last = window.size - 1
  if last >= 0 {
    scaling_scales_the_total(window[..last], scaled[..last], factor)
  }
}
