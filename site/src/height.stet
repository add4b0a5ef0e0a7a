// Turns a series' values into heights on the spiral. Values are whole numbers of any size, so no
// rounding can move a doubling, or make a scaled series differ from the original.
import big { Integer, Nat, power }

// A height counts millionths of a doubling above the starting value.
pub const octave = 1_000_000

// A ratio keeps this many binary places, which is far finer than a height.
const binary_places = 40

// Zero, negative and missing values have no place on the spiral.
pub fn is_positive(value: Integer?) -> Bool {
  claim result == (value is some(number) and number.value() > 0)

  value is some(number) and not number.negative and not number.is_zero()
}

// Doublings are counted from the first value that's above zero.
pub fn starting_row(values: [Integer?]) -> Size? {
  claim (result is none) == every value in values { not is_positive(value) }
  claim if result is some(row) {
    row < values.size
      and is_positive(values[row])
      and every earlier in 0..row { not is_positive(values[earlier]) }
  }

  values.find_where(value => is_positive(value))
}

// To the rules, a missing value is the same as a zero.
pub spec fn exact(value: Integer?) -> Int {
  if value is some(number) { number.value() } else { 0 }
}

// Each value's height, or none where the tone breaks.
pub fn heights_of(values: [Integer?]) -> List<Int?> {
  claim result.size == values.size
  claim every row, value in values { (result[row] is not none) == (exact(value) > 0) }

  start = starting_row(values) else return List.filled(values.size, none)
  values.map(value => height_above(value, values[start]))
}

fn height_above(value: Integer?, start: Integer?) -> Int? {
  if not is_positive(value) or not is_positive(start) { return none }
  (top, bottom) = ((try value).magnitude, (try start).magnitude)
  if top.compare(bottom) >= 0 { return logarithm(ratio(top, bottom)) }
  -max(logarithm(ratio(bottom, top)), 1)
}

fn ratio(larger: Nat, smaller: Nat) -> Nat {
  division = larger.shl(binary_places).div_rem(smaller) else panic("both values are positive")
  division.quotient
}

// The whole doublings are counted exactly. Only the part of a turn after them is rounded, and never
// up to the next doubling.
fn logarithm(scaled_ratio: Nat) -> Int {
  doublings = scaled_ratio.bit_length() - binary_places - 1
  rest = scaled_ratio.shr(doublings).to_u64() else panic("what's left is less than 2")
  part = F64(rest).log2() - F64(binary_places)
  doublings * octave + (part * F64(octave)).round().to_int_clamped(0, octave - 1)
}

pub fn in_octaves(height: Int) -> F64 { F64(height) / F64(octave) }

// The fraction `times / over`, whose parts may be of any size.
pub spec data Fraction { times: Int, over: Int }

pub spec fn Fraction.is_positive(self) -> Bool { @times > 0 and @over > 0 }

// Whether `scaled` is `values` with every value multiplied by `factor`.
pub spec fn is_scaled(values: [Integer?], scaled: [Integer?], factor: Fraction) -> Bool {
  factor.is_positive() and scaled.size == values.size and every row in 0..values.size {
    exact(scaled[row]) * factor.over == exact(values[row]) * factor.times
  }
}

pub proof fn scaling_keeps_the_start(values: [Integer?], scaled: [Integer?], factor: Fraction) {
  require is_scaled(values, scaled, factor)

  claim every row in 0..values.size { (exact(scaled[row]) > 0) == (exact(values[row]) > 0) }
  claim starting_row(scaled) == starting_row(values)
}

// A height depends only on a ratio of two values, from which the factor cancels.
pub proof fn scaling_keeps_heights(values: [Integer?], scaled: [Integer?], factor: Fraction) {
  require is_scaled(values, scaled, factor)

  claim if heights_of(values) returns heights and heights_of(scaled) returns same {
    same == heights
  }

  scaling_keeps_the_start(values, scaled, factor)
  start = starting_row(values) else return
  prove every row in 0..values.size {
    if height_above(values[row], values[start]) returns height
        and height_above(scaled[row], scaled[start]) returns same {
      same == height
    }
  } by {
    if values[row] is some(a)
        and values[start] is some(b)
        and scaled[row] is some(c)
        and scaled[start] is some(d)
        and a.value() > 0 {
      scaling_keeps_ratio(a.magnitude, b.magnitude, c.magnitude, d.magnitude, factor)
      scaling_keeps_ratio(b.magnitude, a.magnitude, d.magnitude, c.magnitude, factor)
    }
  }
}

// Here `c` and `d` are `a` and `b` after scaling.
proof fn scaling_keeps_ratio(a: Nat, b: Nat, c: Nat, d: Nat, factor: Fraction) {
  require factor.is_positive(), b.value() > 0, d.value() > 0
  require c.value() * factor.over == a.value() * factor.times
  require d.value() * factor.over == b.value() * factor.times

  claim if ratio(a, b) returns before and ratio(c, d) returns after { before == after }

  unit = power(2, binary_places)
  common_factor_cancels(a.value() * unit, b.value(), factor.times)
  common_factor_cancels(c.value() * unit, d.value(), factor.over)
  if ratio(a, b) returns before and ratio(c, d) returns after { before.equals_by_value(after) }
}

proof fn common_factor_cancels(top: Int, bottom: Int, factor: Int) {
  require top >= 0, bottom > 0, factor > 0

  claim (top * factor) / (bottom * factor) == top / bottom
}

// A height reaches a turn of the spiral exactly when its value has doubled that many times.
pub proof fn one_turn_per_doubling(values: [Integer?], row: Size, doublings: Size) {
  require row < values.size

  claim if starting_row(values) is some(start) and heights_of(values) returns heights {
    (heights[row] is some(height) and height >= doublings * octave)
      == (exact(values[row]) >= exact(values[start]) * power(2, doublings))
  }

  start = starting_row(values) else return
  if exact(values[row]) >= exact(values[start]) {
    ratio_counts_doublings(exact(values[row]), exact(values[start]), doublings)
  }
}

proof fn ratio_counts_doublings(top: Int, bottom: Int, doublings: Int) {
  require top >= bottom > 0, doublings >= 0

  claim (big.bit_size(top * power(2, binary_places) / bottom) > doublings + binary_places)
    == (top >= bottom * power(2, doublings))

  quotient = top * power(2, binary_places) / bottom
  bits = doublings + binary_places
  big.exponents_add(2, doublings, binary_places)
  big.at_most_quotient(power(2, bits), top * power(2, binary_places), bottom)
  big.bit_size_upper_bound(quotient)
  if quotient < power(2, bits) { big.bit_size_at_most(quotient, bits) }
}
