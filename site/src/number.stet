// Numbers as people write them, kept exactly.
import big { Integer, power }

// The number is `digits` times ten to the power `exponent`.
pub data Number { digits: Integer, exponent: Int = 0 }

pub table DecimalMark | decimal: Str | thousands: Str {
  point               | "."          | ","
  comma               | ","          | "."
}

// These are past what a spreadsheet can hold, and stop "1e999999999" from hanging the page.
const most_digits = 400
const largest_exponent = 400

const ornaments: List<Text> = ["$", "€", "£", "¥", "₹", "%"]
const group_marks: List<Text> = [" ", "\u{a0}", "\u{202f}", "'", "’"]

// Reads numbers such as "1,200", "$0.05", "−3" and "6.02e23".
pub fn Number.read(text: Str, mark: DecimalMark = :point) -> Number? {
  if has_ornament_inside(text) { return none }
  var plain = text.replace("−", "-").lower_ascii()
  for ornament in ornaments { plain = plain.replace(ornament, "") }
  for group_mark in group_marks { plain = plain.replace(group_mark, " ") }

  (signed, tens) = plain.trim().cut('e')
  exponent = try (tens else "0").to_int()
  if not (-largest_exponent <= exponent <= largest_exponent) { return none }

  unsigned = signed.strip_prefix("-") else signed.strip_prefix("+") else signed
  (whole, after) = unsigned.cut_text(mark.decimal)
  fraction = after else ""
  magnitude = try big.Nat.parse_decimal((try ungrouped(whole, mark)) + fraction, most_digits)
  Number {
    digits: Integer.from_sign_and_magnitude(signed.starts_with("-"), magnitude),
    exponent: exponent - fraction.size,
  }
}

// Leaving the sign out of "3€50" would make it 350.
fn has_ornament_inside(text: Str) -> Bool {
  first = text.bytes.find_where(byte => byte.is_digit()) else return false
  last = text.bytes.find_last_where(byte => byte.is_digit()) else first
  ornaments.any(ornament => text.bytes[first..last].contains(ornament))
}

// Groups have to be of three digits, so that "1,5" or "0,125" is never taken for 15 or 125.
fn ungrouped(whole: Str, mark: DecimalMark) -> Text? {
  spaced = whole.replace(mark.thousands, " ")
  groups = spaced.split(' ').list()
  if groups.size <= 1 { return whole }
  if not (1 <= groups[0].size <= 3) or groups[0].starts_with("0") { return none }
  if groups[1..].any(group => group.size != 3) { return none }
  groups.join("")
}

pub fn Number.whole(value: Int) -> Number { Number { digits: Integer.from_int(value) } }

pub fn Number.is_positive(self) -> Bool {
  claim result == (@digits.value() > 0)

  @digits.sign() > 0
}

pub fn Number.times(self, other: Number) -> Number {
  Number { digits: @digits.mul(other.digits), exponent: @exponent + other.exponent }
}

// The quotient is cut short, after more digits than are ever shown.
pub fn Number.over(self, divisor: Integer) -> Number {
  places = divisor.magnitude.bit_length() / 3 + 12
  division = @digits.mul(ten_to(places)).div_rem_truncated(divisor) else panic("divided by zero")
  Number { digits: division.quotient, exponent: @exponent - places }
}

// A number in units of 10^exponent, which have to be small enough to keep it whole. To the rules, a
// missing number is the same as a zero.
pub spec fn exact_units(number: Number?, exponent: Int) -> Int {
  if number is some(known) {
    known.digits.value() * power(10, known.exponent - exponent)
  } else {
    0
  }
}

pub spec fn are_whole_in(numbers: [Number?], exponent: Int) -> Bool {
  every number in numbers {
    if number is some(known) { exponent <= known.exponent }
  }
}

// How many units of 10^exponent the number holds, leaving out any part of one.
pub fn Number.in_units(self, exponent: Int) -> Integer {
  claim if exponent <= @exponent { result.value() == exact_units(self, exponent) }

  if exponent <= @exponent { return @digits.mul(ten_to(@exponent - exponent)) }
  division = @digits.div_rem_truncated(ten_to(exponent - @exponent)) else panic("it isn't zero")
  division.quotient
}

fn ten_to(exponent: Size) -> Integer { Integer.from_int(10).pow(exponent) }

const shown_digits = 4
const superscripts: List<Text> = ["⁰", "¹", "²", "³", "⁴", "⁵", "⁶", "⁷", "⁸", "⁹"]

// Digits are cut and not rounded, so 1.99999 never shows as a doubling whose bell didn't ring.
pub fn Number.shown(self) -> Text {
  if @digits.is_zero() { return "0" }
  digits = @digits.magnitude.decimal()
  order = digits.size + @exponent - 1
  sign = if @digits.negative { "−" } else { "" }
  sign + match order {
    -4..=-1 => "0.{"0".repeat(-order - 1)}{without_end_zeros(digits.first_bytes(shown_digits))}"
    0..=8 => with_point(digits, order + 1)
    9..=11 => "{with_point(digits, order - 8)} billion"
    12..=14 => "{with_point(digits, order - 11)} trillion"
    else => "{with_point(digits, 1)} × 10{superscript(order)}"
  }
}

fn with_point(digits: Str, whole_digits: Size) -> Text {
  padded = digits + "0".repeat(whole_digits)
  whole = padded.first_bytes(whole_digits)
  fraction = without_end_zeros(padded.first_bytes(shown_digits).strip_prefix(whole) else "")
  grouped = (whole.to_int() else panic("it has at most nine digits")).with_commas()
  if fraction.is_empty() { grouped } else { "{grouped}.{fraction}" }
}

pub fn without_end_zeros(digits: Str) -> Text {
  if digits.strip_suffix("0") is some(rest) { without_end_zeros(rest) } else { digits }
}

pub fn superscript(exponent: Int) -> Text {
  "{exponent}".bytes
    .map(byte => if byte == '-' { Text("⁻") } else { superscripts[byte - '0'] })
    .join("")
}

pub proof fn units_convert(number: Number?, large: Int, small: Int) {
  require small <= large, if number is some(known) { large <= known.exponent }

  claim exact_units(number, small) == exact_units(number, large) * power(10, large - small)

  if number is some(known) { big.exponents_add(10, known.exponent - large, large - small) }
}
