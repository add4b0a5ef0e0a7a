fn reread(text: Str, mark: DecimalMark = :point) -> Text? { Number.read(text, mark)?.shown() }

expect reread("1,200") == "1,200"
expect reread(" $0.050 ") == "0.05"
expect reread(".5") == "0.5"
expect reread("−3") == "−3"
expect reread("+1 234 567") == "1,234,567"
expect reread("1.99999") == "1.999"
expect reread("2500000000") == "2.5 billion"
expect reread("12e12") == "12 trillion"
expect reread("6.02E+23") == "6.02 × 10²³"
expect reread("0.0000125") == "1.25 × 10⁻⁵"
expect reread("-0.0") == "0"
expect reread("1.234,5\u{a0}€", mark: :comma) == "1,234"
expect reread("0,125", mark: :comma) == "0.125"
expect Number.whole(2).over(Integer.from_int(3)).shown() == "0.6666"

test "anything that's doubtful is refused" {
  text = each("", ".", "-", "e5", "1e", "1,5", "0,125", "1,2345", "1.2.3", "--1", "12 kg", "1e401")
  expect Number.read(text) is none
}

test "every digit is kept" (value: Int, places: u8) {
  expect Number.read("{value.with_commas()}e-{places}")
    == Number { digits: Integer.from_int(value), exponent: -Int(places) }
}

expect Number.read("3€50") is none

test "a sign for money or a percentage is read at either end of a number, and nowhere inside it" (
  whole: u32,
  cents: u8,
  place: u8,
) {
  (plain, sign) = ("{Int(whole).with_commas()}.{cents}", ornaments[each(0..ornaments.size)])
  at = place % (plain.size + 1)
  marked = concat([plain.bytes[..at], sign, plain.bytes[at..]]).utf8_lossy()
  expect Number.read(marked) == if 0 < at < plain.size { none } else { Number.read(plain) }
}
