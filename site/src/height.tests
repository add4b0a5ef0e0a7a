fn whole(numbers: [Int?]) -> List<Integer?> { numbers.map(number => number.map(Integer.from_int)) }

expect heights_of(whole([5, 10, 40, 15])) == [0, octave, 3 * octave, 1_584_963]
expect heights_of(whole([8, 4, 1])) == [0, -octave, -3 * octave]
expect heights_of(whole([none, 0, 3, -6, 6])) == [none, none, 0, none, octave]
expect heights_of(whole([0, none])) == [none, none]
expect heights_of([]) == []

test "a value that's a hair short of a doubling stays below it" {
  start = Integer.from_int(10).pow(60)
  double = start.mul_int(2)
  expect heights_of([start, double.sub_int(1), double, start.sub_int(1)])
    == [0, octave - 1, octave, -1]
}

test "a height is the logarithm of the ratio" (start: u32, value: u32) {
  heights = heights_of(whole([Int(start) + 1, Int(value) + 1]))
  found = in_octaves(heights[1] else panic("it's positive"))
  expect found.is_near(((F64(value) + 1.0) / (F64(start) + 1.0)).log2(), 1.1e-6)
}
