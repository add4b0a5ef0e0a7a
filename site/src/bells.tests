fn positions(heights: [Int?]) -> List<Int> { bells_of(heights).map(bell => bell.position) }

test "a leap over several doublings rings each as the tone passes it" {
  expect positions([0, 4 * octave]) == [2_500, 5_000, 7_500, 10_000]
}

test "winning back lost ground rings nothing" {
  expect positions([0, octave, -octave, 0, octave, 2 * octave]) == [10_000, 50_000]
}

test "doublings that happened during a break ring when the tone returns" {
  expect positions([0, none, 2 * octave]) == [15_000, 15_000]
}

expect positions([0, octave - 1]) == []
expect positions([]) == []
