fn whole(numbers: [i16?]) -> List<Integer?> {
  numbers.map(number => number.map(it => Integer.from_int(it)))
}

// This counts doublings as a person would, with no heights.
fn rows_that_double(numbers: [i16?]) -> List<Int> {
  var rows = List<Int>(), target = 0
  for row, number in numbers {
    value = Int(number else 0)
    if target == 0 and value > 0 { target = value * 2 }
    while target > 0 and value >= target {
      rows.push(row)
      target *= 2
    }
  }

  rows
}

test "bells are at the rows that a plain count finds" (numbers: List<i16?>) {
  expect Score(whole(numbers)).bells.map(bell => Int(bell.row)) == rows_that_double(numbers)
}

test "a frame that jumps a break still reports it" {
  score = Score(whole([1, 0, 4]))
  expect score.cue(0, 20_000) == Cue { height: 2 * height.octave, is_broken: true, bells: 2 }
}
