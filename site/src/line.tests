fn line(start: Int, end: Int, length: Int) -> Line {
  Line { start: Integer.from_int(start), end: Integer.from_int(end), length }
}

test "a bell rings at the first instant by which the line has doubled" {
  rising = line(10, 80, 100)
  expect [1, 2, 3].map(doublings => rising.bell_instant(doublings)) == [15, 43, 100]
  expect [-1, 14, 15, 99, 100].map(instant => rising.rung_by(instant)) == [0, 0, 1, 2, 3]
}

test "a line that ends a hair short of a doubling doesn't ring it" {
  start = Integer.from_int(10).pow(60)
  expect Line { start, end: start.mul_int(4).sub_int(1), length: 7 }.cue(0, 7).bells == 1
}

expect line(100, -100, 20).cue(-1, 5) == Cue { height: -octave, is_hurried: true }
expect line(100, -100, 20).last_heard() == 9
expect line(100, -100, 21).last_heard() == 10
expect line(100, 0, 20).last_heard() == 19
expect line(100, 100, 20).last_heard() == 20

test "the instants that are shown for its bells and its silence are when they're heard" (
  start: u16,
  end: i32,
  length: u32,
) {
  drawn = line(Int(start) + 1, end, Int(length) + 1)
  for doublings in 1..=drawn.rung_by(drawn.length) {
    instant = drawn.bell_instant(doublings)
    expect drawn.rung_by(instant - 1) < doublings <= drawn.rung_by(instant)
  }

  last = drawn.last_heard()
  expect drawn.height_at(last) is not none
  expect last == drawn.length or drawn.height_at(last + 1) is none
}
