const broken: List<Int?> = [0, 800, none, 200, none]

test "the tone glides between rows, holds beside a break, and is silent in it" {
  positions = [-1, 0, 2_500, 10_000, 14_999, 15_000, 24_999, 25_000, 34_999, 40_000, 40_001]
  expect positions.map(position => height_at(broken, position))
    == [none, 0, 200, 800, 800, none, none, 200, 200, none, none]
}

expect breaks_between(broken, 10_000, 30_000)
expect not breaks_between(broken, -50_000, 19_999)
expect height_at([], 0) is none
