import ./corners { corners_of }
import ./height { octave }

fn divide(stamps: [Int], octaves: [Int?]) -> List<(Int, Int)> {
  heights = octaves.map(level => level.map(it => it * octave))
  stretches_of(heights, corners_of(stamps, heights, 0.25)).map(it => (Int(it.first), Int(it.last)))
}

fn divide_evenly(octaves: [Int?]) -> List<(Int, Int)> {
  divide(List.filled_by(octaves.size, row => Int(row)), octaves)
}

expect divide_evenly([0, 1, 2, 3]) == [(0, 3)]
expect divide_evenly([0, 1, 2, 5, 8, 8, 8, 7]) == [(0, 2), (2, 4), (4, 6), (6, 7)]
expect divide_evenly([]) == []

test "a break ends a stretch, even if growth goes on at the same rate" {
  expect divide_evenly([0, 1, none, 3, 4, none, 6, none]) == [(0, 1), (3, 4)]
}

test "growth is steady in time, and not in rows" {
  expect divide([0, 10, 50, 60], [0, 1, 5, 6]) == [(0, 3)]
  expect divide([0, 10, 50], [0, 1, 2]) == [(0, 1), (1, 2)]
}

// The tolerance is a quarter of an octave, and this measures in whole numbers.
fn is_steady(octaves: [Int?], first: Int, last: Int, slack: Int) -> Bool {
  levels = octaves[first..last + 1].filter_map(level => level)
  steps = last - first
  every step, level in levels {
    4 * ((level - levels[0]) * steps - (levels[steps] - levels[0]) * step).abs() <= steps + slack
  }
}

type Level = Int where -3 <= it <= 3

test "every stretch is steady, and no two neighbors would be clearly steady as one" (
  levels: List<Level?>,
) {
  octaves = levels.map(level => level.map(it => Int(it)))
  found = divide_evenly(octaves)
  for index, (first, last) in found {
    expect is_steady(octaves, first, last, 0)
    if index > 0 and found[index - 1].1 == first {
      expect not is_steady(octaves, found[index - 1].0, last, -1)
    }
  }
}
