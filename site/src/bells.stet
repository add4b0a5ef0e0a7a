// Finds when each bell rings. Bell 1 is for twice the starting value, bell 2 for four times, and
// so on.
import ./height { octave }
import ./melody { half_row, height_at, ticks_per_row }

// `row` is the first to reach the doubling, and `position` is when the tone passes it on the way.
pub data Bell { row: Size, position: Int }

pub spec fn reaches(height: Int?, doublings: Int) -> Bool {
  height is some(level) and level >= doublings * octave
}

pub spec fn is_first_to_reach(heights: [Int?], bell: Bell, doublings: Int) -> Bool {
  bell.row < heights.size
    and reaches(heights[bell.row], doublings)
    and (bell.row - 1) * ticks_per_row < bell.position <= bell.row * ticks_per_row
    and every earlier in 0..bell.row { not reaches(heights[earlier], doublings) }
}

pub fn bells_of(heights: [Int?]) -> List<Bell> {
  claim every index, bell in result { is_first_to_reach(heights, bell, index + 1) }
  claim every height in heights { not reaches(height, result.size + 1) }

  // Nobody hears a bell in a silence, or before the tone has climbed to it.
  claim every index, bell in result {
    if height_at(heights, bell.position) returns heard { reaches(heard, index + 1) }
  }

  var bells = List<Bell>()
  for row, height in heights {
    invariant every index, bell in bells { is_first_to_reach(heights, bell, index + 1) }

    level = height else continue
    while level >= (bells.size + 1) * octave {
      bells.push(Bell { row, position: crossing(heights, row, (bells.size + 1) * octave) })
    }
  }

  bells
}

// When the tone gets to `target` on its way into a row. After a break, that's as soon as it
// returns.
fn crossing(heights: [Int?], row: Size, target: Int) -> Int {
  require row < heights.size
  proved require heights[row] is some(level) and level >= target
  proved require if row > 0 and heights[row - 1] is some(level) { level < target }

  claim (row - 1) * ticks_per_row < result <= row * ticks_per_row
  claim if height_at(heights, result) returns heard { heard is some(level) and level >= target }

  if row == 0 { return 0 }
  (some(from), some(to)) =
    (heights[row - 1], heights[row]) else return row * ticks_per_row - half_row
  (row - 1) * ticks_per_row + ((target - from) * ticks_per_row).ceil_div(to - from)
}
