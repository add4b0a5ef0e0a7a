// Where the tone is at each moment. A position counts ticks from a series' first row.

pub const ticks_per_row = 10_000
pub const half_row = ticks_per_row / 2

pub fn last_position(rows: Size) -> Int { (rows - 1) * ticks_per_row }

// This is none before the series begins and after it ends.
pub fn nearest_row(rows: Size, position: Int) -> Size? {
  if position < 0 or position > last_position(rows) { return none }
  (position + half_row) / ticks_per_row
}

// The tone glides from each row to the next. Beside a break it holds its pitch, so that a value
// with a break on both sides is still heard.
pub fn height_at(heights: [Int?], position: Int) -> Int? {
  claim (result is not none)
    == (nearest_row(heights.size, position) is some(row) and heights[row] is not none)
  claim every row, height in heights {
    if position == row * ticks_per_row { result == height }
  }

  nearest = try heights[try nearest_row(heights.size, position)]
  (row, ticks) = (position / ticks_per_row, position % ticks_per_row)
  if ticks == 0 { return nearest }
  (some(from), some(to)) = (heights[row], heights[row + 1]) else return nearest
  from + (to - from) * ticks / ticks_per_row
}

// Whether there's a break between two positions. A long series can pass one inside a single frame.
pub fn breaks_between(heights: [Int?], from: Int, to: Int) -> Bool {
  claim result == any row, height in heights { height is none and from < row * ticks_per_row <= to }

  for row in max(from.floor_div(ticks_per_row) + 1, 0)..heights.size {
    if row * ticks_per_row > to { return false }
    if heights[row] is none { return true }
  }

  false
}

// The height of the last row that sounds between two positions, which may be inside one frame too.
pub fn last_height_between(heights: [Int?], from: Int, to: Int) -> Int? {
  claim (result is not none)
    == any row, height in heights { height is not none and from <= row * ticks_per_row <= to }
  claim if result is not none {
    any row, height in heights { height == result and from <= row * ticks_per_row <= to }
  }

  for row in reverse 0..min(to.floor_div(ticks_per_row) + 1, heights.size) {
    if row * ticks_per_row < from { return none }
    if heights[row] is some(level) { return level }
  }

  none
}
