// Divides a history into stretches. Neighbors share the row at which they meet.

pub data Stretch { first: Size, last: Size } where first < last

// Whether a stretch has the step that ends at `row`.
pub spec fn has_step(stretch: Stretch, row: Int) -> Bool { stretch.first < row <= stretch.last }

pub spec fn is_unbroken(heights: [Int?], stretch: Stretch) -> Bool {
  stretch.last < heights.size
    and every row in stretch.first..=stretch.last { heights[row] is not none }
}

pub spec fn are_in_order(stretches: [Stretch]) -> Bool {
  every later in 0..stretches.size {
    every earlier in 0..later { stretches[earlier].last <= stretches[later].first }
  }
}

pub spec fn cover_each_step(heights: [Int?], stretches: [Stretch]) -> Bool {
  every row in 1..heights.size {
    if heights[row - 1] is not none and heights[row] is not none {
      any stretch in stretches { has_step(stretch, row) }
    }
  }
}

pub fn stretches_of(heights: [Int?], is_corner: [Bool]) -> List<Stretch> {
  require is_corner.size == heights.size

  claim every stretch in result { is_unbroken(heights, stretch) }
  claim are_in_order(result)
  claim cover_each_step(heights, result)

  var stretches = List<Stretch>(), first = 0
  for row, height in heights {
    // The stretch that's still open began at `first`.
    invariant 0 <= first <= row
    invariant every open in first..row { heights[open] is not none }
    invariant if first < row - 1 { row < heights.size and heights[row] is not none }

    // The finished ones are unbroken, and cover every step before it.
    invariant every stretch in stretches { is_unbroken(heights, stretch) and stretch.last <= first }
    invariant every done in 1..min(first + 1, row) {
      if heights[done - 1] is not none and heights[done] is not none {
        any stretch in stretches { has_step(stretch, done) }
      }
    }

    invariant if first == row and row > 0 { heights[row - 1] is none }

    if height is none {
      first = row + 1
    } else if is_corner[row] or row + 1 == heights.size or heights[row + 1] is none {
      if first < row { stretches.push(Stretch { first, last: row }) }
      first = row
    }
  }

  stretches
}
