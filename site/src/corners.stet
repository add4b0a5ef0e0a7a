// Looks for the rows at which the rate of growth changes. Steady percentage growth is a straight
// line of heights, so this simplifies a line by Douglas and Peucker's method. It only suggests
// corners. The rules about breaks are kept by stretches.stet, whatever is suggested.
import ./height { in_octaves }

// A stamp is kept whole, since a float can't tell close rows apart when they're far from the first.
type Point { row: Size, stamp: Int, octaves: F64 }

// Marks enough corners that no value is more than `tolerance` octaves from the line between two.
pub fn corners_of(stamps: [Int], heights: [Int?], tolerance: F64) -> List<Bool> {
  var is_corner = List.filled(heights.size, false)
  for run in unbroken_runs(stamps, heights) {
    for corner in without_needless(run, split(run, tolerance), tolerance) {
      is_corner[run[corner].row] = true
    }
  }

  is_corner
}

fn unbroken_runs(stamps: [Int], heights: [Int?]) -> List<List<Point>> {
  var runs = List<List<Point>>()
  for row, height in heights {
    level = height else continue
    if row == 0 or heights[row - 1] is none { runs.push([]) }
    runs[runs.size - 1].push(Point { row, stamp: stamps[row], octaves: in_octaves(level) })
  }

  runs
}

// Cuts a run at its worst point until every piece is steady. Returns the end of each piece, in
// order.
fn split(run: [Point], tolerance: F64) -> List<Int> {
  var ends = List<Int>(), start = 0
  var waiting: List<Int> = [run.size - 1]
  while waiting.pop() is some(end) {
    if worst_stray(run[start..end + 1], tolerance) is some(offset) {
      waiting.extend([end, start + offset])
    } else {
      ends.push(end)
      start = end
    }
  }

  ends
}

// An early cut can land in the middle of what turns out to be one steady piece.
fn without_needless(run: [Point], ends: [Int], tolerance: F64) -> List<Int> {
  var kept: List<Int> = [0]
  for end in ends {
    while kept.size > 1 and worst_stray(run[kept[kept.size - 2]..end + 1], tolerance) is none {
      _ = kept.pop()
    }

    kept.push(end)
  }

  kept
}

// The point that's furthest from the line between the ends, if it's further than `tolerance`.
fn worst_stray(points: [Point], tolerance: F64) -> Int? {
  (first, last) = (points[0], points[points.size - 1])
  length = F64(last.stamp - first.stamp)
  var worst: Int? = none, furthest = tolerance
  for index in 1..points.size - 1 {
    share = F64(points[index].stamp - first.stamp) / length
    distance =
      (points[index].octaves - first.octaves - share * (last.octaves - first.octaves)).abs()
    if distance > furthest { (worst, furthest) = (index, distance) }
  }

  worst
}
