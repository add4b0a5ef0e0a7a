// What a series would have been if the same amount had been added in each unit of time.
import big { Integer }
import ./height { exact }

// What `line_through` has to give for a row.
pub spec fn on_line(values: [Integer?], stamps: [Int], from: Int, to: Int, row: Int) -> Int {
  require 0 <= from < to < values.size, stamps.size == values.size, row < values.size

  if row < from { return 0 }
  exact(values[from]) * (stamps[to] - stamps[row])
    + exact(values[to]) * (stamps[row] - stamps[from])
}

// The straight line through two of a series' values, at each of its times. The results are
// multiplied by the time between those two, which keeps them whole and doesn't change their sound.
// Nothing comes before `from`, so that the line has the same starting value as the series.
pub fn line_through(values: [Integer?], stamps: [Int], from: Size, to: Size) -> List<Integer?> {
  require from < to < values.size, stamps.size == values.size

  claim result.size == stamps.size
  claim every row in 0..from { result[row] is none }
  claim if values[from] is some(start) and values[to] is some(end) {
    every row in from..stamps.size {
      result[row] is some(value)
        and value.value()
          == start.value() * (stamps[to] - stamps[from])
            + (end.value() - start.value()) * (stamps[row] - stamps[from])
    }
  }

  var line = List<Integer?>.filled(from, none)
  (some(start), some(end)) = (values[from], values[to]) else panic("both rows have values")
  (base, gain) = (start.mul_int(stamps[to] - stamps[from]), end.sub(start))
  line.append(stamps[from..].map(stamp => some(base.add(gain.mul_int(stamp - stamps[from])))))
  line
}
