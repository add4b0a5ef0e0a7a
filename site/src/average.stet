// Smooths a series' values, by taking each one's mean with those of the rows just before it.
import big { Integer }
import ./height { exact, is_positive }

// How many rows a mean is taken over. One row leaves every value as it is.
pub type Rows = Int where 1 <= it <= 12

// Every count of rows divides this, so a mean is a whole number of these parts and isn't rounded.
pub const parts = 27_720

// A mean for each row, multiplied by `parts`.
pub fn means_of(values: [Integer?], rows: Rows) -> List<Integer?> {
  List.filled_by(values.size, row => mean_at_end(values[max(row + 1 - rows, 0)..row + 1]))
}

// What the last of some rows is played as.
fn mean_at_end(window: [Integer?]) -> Integer? {
  require 1 <= window.size <= 12

  // A value that breaks the tone stays as it is, or its neighbors would fill the break.
  own = window[window.size - 1]
  if not is_positive(own) { return own?.mul_int(parts) }

  var total = Integer.from_int(0), count = 0
  for value in window {
    total = total.add(value else continue)
    count += 1
  }

  total.mul_int(parts / count)
}
