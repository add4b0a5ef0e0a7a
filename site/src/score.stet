// A score is all that the synthesizer is ever told about a series of rows. It has no values in it.
import big { Integer, power }
import ./bells { Bell, bells_of }
import ./corners { corners_of }
import ./height { Fraction, exact, heights_of, is_scaled, starting_row }
import ./melody
import ./stretches { Stretch, stretches_of }

pub type Score { pub readonly heights: List<Int?>, pub readonly bells: List<Bell> }

// What one voice does during one frame.
pub data Cue {
  height: Int? = none,
  // A height that the frame passed before it ended in silence, so that a brief note isn't lost.
  passed_height: Int? = none,
  // The frame passed a break, so the tone has to be cut even if it has come back already.
  is_broken: Bool = false,
  bells: Int = 0,
  // Any roll has to be over quickly, so that the next bells are on time.
  is_hurried: Bool = false,
}

pub spec fn Cue.has_tone(self) -> Bool { @height is not none or @passed_height is not none }

pub fn Score.new(values: [Integer?]) -> Score {
  heights = heights_of(values)
  Score { bells: bells_of(heights), heights }
}

pub fn Score.rung_by(self, position: Int) -> Int { @bells.count(bell => bell.position <= position) }

pub fn Score.cue(self, from: Int, to: Int) -> Cue {
  claim result.bells == @rung_by(to) - @rung_by(from)

  // A frame that stays inside a silence has no tone.
  claim if result.has_tone() and melody.height_at(@heights, to) returns none {
    any row, level in @heights {
      level is not none and from <= row * melody.ticks_per_row <= to
    }
  }

  height = melody.height_at(@heights, to)
  Cue {
    height,
    passed_height: if height is none {
      melody.last_height_between(@heights, from, to)
    } else {
      none
    },
    is_broken: melody.breaks_between(@heights, from, to),
    bells: @rung_by(to) - @rung_by(from),
  }
}

// A stretch counts as steady if no value is more than `percent` above its line, nor the line that
// far above a value.
pub fn Score.stretches(self, stamps: [Int], percent: Int) -> List<Stretch> {
  claim every stretch in result { stretches.is_unbroken(@heights, stretch) }
  claim stretches.are_in_order(result)
  claim stretches.cover_each_step(@heights, result)

  stretches_of(@heights, corners_of(stamps, @heights, (1.0 + F64(percent) / 100.0).log2()))
}

// Multiplying every value by the same positive amount never changes the score.
pub proof fn scaling_keeps_the_score(values: [Integer?], scaled: [Integer?], factor: Fraction) {
  require is_scaled(values, scaled, factor)

  claim if Score(values) returns score and Score(scaled) returns same { same == score }

  height.scaling_keeps_heights(values, scaled, factor)
}

// A value that's 2^n times the start has rung bell n by its row. And bell n is only ever at a row
// whose value is that large. So it's at the first such row, and there's no bell without one.
pub proof fn one_bell_per_doubling(values: [Integer?], row: Size, n: Size) {
  require row < values.size, n >= 1

  claim if Score(values) returns score and starting_row(values) is some(start) {
    if exact(values[row]) >= exact(values[start]) * power(2, n) {
      n <= score.bells.size and score.bells[n - 1].row <= row
    } else {
      n > score.bells.size or score.bells[n - 1].row != row
    }
  }

  height.one_turn_per_doubling(values, row, n)
}

// However a listen is cut into frames, no bell is lost or repeated.
pub proof fn frames_share_the_bells(score: Score, from: Int, middle: Int, to: Int) {
  claim score.cue(from, middle).bells + score.cue(middle, to).bells == score.cue(from, to).bells
  claim if from <= to { score.cue(from, to).bells >= 0 }
}

pub proof fn a_whole_listen_rings_every_bell(values: [Integer?], from: Int, to: Int) {
  require from <= 0, to >= (values.size - 1) * melody.ticks_per_row

  claim if Score(values) returns score and score.cue(from, to) returns cue {
    cue.bells == score.bells.size
  }

  if values.size > 0 { height.one_turn_per_doubling(values, 0, 1) }
  prove if Score(values) returns score {
    every bell in score.bells { from < bell.position <= to }
  }
}

// The nth bell is cued on the way into `row`, if that's the first to reach 2^n times the start.
pub proof fn bells_keep_time(values: [Integer?], row: Size, n: Size, from: Int, to: Int) {
  require row < values.size, n >= 1, from <= 0
  require starting_row(values) is some(start) and every other in 0..=row {
    (exact(values[other]) >= exact(values[start]) * power(2, n)) == (other == row)
  }

  claim if Score(values) returns score and score.cue(from, to) returns cue {
    (cue.bells >= n or to < row * melody.ticks_per_row)
      and (cue.bells < n or to > (row - 1) * melody.ticks_per_row)
  }

  height.one_turn_per_doubling(values, 0, 1)
  one_bell_per_doubling(values, row, n)
  if Score(values) returns score {
    one_bell_per_doubling(values, score.bells[n - 1].row, n)
    prove every bell in score.bells { from < bell.position }
    count_up_to(score, n, to)
  }
}

proof fn count_up_to(score: Score, n: Size, position: Int) {
  require 1 <= n <= score.bells.size, Int.min_value() <= position <= Int.max_value()

  claim if every index in 0..n { score.bells[index].position <= position } {
    score.rung_by(position) >= n
  }

  claim if every index in n - 1..score.bells.size { score.bells[index].position > position } {
    score.rung_by(position) < n
  }
}

// The tone is silent at just the rows that are zero, negative or missing, and is cut by any frame
// that passes one.
pub proof fn bad_values_break_the_tone(values: [Integer?], row: Size, from: Int, to: Int) {
  require row < values.size, from < row * melody.ticks_per_row <= to

  claim if Score(values) returns score and score.cue(from, to) returns cue {
    (cue.is_broken or exact(values[row]) > 0)
      and if to == row * melody.ticks_per_row { (cue.height is none) == (exact(values[row]) <= 0) }
  }
}
