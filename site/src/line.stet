// The sound of steady addition. A line knows nothing of rows, so they can't change it.
import big { Integer, power }
import ./height { Fraction, heights_of, octave }
import ./score { Cue }

// It goes straight from `start`, at instant 0, to `end`, at instant `length`.
pub data Line { start: Integer, end: Integer, length: Int } where start.sign() > 0 and length > 0

// This is multiplied by `length`, which keeps it whole and doesn't change its sound.
fn Line.value_at(self, instant: Int) -> Integer {
  claim result.value() == @start.value() * (@length - instant) + @end.value() * instant

  @start.mul_int(@length).add(@end.sub(@start).mul_int(instant))
}

fn Line.start_and_value(self, instant: Int) -> List<Integer?> { [@value_at(0), @value_at(instant)] }

// This is none before the line begins, and once it has reached zero.
pub fn Line.height_at(self, instant: Int) -> Int? {
  claim (result is none) == (instant < 0 or @value_at(instant).value() <= 0)

  if instant < 0 { return none }
  heights_of(@start_and_value(instant))[1]
}

// A line never turns back, so each whole turn that it's above its start is a new doubling.
pub fn Line.rung_by(self, instant: Int) -> Int { max(@height_at(instant) else 0, 0) / octave }

pub fn Line.cue(self, from: Int, to: Int) -> Cue {
  height = @height_at(to)
  Cue {
    height,
    passed_height: if height is none and to >= 0 { @height_at(max(from, 0)) } else { none },
    bells: @rung_by(to) - @rung_by(from),
    is_hurried: true,
  }
}

// The instant at which one of its bells rings.
pub fn Line.bell_instant(self, doublings: Size) -> Int {
  require 1 <= doublings <= @rung_by(@length)

  @reaching(@start.shl(doublings))
}

pub fn Line.reaches_zero(self) -> Bool { @end.sign() <= 0 }

pub fn Line.last_heard(self) -> Int {
  if @reaches_zero() { @reaching(Integer.from_int(0)) - 1 } else { @length }
}

// The first instant by which it has got to a value that's on its way.
fn Line.reaching(self, value: Integer) -> Int {
  instant = value.sub(@start).mul_int(@length).div_rounded(@end.sub(@start), :ceiling)
  instant?.to_int() else panic("the value is between its ends")
}

// Bell n has rung just when the line has reached 2^n times its start.
pub proof fn one_bell_per_doubling(line: Line, instant: Int, n: Size) {
  require instant >= 0, n >= 1

  claim if line.rung_by(instant) returns rung {
    (rung >= n) == (line.value_at(instant).value() >= line.value_at(0).value() * power(2, n))
  }

  if line.start_and_value(instant) returns values { height.one_turn_per_doubling(values, 1, n) }
}

// However a listen is cut into frames, no bell is lost, repeated or taken back.
pub proof fn frames_share_the_bells(line: Line, from: Int, middle: Int, to: Int) {
  claim if line.cue(from, middle) returns first
      and line.cue(middle, to) returns second
      and line.cue(from, to) returns both {
    first.bells + second.bells == both.bells
  }

  claim if from <= to and line.cue(from, to) returns cue { cue.bells >= 0 }

  if 0 <= from <= to and line.rung_by(from) returns rung and rung >= 1 {
    one_bell_per_doubling(line, from, rung)
    one_bell_per_doubling(line, to, rung)
  }
}

pub proof fn a_whole_listen_rings_every_bell(line: Line, from: Int, n: Size) {
  require from <= 0, n >= 1

  claim if line.cue(from, line.length) returns cue {
    (cue.bells >= n) == (line.end.value() >= line.start.value() * power(2, n))
  }

  one_bell_per_doubling(line, 0, 1)
  one_bell_per_doubling(line, line.length, n)
}

// A frame has a tone just when the line is above zero at some instant in it.
pub proof fn a_frame_sounds_what_it_passes(line: Line, from: Int, instant: Int, to: Int) {
  require from <= instant <= to

  claim if line.cue(from, to) returns cue {
    cue.has_tone() or instant < 0 or line.value_at(instant).value() <= 0
  }

  claim if line.cue(from, to) returns cue and cue.has_tone() {
    to >= 0 and line.value_at(max(from, 0)).value() > 0
  }
}

// Multiplying both ends by the same positive amount changes no frame's cue.
pub proof fn scaling_keeps_the_cues(
  line: Line,
  scaled: Line,
  factor: Fraction,
  from: Int,
  to: Int,
) {
  require is_scaled(line, scaled, factor)

  claim if line.cue(from, to) returns cue and scaled.cue(from, to) returns same { same == cue }

  scaling_keeps_height(line, scaled, factor, from)  // This gives the bells already rung.
  scaling_keeps_height(line, scaled, factor, to)  // This gives the pitch, and the rest.
  scaling_keeps_height(line, scaled, factor, 0)  // A first frame may pass this and end in silence.
}

pub spec fn is_scaled(line: Line, scaled: Line, factor: Fraction) -> Bool {
  factor.is_positive()
    and scaled.length == line.length
    and scaled.start.value() * factor.over == line.start.value() * factor.times
    and scaled.end.value() * factor.over == line.end.value() * factor.times
}

proof fn scaling_keeps_height(line: Line, scaled: Line, factor: Fraction, instant: Int) {
  require is_scaled(line, scaled, factor)

  claim if line.height_at(instant) returns level and scaled.height_at(instant) returns same {
    same == level
  }

  if line.start_and_value(instant) returns values
      and scaled.start_and_value(instant) returns others {
    height.scaling_keeps_heights(values, others, factor)
  }
}
