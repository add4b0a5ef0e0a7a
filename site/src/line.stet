// The sound of steady addition. A line knows nothing of rows, so they can't change it.
import big { Integer }
import ./height { heights_of, octave }
import ./score { Cue }

// It goes straight from `start`, at instant 0, to `end`, at instant `length`.
pub data Line { start: Integer, end: Integer, length: Int } where start.sign() > 0 and length > 0

// This is multiplied by `length`, which keeps it whole and doesn't change its sound.
fn Line.value_at(self, instant: Int) -> Integer {
  @start.mul_int(@length).add(@end.sub(@start).mul_int(instant))
}

// This is none before the line begins, and once it has reached zero.
pub fn Line.height_at(self, instant: Int) -> Int? {
  if instant < 0 { return none }
  heights_of([@value_at(0), @value_at(instant)])[1]
}

// A line never turns back, so each whole turn that it's above its start is a new doubling.
pub fn Line.rung_by(self, instant: Int) -> Int { max(@height_at(instant) else 0, 0) / octave }

pub fn Line.cue(self, from: Int, to: Int) -> Cue {
  Cue { height: @height_at(to), bells: @rung_by(to) - @rung_by(from) }
}

// The instant at which one of its bells rings.
pub fn Line.bell_instant(self, doublings: Size) -> Int {
  require 1 <= doublings <= @rung_by(@length)

  @reaching(@start.shl(doublings))
}

pub fn Line.reaches_zero(self) -> Bool { @end.sign() <= 0 }

pub fn Line.last_heard(self) -> Int {
  if @reaches_zero() { @reaching(Integer.from_int(0)) - 1 } else { @length }
}

// The first instant by which it has got to a value that's on its way.
fn Line.reaching(self, value: Integer) -> Int {
  instant = value.sub(@start).mul_int(@length).div_rounded(@end.sub(@start), :ceiling)
  instant?.to_int() else panic("the value is between its ends")
}
