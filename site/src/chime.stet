// A bell. Strikes that are asked for together are rung as a quick roll, so that each is heard.
import math { tau }

// A bell's partials aren't multiples of its pitch, and the high ones die first.
type Partial { ratio: F64, loudness: F64, seconds: F64 }

const partials = [
  Partial { ratio: 1.0, loudness: 0.5, seconds: 0.5 },
  Partial { ratio: 2.01, loudness: 0.22, seconds: 0.3 },
  Partial { ratio: 2.76, loudness: 0.2, seconds: 0.16 },
  Partial { ratio: 5.4, loudness: 0.08, seconds: 0.05 },
]

const attack_seconds = 0.001
const widest_spacing_seconds = 0.11
const roll_seconds = 0.4  // A long queue is rung faster, so that it doesn't fall far behind.
const hurried_roll_seconds = 0.05
const inaudible = 0.0001

type Vibration { phase: F64 = 0.0, energy: F64 = 0.0, level: F64 = 0.0 }

pub type Chime {
  rate: F64,
  hertz: F64,
  vibrations: List<Vibration> = List.filled(partials.size, Vibration {}),
  pub readonly waiting: Int = 0,
  is_hurried: Bool = false,
  rest_left: F64 = 0.0,
}

pub fn Chime.new(rate: F64, hertz: F64) -> Chime { Chime { rate, hertz } }

pub fn Chime.ring(edit self, strikes: Int, is_hurried: Bool) {
  claim @waiting == old @waiting + strikes

  @waiting += strikes

  // A pause or a muted voice cues no bells, and mustn't slow a roll that has begun.
  if strikes > 0 { @is_hurried = is_hurried }
}

pub fn Chime.is_behind(self) -> Bool { @waiting > 0 }

pub fn Chime.strike_if_due(edit self, seconds: F64) {
  // A bell leaves the queue only by being struck, and nothing else is struck.
  claim if @waiting == old @waiting {
    identical(@vibrations, old @vibrations)
  } else {
    old @waiting != 0
      and @waiting == old @waiting - 1
      and every vibration in @vibrations { vibration.energy == 1.0 }
  }

  @rest_left = max(@rest_left - seconds, 0.0)
  if @waiting == 0 or @rest_left > 0.0 { return }
  roll = if @is_hurried { hurried_roll_seconds } else { roll_seconds }
  @rest_left = min(widest_spacing_seconds, roll / F64(@waiting))
  @waiting -= 1
  for edit vibration in @vibrations { vibration.energy = 1.0 }
}

// The next sample, from -1 to 1.
pub fn Chime.next(edit self) -> F64 {
  claim @waiting == old @waiting

  var sum = 0.0
  for index, partial in partials {
    edit vibration = @vibrations[index]
    if vibration.energy < inaudible { continue }
    vibration.energy -= vibration.energy / (partial.seconds * @rate)
    vibration.level += (vibration.energy - vibration.level) / (attack_seconds * @rate)
    vibration.phase += @hertz * partial.ratio / @rate
    vibration.phase -= vibration.phase.floor()
    sum += partial.loudness * vibration.level * (tau * vibration.phase).sin()
  }

  sum
}
