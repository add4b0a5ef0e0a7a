// A Shepard tone. Its layers are an octave apart, and each fades in at the bottom and out at the
// top. After one octave every layer has taken the place of the next, so the tone can rise forever.
import math { tau }

pub const layer_count = 7

// The loudest layer is then near 470 Hz, which small speakers play well.
const lowest_hertz = 41.25
const glide_seconds = 0.02
const fade_seconds = 0.006
const shortest_seconds = 0.04  // A note or a break is held for long enough to be heard.
const inaudible = 0.0001

// How many octaves above the lowest pitch a layer is.
pub fn layer_place(layer: Int, octaves: F64) -> F64 {
  (octaves + F64(layer)).floor_mod(F64(layer_count))
}

pub fn layer_loudness(place: F64) -> F64 { 0.5 - 0.5 * (tau * place / F64(layer_count)).cos() }

// The second voice is reedy, so that the two can be told apart on a single speaker.
pub type Timbre = pure | reedy

const wave_size = 4096

fn wave(third: F64, fifth: F64) -> List<F64> {
  List.filled_by(wave_size, index => {
    angle = tau * F64(index) / F64(wave_size)
    (angle.sin() + third * (3.0 * angle).sin() + fifth * (5.0 * angle).sin()) / (1.0 + third)
  })
}

const pure_wave = wave(0.0, 0.0)
const reedy_wave = wave(0.3, 0.1)

// `phase` is the part of a cycle that's done, and `step` is how much a sample adds to that.
type Layer { phase: F64 = 0.0, step: F64 = 0.0, loudness: F64 = 0.0 }

pub type Tone {
  rate: F64,
  wave: List<F64>,
  layers: List<Layer> = List.filled(layer_count, Layer {}),
  target: F64? = none,
  octaves: F64 = 0.0,
  volume: F64 = 0.0,
  is_open: Bool = false,
  // The tone can't start or stop again until this runs out. Meanwhile, it notes what it owes.
  hold_left: F64 = 0.0,
  owes_break: Bool = false,
  owed_note: F64? = none,
}

pub fn Tone.new(rate: F64, timbre: Timbre) -> Tone {
  Tone { rate, wave: if timbre == :pure { pure_wave } else { reedy_wave } }
}

// A target of none is silence, and `passed` is a pitch on the way to that.
pub fn Tone.aim(edit self, target: F64?, passed: F64?, is_broken: Bool) {
  @target = target
  if @is_open {
    if is_broken or target is none { @owes_break = true }
  } else if (target else passed) is some(pitch) {
    @owed_note = pitch
  }
}

fn Tone.start_or_stop(edit self) {
  if @is_open and @owes_break {
    (@is_open, @owes_break, @owed_note) = (false, false, @target)
    @hold_left = shortest_seconds
  } else if @owed_note.take() is some(pitch) {
    // After a silence the tone comes in at its new pitch, since nothing is known of what lay
    // between.
    (@is_open, @owes_break, @octaves) = (true, @target is none, pitch)
    @hold_left = shortest_seconds
  }
}

// Moves the pitch on by some time. That's too slow to do for each sample, so it's done for each
// block.
pub fn Tone.retune(edit self, seconds: F64) {
  @hold_left = max(@hold_left - seconds, 0.0)
  if @hold_left == 0.0 { @start_or_stop() }
  if @target is some(target) and @is_open and not @owes_break {
    @octaves += (target - @octaves) * min(seconds / glide_seconds, 1.0)
  }

  for index in 0..layer_count {
    place = layer_place(index, @octaves)
    @layers[index].step = lowest_hertz * place.exp2() / @rate
    @layers[index].loudness = layer_loudness(place) * 2.0 / F64(layer_count)
  }
}

// The next sample, from -1 to 1.
pub fn Tone.next(edit self) -> F64 {
  wanted = if @is_open { 1.0 } else { 0.0 }
  if wanted == 0.0 and @volume < inaudible { return 0.0 }
  @volume += (wanted - @volume) / (fade_seconds * @rate)

  var sum = 0.0
  for edit layer in @layers {
    layer.phase += layer.step
    layer.phase -= layer.phase.floor()
    sum += layer.loudness * @wave[(layer.phase * F64(wave_size)).to_int_clamped(0, wave_size - 1)]
  }

  sum * @volume
}
