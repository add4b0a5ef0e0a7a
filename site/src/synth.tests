import math { tau }
import ./height { octave }

const rate = 16_000.0

// Gives the cues, and returns one channel of the sound that follows.
fn listen(edit synth: Synth, cues: [Cue], milliseconds: Int, channel: Int = 0) -> List<F64> {
  synth.follow(cues)
  var samples = List<F64>(), block = List.filled(16 * channels, F32(0.0))
  for _ in 0..milliseconds {
    synth.fill(edit block)
    for at in channel..block.size by channels { samples.push(F64(block[at])) }
  }

  samples
}

fn steady(height: Int) -> List<F64> {
  var synth = Synth(rate)
  _ = listen(edit synth, [Cue { height }], 100)
  listen(edit synth, [Cue { height }], 800)
}

// How strong one frequency is, as a term of a Fourier transform.
fn strength(samples: [F64], hertz: F64) -> F64 {
  var real = 0.0, imaginary = 0.0
  for index, sample in samples {
    real += sample * (tau * hertz * F64(index) / rate).cos()
    imaginary += sample * (tau * hertz * F64(index) / rate).sin()
  }

  2.0 * real.hypot(imaginary) / F64(samples.size)
}

fn peak(samples: [F64]) -> F64 { samples.map(sample => sample.abs()).max() else 0.0 }

test "a quarter of a doubling raises the pitch by a quarter of an octave" {
  expect strength(steady(0), 330.0) > 0.1
  raised = steady(octave / 4)
  expect strength(raised, 392.44) > 0.1 and strength(raised, 330.0) < 0.01
}

test "after any whole number of doublings, the tone sounds as it began" {
  (first, later) = (steady(0), steady(each(1, 63, -5) * octave))
  for hertz in [41.25, 82.5, 165.0, 330.0, 660.0, 1320.0, 2640.0, 5280.0] {
    expect strength(later, hertz).is_near(strength(first, hertz), 0.001)
  }
}

test "the layers fade in low and out high" {
  [lowest, low, middle, high, highest] = [41.25, 82.5, 660.0, 2640.0, 5280.0].map(
    hertz => strength(steady(0), hertz)
  ) else panic("there are five")
  expect lowest < 0.001 < low < middle and middle > high > 0.001 > highest
}

test "a break that's shorter than a frame is heard, and the tone comes back without a glide" {
  var synth = Synth(rate)
  _ = listen(edit synth, [Cue { height: 0 }], 100)
  after = listen(edit synth, [Cue { height: octave / 4, is_broken: true }], 90)
  expect peak(after[500..600]) < 0.005
  expect strength(after[800..], 1569.75) > 0.07
}

test "bells that are cued together are each struck, once" {
  strikes = each(0, 1, 4)
  var synth = Synth(rate)
  sound = listen(edit synth, [], 20) + listen(edit synth, [Cue { bells: strikes }], 1_000)
  peaks = List.filled_by(sound.size / 320, piece => peak(sound[piece * 320..(piece + 1) * 320]))
  jumps = List.filled_by(peaks.size - 1, at => peaks[at + 1] > peaks[at] * 1.15)
  expect jumps.count(is_jump => is_jump) == strikes
}

test "two voices come from two sides" {
  var synth = Synth(rate)
  cues = [Cue { height: 0 }, Cue { height: octave / 4 }]
  left = listen(edit synth, cues, 500)
  right = listen(edit synth, cues, 500, channel: 1)
  expect strength(left, 330.0) > 3.0 * strength(right, 330.0)
  expect strength(right, 392.44) > 3.0 * strength(left, 392.44)
}

test "nothing clips, and the sound dies away when the cues end" {
  var synth = Synth(rate)
  loud = Cue { height: 12_345, bells: 200 }
  expect peak(listen(edit synth, List.filled(each(1, 2), loud), 500)) < 1.0
  _ = listen(edit synth, [], 8_000)
  expect peak(listen(edit synth, [], 50)) == 0.0
}
