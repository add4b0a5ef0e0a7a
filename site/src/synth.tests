import math { tau }
import ./height { octave }
import ./helpers { addition_to, track_of }
import ./strikes { Sound }
import ./track { Track }

const rate = 16_000.0

// Gives the cues, and returns one channel of the sound that follows.
fn listen(edit synth: Synth, cues: [Cue], milliseconds: Int, channel: Int = 0) -> List<F64> {
  synth.follow(cues)
  var samples = List<F64>(), block = List.filled(16 * channels, F32(0.0))
  for _ in 0..milliseconds {
    synth.fill(edit block)
    for at in channel..block.size by channels { samples.push(F64(block[at])) }
  }

  samples
}

fn steady(height: Int) -> List<F64> {
  var synth = Synth(rate)
  _ = listen(edit synth, [Cue { height }], 100)
  listen(edit synth, [Cue { height }], 800)
}

// How strong one frequency is, as a term of a Fourier transform.
fn strength(samples: [F64], hertz: F64) -> F64 {
  var real = 0.0, imaginary = 0.0
  for index, sample in samples {
    real += sample * (tau * hertz * F64(index) / rate).cos()
    imaginary += sample * (tau * hertz * F64(index) / rate).sin()
  }

  2.0 * real.hypot(imaginary) / F64(samples.size)
}

fn peak(samples: [F64]) -> F64 { samples.map(sample => sample.abs()).max() else 0.0 }

test "a quarter of a doubling raises the pitch by a quarter of an octave" {
  expect strength(steady(0), 330.0) > 0.1
  raised = steady(octave / 4)
  expect strength(raised, 392.44) > 0.1 and strength(raised, 330.0) < 0.01
}

test "after any whole number of doublings, the tone sounds as it began" {
  (first, later) = (steady(0), steady(each(1, 63, -5) * octave))
  for hertz in [41.25, 82.5, 165.0, 330.0, 660.0, 1320.0, 2640.0, 5280.0] {
    expect strength(later, hertz).is_near(strength(first, hertz), 0.001)
  }
}

test "the layers fade in low and out high" {
  [lowest, low, middle, high, highest] = [41.25, 82.5, 660.0, 2640.0, 5280.0].map(
    hertz => strength(steady(0), hertz)
  ) else panic("there are five")
  expect lowest < 0.001 < low < middle and middle > high > 0.001 > highest
}

test "a break that's shorter than a frame is heard, and the tone comes back without a glide" {
  var synth = Synth(rate)
  _ = listen(edit synth, [Cue { height: 0 }], 100)
  after = listen(edit synth, [Cue { height: octave / 4, is_broken: true }], 90)
  expect peak(after[500..600]) < 0.005
  expect strength(after[800..], 1569.75) > 0.07
}

// The tone's peak in each 5 ms, from 40 ms before a listen until just after it. It has no bells.
fn tone_levels(track: Track, frames: Int, frame_ms: Int) -> List<F64> {
  var synth = Synth(rate)
  var samples = listen(edit synth, [], 40)
  for frame in 0..frames {
    cue = track.cue(F64(frame) / F64(frames), F64(frame + 1) / F64(frames))
    samples.append(listen(edit synth, [Cue { ..cue, bells: 0 }], frame_ms))
  }

  samples.append(listen(edit synth, [], 150))
  List.filled_by(samples.size / 80, at => peak(samples[at * 80..(at + 1) * 80]))
}

const clearly_heard = 0.1

test "daily values with blank weekends are heard, at the pace of 5,000 rows in 30 s" {
  days = List.filled_by(168, day => if day % 7 < 5 { "{100 + day}" } else { "?" })
  levels = tone_levels(track_of(days.join("\n")), 500, 2)
  expect levels.count(level => level > clearly_heard) >= 80
}

test "a value that comes and goes within a frame is heard, and not just its bells" {
  track = each(
    track_of("0 0\n1010 0\n1011 5\n1012 80\n1013 0\n2000 0"),
    addition_to("0 100\n1 50\n2000 900", :first_pace),
  )
  expect tone_levels(track, 60, 16).any(level => level > clearly_heard)
}

// A row comes `2^shift` ms after the last, so it may last for many frames or a small part of one.
data Row { shift: Shift, is_silent: Bool }
type Shift = Int where 0 <= it <= 8
type Rows = List<Row> where 1 <= it.size <= 10

test "each value is heard and each break is silent, however brief, and the tone doesn't linger" (
  rows: Rows,
  frame_ms: Few,
) {
  if rows.all(row => row.is_silent) { return }
  var text = "0\t0", times = List<Int>()
  for index, row in rows {
    times.push((times.last() else 0) + (1 << row.shift))
    text.add("\n{times[index]}\t{if row.is_silent { 0 } else { index + 1 }}")
  }

  // One more silent row makes the listen a whole number of frames.
  frames = times[rows.size - 1] / (frame_ms + 1) + 1
  length = frames * (frame_ms + 1)
  levels = tone_levels(track_of("{text}\n{length}\t0"), frames, frame_ms + 1)
  var last_note_ends = 0
  for index, row in rows {
    near = levels[times[index] / 5..(40 + times[index] + 100) / 5]
    if row.is_silent {
      expect near.any(level => level < 0.01)
    } else {
      expect near.any(level => level > clearly_heard)
      last_note_ends = (times[index] + (times.get(index + 1) else length)) / 2
    }
  }

  expect levels[(40 + last_note_ends + 120) / 5..].all(level => level < 0.01)
}

test "bells that are cued together are each struck, once" {
  strikes = each(0, 1, 4)
  var synth = Synth(rate)
  sound = listen(edit synth, [], 20) + listen(edit synth, [Cue { bells: strikes }], 1_000)
  peaks = List.filled_by(sound.size / 320, piece => peak(sound[piece * 320..(piece + 1) * 320]))
  jumps = List.filled_by(peaks.size - 1, at => peaks[at + 1] > peaks[at] * 1.15)
  expect jumps.count(is_jump => is_jump) == strikes
}

data Frame { cues: List<Cue>, blocks: Int = 1 }

// Plays the frames, and goes on until a bell that was still owed would have been struck.
fn perform(frames: [Frame], sample_rate: F64, block_size: Int) -> Sound {
  var synths = [Synth(sample_rate), Synth(sample_rate)]
  var sound = Sound {
    rate: sample_rate,
    block_size,
    is_duet: frames[0].cues.size > 1,
    samples: [],
    tones: [],
  }

  for frame in frames {
    synths[0].follow(frame.cues)
    synths[1].follow(frame.cues.map(cue => Cue { ..cue, bells: 0 }))
    for _ in 0..frame.blocks { add_block(edit sound, edit synths) }
  }

  while synths[0].owes_bells() { add_block(edit sound, edit synths) }
  for _ in 0..(0.15 * sample_rate).to_int_clamped() by block_size {
    add_block(edit sound, edit synths)
  }

  sound
}

fn add_block(edit sound: Sound, edit synths: [Synth]) {
  var block = List.filled(sound.block_size * channels, F32(0.0))
  synths[0].fill(edit block)
  for sample in block { sound.samples.push(F64(sample)) }
  synths[1].fill(edit block)
  for sample in block { sound.tones.push(F64(sample)) }
}

test "a long roll has a strike for every bell, hurried or not, in a browser's blocks" {
  set_time_limit(120s)
  cue = Cue { bells: each(2, 66, 700), is_hurried: each(false, true) }
  expect perform([Frame { cues: [cue] }], 48_000.0, 128).strikes(0).size == cue.bells
}

test "each voice strikes just its own bells, at its own pace" {
  (slow, quick) = each((0, 1), (1, 0))
  var cues = List.filled(2, Cue { height: 0, bells: 12 })
  cues[quick] = Cue { height: octave / 3, bells: 66, is_hurried: true }
  sound = perform([Frame { cues }], 44_100.0, 128)
  (slow_roll, quick_roll) = (sound.strikes(slow), sound.strikes(quick))
  expect slow_roll.size == 12 and slow_roll[0] == 0.0 and slow_roll[11] > 0.6
  expect quick_roll.size == 66 and quick_roll[0] == 0.0 and quick_roll[65] < 0.4
}

test "a quick roll stays quick when the listen is paused, or its voice is muted" {
  rolling = Frame { cues: [Cue {}, Cue { bells: 66, is_hurried: true }] }
  silent = Frame { cues: List.filled(each(0, 2), Cue {}) }
  roll = perform([rolling, silent], 48_000.0, 128).strikes(1)
  expect roll.size == 66 and roll[65] < 0.4
}

data Part { height: i16?, is_broken: Bool, bells: Few, is_hurried: Bool }
type Few = Int where 0 <= it <= 20

// A step with no parts is a pause. One with no blocks comes along with the next.
data Step { parts: (Part, Part)?, blocks: Few }
type Steps = List<Step> where it.size <= 8

fn Part.cue(self) -> Cue {
  Cue {
    height: @height.map(it => Int(it) * 1_000),
    is_broken: @is_broken,
    bells: @bells,
    is_hurried: @is_hurried,
  }
}

test "every bell that's cued is struck once, through rolls, breaks and pauses" (steps: Steps) {
  var frames: List<Frame> = [Frame { cues: [Cue {}, Cue {}] }]
  for step in steps {
    cues: List<Cue> = if step.parts is some((left, right)) { [left.cue(), right.cue()] } else { [] }
    frames.push(Frame { cues, blocks: step.blocks })
  }

  // These blocks last as long as a recording's, with fewer samples to work out.
  sound = perform(frames, 3_200.0, 8)
  for voice in 0..2 {
    expect sound.strikes(voice).size == frames.sum(frame => frame.cues.get(voice)?.bells else 0)
  }
}

test "two voices come from two sides" {
  var synth = Synth(rate)
  cues = [Cue { height: 0 }, Cue { height: octave / 4 }]
  left = listen(edit synth, cues, 500)
  right = listen(edit synth, cues, 500, channel: 1)
  expect strength(left, 330.0) > 3.0 * strength(right, 330.0)
  expect strength(right, 392.44) > 3.0 * strength(left, 392.44)
}

test "nothing clips, and the sound dies away when the cues end" {
  var synth = Synth(rate)
  loud = Cue { height: 12_345, bells: 200 }
  expect peak(listen(edit synth, List.filled(each(1, 2), loud), 500)) < 1.0
  _ = listen(edit synth, [], 8_000)
  expect peak(listen(edit synth, [], 50)) == 0.0
}
