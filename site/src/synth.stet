// Turns cues into stereo samples. It has two voices, each with a tone and a bell.
import ./chime { Chime }
import ./height { in_octaves }
import ./score { Cue }
import ./tone { Tone }

pub const channels = 2

// These add up to less than 1, and so do the voices' shares of a channel, so nothing clips.
const tone_loudness = 0.55
const bell_loudness = 0.42
const near_share = 0.8

type Voice { tone: Tone, chime: Chime }

pub type Synth { rate: F64, voices: List<Voice>, is_duet: Bool = false }

pub fn Synth.new(rate: F64) -> Synth {
  voices: List<Voice> = [
    Voice { tone: Tone(rate, :pure), chime: Chime(rate, 1320.0) },
    Voice { tone: Tone(rate, :reedy), chime: Chime(rate, 990.0) },
  ]

  Synth { rate, voices }
}

// Takes a cue for each voice. A voice that has none falls silent, though its bell rings on.
pub fn Synth.follow(edit self, cues: [Cue]) {
  claim @voices.size == old @voices.size and every index, voice in @voices {
    voice.chime.waiting == (old @voices)[index].chime.waiting + (cues.get(index)?.bells else 0)
  }

  if not cues.is_empty() { @is_duet = cues.size > 1 }
  for index in 0..@voices.size {
    cue = cues.get(index) else Cue {}
    @voices[index].tone.aim(
      cue.height.map(in_octaves),
      cue.passed_height.map(in_octaves),
      cue.is_broken,
    )
    @voices[index].chime.ring(cue.bells, cue.is_hurried)
  }
}

pub fn Synth.owes_bells(self) -> Bool { @voices.any(voice => voice.chime.is_behind()) }

// Fills a block of a few milliseconds, with left and right samples in turn.
pub fn Synth.fill(edit self, edit block: [F32]) {
  frames = block.size / channels
  for edit voice in @voices {
    voice.tone.retune(F64(frames) / @rate)
    voice.chime.strike_if_due(F64(frames) / @rate)
  }

  (left_share, right_share) = if @is_duet { (near_share, 1.0 - near_share) } else { (1.0, 1.0) }
  for frame in 0..frames {
    first = @voices[0].next()
    second = @voices[1].next()
    block[channels * frame] = F32(first * left_share + second * (1.0 - left_share))
    block[channels * frame + 1] = F32(first * right_share + second * (1.0 - right_share))
  }
}

fn Voice.next(edit self) -> F64 { tone_loudness * @tone.next() + bell_loudness * @chime.next() }
