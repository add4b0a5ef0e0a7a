// Finds each strike of a bell in stereo samples. In a quick roll a strike hardly changes the
// loudness, so this follows the sound with a bell of its own. For each block it tries that bell
// both struck and left alone, and the samples have to match one of the two.
import ./chime { Chime }
import ./recording { Recording }
import ./score { Cue }

// What was heard, and the same listen with no bells cued. Each has left and right samples in turn.
pub data Sound { rate: F64, block_size: Int, is_duet: Bool, samples: List<F64>, tones: List<F64> }

const bell_hertz = [1320.0, 990.0]

// A bell is 0.42 of a voice. In a duet, a voice is 0.8 of its own side and 0.2 of the other.
fn Sound.bell_alone(self, voice: Int) -> List<F64> {
  List.filled_by(@samples.size / 2, frame => {
    near = @samples[2 * frame + voice] - @tones[2 * frame + voice]
    far = @samples[2 * frame + 1 - voice] - @tones[2 * frame + 1 - voice]
    (if @is_duet { (0.8 * near - 0.2 * far) / 0.6 } else { near }) / 0.42
  })
}

// This allows for a WAV file's rounding, which is a tenth of what the faintest strike changes.
fn plays_the_same(edit bell: Chime, block: [F64]) -> Bool {
  for sample in block {
    if not bell.next().is_near(sample, 0.0004) { return false }
  }

  true
}

// The time of each of a voice's strikes, in seconds.
pub fn Sound.strikes(self, voice: Int) -> List<F64> {
  var bell = Chime(@rate, bell_hertz[voice]), times = List<F64>()
  heard = @bell_alone(voice)
  for at in 0..heard.size by @block_size {
    var struck = copy bell
    if plays_the_same(edit bell, heard[at..at + @block_size]) { continue }
    struck.ring(1, false)
    struck.strike_if_due(1.0)
    if not plays_the_same(edit struck, heard[at..at + @block_size]) {
      panic("from sample {at}, this is neither a new strike nor the last one dying away")
    }

    bell = struck
    times.push(F64(at) / @rate)
  }

  times
}

// The sound in a WAV file. `script` has the cues for its pieces, of which only the tones are used.
pub fn recorded(wav: [u8], script: [List<Cue>]) -> Sound {
  samples = samples_in(wav)
  var tones = Recording()
  for piece in 0..samples.size / 160 {
    tones.add_piece(script.get(piece)?.map(cue => Cue { ..cue, bells: 0 }) else [])
  }

  Sound {
    rate: 32_000.0,
    block_size: 80,
    is_duet: script[0].size > 1,
    samples,
    tones: samples_in(tones.wav()),
  }
}

fn samples_in(wav: [u8]) -> List<F64> {
  List.filled_by((wav.size - 44) / 2, at => {
    word = wav.le16(44 + 2 * at) else panic("it's inside the file")
    F64(i16.wrap(word)) / 32_767.0
  })
}
