// Plays a listen into a WAV file, a piece at a time.
import ./score { Cue }
import ./synth { Synth, channels }

pub const pieces_per_second = 400

const rate = 32_000
const bytes_per_sample = 2
const ringing_seconds = 3

pub type Recording { synth: Synth = Synth(F64(rate)), samples: List<u8> = [] }

pub fn Recording.new() -> Recording { Recording {} }

pub fn Recording.add_piece(edit self, cues: [Cue]) {
  var block = List.filled(rate / pieces_per_second * channels, F32(0.0))
  @synth.follow(cues)
  @synth.fill(edit block)
  for sample in block {
    @samples.put_le16(u16.wrap((F64(sample) * 32_767.0).to_int_clamped(-32_767, 32_767)))
  }
}

// Lets the last bells be struck and die away.
pub fn Recording.ring_out(edit self) {
  while @synth.owes_bells() { @add_piece([]) }
  for _ in 0..ringing_seconds * pieces_per_second { @add_piece([]) }
}

pub fn Recording.wav(self) -> List<u8> {
  var format = List<u8>()
  format.put_le16(1)  // The samples aren't compressed.
  format.put_le16(channels)
  format.put_le32(rate)
  format.put_le32(rate * channels * bytes_per_sample)
  format.put_le16(channels * bytes_per_sample)
  format.put_le16(8 * bytes_per_sample)
  chunk("RIFF", concat(["WAVE", chunk("fmt ", format), chunk("data", @samples)]))
}

fn chunk(name: Str, body: [u8]) -> List<u8> {
  var bytes = concat([name])
  bytes.put_le32(u32(body.size))
  bytes.extend(body)
  bytes
}
