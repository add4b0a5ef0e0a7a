import ./helpers { addition_to }
import ./strikes { recorded }

test "a flood of bells at the very end is all recorded" {
  flood: List<Cue> = [Cue { bells: 2_000, is_hurried: each(false, true) }]
  var recording = Recording()
  recording.add_piece(flood)
  recording.ring_out()
  expect not recording.synth.owes_bells()
  expect recorded(recording.wav(), [flood]).strikes(0).size == 2_000
}

test "a steep line's opening roll doesn't hold up the bells that can be told apart" {
  tens = each(2..=20)
  line = addition_to("1\n1e{tens}", :same_end)
  pieces = F64(30 * pieces_per_second)
  var recording = Recording(), script = List<List<Cue>>()
  for piece in 0..pieces_per_second {
    script.push([line.cue(F64(piece) / pieces, F64(piece + 1) / pieces)])
    recording.add_piece(script[piece])

    // From 0.4 s on, a bell is at least 0.2 s after the last.
    if F64(piece) >= 0.4 * F64(pieces_per_second) { expect not recording.synth.owes_bells() }
  }

  // In that second, the line has gone a thirtieth of its way.
  reached = 1.0 + ((10.0).powi(tens) - 1.0) / 30.0
  expect F64(recorded(recording.wav(), script).strikes(0).size) == reached.log2().floor()
}
