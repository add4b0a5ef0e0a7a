import ./helpers { addition_to }

test "a flood of bells at the very end is all recorded" {
  var recording = Recording()
  recording.add_piece([Cue { bells: 2_000 }])
  recording.ring_out()
  expect not recording.synth.owes_bells()
}

test "a steep line's opening roll doesn't hold up the bells that can be told apart" {
  line = addition_to("1\n1e{each(2..=20)}", :same_end)
  pieces = F64(30 * pieces_per_second)
  var recording = Recording()
  for piece in 0..pieces_per_second {
    recording.add_piece([line.cue(F64(piece) / pieces, F64(piece + 1) / pieces)])

    // From 0.4 s on, a bell is at least 0.2 s after the last.
    if F64(piece) >= 0.4 * F64(pieces_per_second) { expect not recording.synth.owes_bells() }
  }
}
