test "a flood of bells at the very end is all recorded" {
  var recording = Recording()
  recording.add_piece([Cue { bells: 2_000 }])
  recording.ring_out()
  expect not recording.synth.owes_bells()
}
