import ./examples { Example }
import ./helpers { track_of }

test "the town's eras are found again from its numbers" {
  town = track_of(Example.town.source().text)
  labels = town.series.labels
  expect town.phases.map(phase => "{labels[phase.first]} {labels[phase.last]} {phase.pace.name}")
    == [
      "1800 1850 grows", "1850 1884 faster", "1884 1914 slower", "1924 1950 level",
      "1950 1976 shrinks", "1976 2020 grows",
    ]
}

test "every example reads cleanly" {
  for example in Example.all { expect example.source().read().notes == [] }
}

expect track_of(Example.rice.source().text).score.bells.size == 63
expect track_of("1\n2\n0\n4\n64").phases.map(phase => phase.pace) == [:grows, :grows]
expect range_of([track_of("4\n3\n20"), track_of("1\n2")]) == Range { low: -1, high: 3 }

test "in a break there's no phase, and the light waits where it was" {
  broken = track_of("1\n2\n0\n4\n64")
  expect broken.phase_at(0.5) is none and broken.octaves_at(0.5) is none
  expect broken.resting_octaves(0.5) == 1.0
}

test "frames of any length ring every bell once, however the rows are spaced" (
  rows: List<(u32, i16)>,
  frames: List<u8>,
) {
  var text = "0\t1\n1\t5", time = 1
  for (wait, value) in rows {
    time += Int(wait) + 1
    text.add("\n{time}\t{value}")
  }

  uneven = track_of(text)
  var from = 0.0, rung = 0
  for to in frames.sorted().map(frame => F64(frame) / 255.0) + [1.0] {
    expect uneven.cue(from, to).bells >= 0
    rung += uneven.cue(from, to).bells
    from = to
  }

  expect rung == uneven.score.bells.size
}
