import ./helpers { track_of }

const range = Range { low: 0, high: 4 }

test "lines stop at breaks, and a lone value gets a dot" {
  track = track_of("0 1\n1 2\n2 4\n4 0\n6 16\n10 ?")
  axis = Axis { ruler: :doublings, range }
  expect axis.line(track, :grows) == "M 0,1000 100,750 200,500"
  expect axis.dots(track) == "M0,1000h0M200,500h0M600,0h0"
  expect silences(track) == "M300 0H500V1000H300ZM800 0H1000V1000H800Z"
}

test "an ordinary scale starts at zero" {
  axis = Axis { ruler: :ordinary, range }
  expect axis.line(track_of("1\n4\n16"), :grows) == "M 0,937.5 500,750 1000,0"
  expect axis.gridlines().map(it => "{it.label} {it.y}") == ["×4 750", "×8 500", "×16 0"]
}
