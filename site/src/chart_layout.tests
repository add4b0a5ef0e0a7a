import ./helpers { addition_to, track_of }

const range = Range { low: 0, high: 4 }

test "lines stop at breaks, and a lone value gets a dot" {
  track = track_of("0 1\n1 2\n2 4\n4 0\n6 16\n10 ?")
  axis = Axis { ruler: :doublings, range }
  expect axis.line(track, :grows) == "M 0,1000 100,750 200,500"
  expect axis.dots(track) == "M0,1000h0M200,500h0M600,0h0"
  expect silences(track) == "M300 0H500V1000H300ZM800 0H1000V1000H800Z"
}

test "an ordinary scale starts at zero" {
  axis = Axis { ruler: :ordinary, range }
  expect axis.line(track_of("1\n4\n16"), :grows) == "M 0,937.5 500,750 1000,0"
  expect axis.gridlines().map(it => "{it.label} {it.y}") == ["×4 750", "×8 500", "×16 0"]
}

test "steady addition curves between its rows, and is straight on an ordinary scale" {
  track = addition_to("1800 100\n1950 1600", :same_end)
  curve = Axis { ruler: :doublings, range }.line(track, :grows).words().list()
  expect ["0,1000", "200,500", "500,228.1", "1000,0"].all(point => curve.has(point))
  straight = Axis { ruler: :ordinary, range }.line(track, :grows).words().list()
  expect ["0,937.5", "200,750", "600,375", "1000,0"].all(point => straight.has(point))
  expect silences(track) == ""
}

test "a falling line is drawn from its start until it reaches zero" {
  track = addition_to("0 ?\n1 100\n2 75\n10 400", :first_pace)
  axis = Axis { ruler: :doublings, range: Range { low: -10, high: 0 } }
  expect axis.line(track, :shrinks).starts_with("M 100,0 ") and axis.line(track, :grows) == ""
  expect axis.line(track, :shrinks).contains(" 300,100 ")
  expect axis.line(track, :shrinks).ends_with(" 500,1000")
  expect axis.dots(track) == "M100,0h0M500,1000h0"
  expect silences(track) == "M0 0H100V1000H0ZM500 0H1000V1000H500Z"
}
