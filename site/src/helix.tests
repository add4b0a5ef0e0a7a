import ./helpers { addition_to, track_of }
import ./track { range_of }

const camera = Camera(Range { low: 0, high: 4 }, 0.0, 100.0)

test "each doubling is one turn, straight above the last" {
  expect camera.point(0.0) == Point { x: 222.0, y: 636.0 }
  expect camera.point(1.0) == Point { x: 222.0, y: 488.0 }
  expect camera.point(0.5).x == 22.0
  expect camera.path([Arc { low: 0.0, high: 0.75 }], :front).starts_with("M 22,562 ")
}

test "a tall spiral follows its light, and stops at each end" {
  tall = Range { low: -2, high: 63 }
  expect [0.0, 41.2, 63.0].map(focus => Camera(tall, focus, 100.0).bottom.round())
    == [-2.0, 30.0, 47.0]
}

fn lit(text: Str, progress: F64) -> List<Text> {
  lights(track_of(text), progress, camera).map(it => "{it.arc.low} to {it.arc.high} {it.pace.name}")
}

expect lit("1\n8\n2", 0.0) == []
expect lit("1\n8\n2", 0.25) == ["0 to 1.5 grows"]
expect lit("1\n8\n2", 0.75) == ["2 to 3 shrinks", "0 to 2 grows"]
expect lit("1\n2\n\n8\n64", 1.0) == ["3 to 4 grows", "0 to 1 grows"]
expect lit("1000\n2000\n\n2001\n4000", 1.0) == ["0 to 2 grows"]

test "steady addition lights the turns that its line has been over" {
  rising = addition_to("1\n16", :same_end)
  expect lights(rising, 0.2, camera) == [Light { arc: Arc { low: 0.0, high: 2.0 }, pace: :grows }]

  falling = addition_to("0 100\n1 80\n10 400", :first_pace)
  whole = Camera(range_of([falling]), 0.0, 100.0)
  for (progress, low) in [(0.375, -2.0), (0.6, -10.0)] {
    expect lights(falling, progress, whole)
      == [Light { arc: Arc { low, high: 0.0 }, pace: :shrinks }]
  }
}
