import ./labels { timeline_of }

fn timeline(labels: [Text], heading: Str = "") -> Timeline {
  timeline_of(labels, heading, :point) else panic("those are times")
}

fn Timeline.times(self) -> List<F64> { List.filled_by(@stamps.size, row => @units_between(0, row)) }

expect timeline(["1800", "1900", "1950"]).times() == [0.0, 100.0, 150.0]
expect timeline(["1800", "1900"]).unit() == "year"
expect timeline(["0", "0.5"], heading: "Time (hours)").unit() == "hour"
expect timeline(["2020-02-28", "2020-03-01"]).times() == [0.0, 2.0]
expect timeline(["2020-11", "2021-02"]).times() == [0.0, 3.0]
expect timeline(["2000-01", "2010-07"]).times() == [0.0, 10.5]

test "labels that aren't rising times aren't a timeline" {
  second = each("2", "1", "soon", "", "2020-01-01", "1e30")
  expect timeline_of(["2", second], "", :point) is none
}

test "a listen moves evenly through time, and not through rows" {
  uneven = timeline(["1800", "1950", "2000"])
  expect [0.0, 0.375, 0.75, 0.875, 1.0].map(progress => uneven.position_at(progress, uneven.span()))
    == [0, 5_000, 10_000, 15_000, 20_000]
}

test "series that overlap share a clock" {
  (early, late) = (timeline(["1800", "1950"]), timeline(["1900", "2000"]))
  span = early.span_with(late) else panic("they overlap")
  expect [0.25, 0.5, 1.0].map(progress => late.position_at(progress, span)) == [-1, 0, 10_000]
  expect early.position_at(1.0, span) == 10_001
  expect early.span_with(timeline(["1950", "2000"])) is none
  expect early.span_with(timeline(["1800", "1950"], heading: "Day")) is none
}
