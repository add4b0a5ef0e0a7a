import ./source { Source }

// The time that's some 48ths of the way from the first label to the last.
fn when_between(labels: [Str], part: Int) -> Text {
  series = Source { text: labels.map(label => "{label}\t1").join("\n") }.read().series
  whole = series.timeline.instants_between(0, labels.size - 1)
  series.when_after(0, Int((i128(whole) * part + 47) / 48))
}

test when_between {
  ["1800", "1950"], 16             => "year 1850"
  ["1800", "1950"], 1              => "year 1803.1"
  ["1800", "1950.25"], 48          => "year 1950.25"
  ["-2", "1"], 1                   => "step -1.937"
  ["-2", "1"], 32                  => "step 0"
  ["0", "0.000002"], 24            => "step 0.000001"
  ["-4e12", "4e12"], 36            => "step 2000000000000"
  ["1999-01-01", "2001-01-01"], 24 => "2000-01-01"
  ["2020-02-28", "2020-03-01"], 24 => "2020-02-29"
  ["2020-02-28", "2020-03-01"], 31 => "2020-02-29 07:00"
  ["2020-11", "2021-02"], 16       => "2020-12"
  ["2020-11", "2021-02"], 24       => "2020-12-16"
  ["1", "2", "3"], 30              => "step 2.25"
  ["April", "May", "June"], 24     => "May"
  ["April", "May", "June"], 30     => "May +0.25"
}

test "a time between rows has the table's decimal mark, since 1.125 would be typed back as 1125" {
  series = Source { text: "Day;Size\n1;1\n2;1", has_decimal_comma: true }.read().series
  expect series.when_after(0, series.timeline.instants_between(0, 1) / 8) == "day 1,125"
}
