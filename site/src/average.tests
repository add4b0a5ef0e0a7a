// Averaging a series, against working out its means by hand and pasting those.
import ./helpers { Steps, elapsed, sound_of, sound_of_series, track_of, values_shown }
import ./track { Track }

// What a column of values is played as.
fn played(values: Str, rows: Rows) -> Text {
  lines = values.split(' ').list().map(value => "Row\t{value}")
  series = track_of("Name\tSize\n{lines.join("\n")}").series.averaged(rows)
  values_shown(series).join(" ")
}

test played {
  "10 30 20 70 30 140 70", 3       => "10 20 20 40 40 80 80"
  "10 10 10 50 10 10 10", 7        => "10 10 10 20 18 16.66 15.71"
  "100 300 500 1100", 2            => "100 200 400 800"
  "100 300 500 1100", 12           => "100 200 300 500"
  "0.1 0.2 0.6", 3                 => "0.1 0.15 0.3"
  "1e400 1e-400 3e-400", 2         => "1 × 10⁴⁰⁰ 5 × 10³⁹⁹ 2 × 10⁻⁴⁰⁰"
  "13 1 1 1 1 1 1 1 1 1 1 1 1", 12 => "13 7 5 4 3.4 3 2.714 2.5 2.333 2.2 2.09 2 1"
}

test "a break stays, and only a missing value is left out of the means after it" {
  expect played("30 60 0 90 30 60", 3) == "30 45 0 50 40 60"
  expect played("30 60 -30 90 30 60", 3) == "30 45 −30 40 30 60"
  expect played("30 60 ? 90 30 60", 3) == "30 45 ? 75 60 60"
  expect played("? ? 10 30", 2) == "? ? 10 20"
  expect played("10 -50 20 40", 2) == "10 −50 −15 30"
}

test "a series is left as it is if no average would be above zero" {
  series = track_of("-100\n1\n2").series
  expect series.averaged(3) == series and series.averaged(2).is_averaged
}

test "over one row, a series is itself" {
  series = track_of("3\n0\n5\n8").series
  expect series.averaged(1) == series
}

test "a mean that's just a doubling rings, and one that's a hair short doesn't" {
  for (last, bells) in [("1.3", 1), ("1.2{"9".repeat(390)}", 0)] {
    series = track_of("0.3\n0.2\n{last}").series.averaged(3)
    expect Track(series, series.timeline.span(), 10).bell_count() == bells
  }
}

// A slow model, from the ticket's words. Its means are multiplied by 12 factorial, to keep them
// whole.
fn means_by_hand(values: [Int?], rows: Int) -> List<Int?> {
  var means = List<Int?>()
  for row, own in values {
    var taken = List<Int>()
    for back in 0..rows {
      if back <= row and values[row - back] is some(value) { taken.push(value) }
    }

    means.push(own.map(it => if it <= 0 { it } else { taken.sum() * 479_001_600 / taken.size }))
  }

  means
}

fn in_years(years: [Int], values: [Int?]) -> Text {
  var text = "Year\tSize"
  for row, year in years {
    text.add("\n{1800 + year}\t{values[row].map(it => "{it}") else ""}")
  }

  text
}

test "averages sound like their means pasted in their place, however the rows are spaced" (
  steps: Steps,
  rows: Rows,
) {
  values: List<Int?> = [some(7)] + steps.map(step => step.value.map(it => Int(it)))
  typed = track_of(in_years(elapsed(steps), values)).series
  by_hand = in_years(elapsed(steps), means_by_hand(values, rows))
  series = typed.averaged(rows)
  expect sound_of_series(series) == sound_of(by_hand)
  expect Track(series, series.timeline.span(), 10).phases == track_of(by_hand).phases
  expect series.labels == typed.labels and series.timeline == typed.timeline
}
