// Cutting a series to a period, against pasting only that period's rows.
import ./helpers { Steps, elapsed, sound_of, sound_of_series, track_of, values_shown }
import ./series { Series, Shortfall }
import ./time_kind { millionths }
import ./timeline { Period }
import ./track { Track }
import ./voices

fn between(from: Int?, to: Int?) -> Period {
  Period { from: from.map(it => it * millionths), to: to.map(it => it * millionths) }
}

// An end is on a row, or a year to either side of one.
data End { row: u8, offset: u8 }

fn End.year(self, years: [Int]) -> Int { years[@row % years.size] + Int(@offset % 3) - 1 }

fn rows_shown(series: Series) -> List<Text> {
  values = values_shown(series)
  List.filled_by(values.size, row => "{series.when(row)} {values[row]}")
}

test "a period sounds and reads like its rows pasted alone, or else is refused as they would be" (
  steps: Steps,
  ends: (End?, End?),
) {
  years = elapsed(steps).map(later => 1800 + later)
  values: List<Int?> = [some(7)] + steps.map(step => step.value.map(it => Int(it)))
  (from, to) = (ends.0?.year(years), ends.1?.year(years))
  var whole = "Year\tSize", alone = "Year\tSize", kept = List<Int>()
  for row, year in years {
    line = "\n{year}\t{values[row].map(it => "{it}") else ""}"
    if (from else year) <= year <= (to else year) {
      whole.add(line)
      alone.add(line)
      kept.push(values[row] else 0)
    } else {
      // Extra places outside the period change the units that every value is kept in.
      whole.add(if values[row] is none { line } else { "{line}.001" })
    }
  }

  series = track_of(whole).series
  if kept.size < 2 {
    expect series.during(between(from, to)) fails Shortfall.too_few_rows
  } else if kept.all(value => value <= 0) {
    expect series.during(between(from, to)) fails Shortfall.nothing_positive
  } else {
    part = series.during(between(from, to))
    expect sound_of_series(part) == sound_of(alone)
    expect rows_shown(part) == rows_shown(track_of(alone).series)
    expect Track(part, part.timeline.span(), 10).phases == track_of(alone).phases
  }
}

test "with no limits, a period is the series itself" {
  text = each("3\n0\n5", "Jan\t1\nFeb\t2", "2000-01\t1\n2010-01\t2", "Years ago\tSize\n9\t1\n0\t2")
  series = track_of(text).series
  expect series.during(Period {}) == series
}

// The unit of a whole table, and then that of all but its first row.
fn units_of(labels: [Str]) -> Text {
  series = track_of(labels.map(label => "{label}\t1").join("\n")).series
  part = series.during(Period { from: series.timeline.stamps[1] })
  "{series.timeline.unit()}, {part.timeline.unit()}"
}

test units_of {
  ["500", "1800", "1900"]                    => "step, step"
  ["1700", "1800", "1801"]                   => "year, year"
  ["2000-01", "2020-01", "2024-01"]          => "year, month"
  ["2000-01", "2020-01", "2024-02"]          => "year, year"
  ["2015-01-01", "2020-03-01", "2020-03-10"] => "year, day"
  ["2005-01-01", "2010-03-01", "2020-03-10"] => "year, year"
}

test "a time between two names is given from the name before it, in a period too" {
  part = track_of("Jan\t1\nFeb\t2\nMar\t3\nApr\t4").series.during(between(2, none))
  expect part.when_after(0, part.timeline.instants_between(0, 1) / 4) == "Feb +0.25"
}

test "two series whose labels aren't times are cut row for row" {
  lead = track_of("Jan\t1\nFeb\t2\nMar\t3").series
  second = track_of("Mar\t1\nApr\t2\nMay\t3\nJun\t4").series
  period = Period { from: lead.timeline.stamps[1] }
  expect voices.partner_during(lead, second, period).played()?.labels == ["Apr", "May", "Jun"]
}

test "years that don't overlap the first series' are played whole, even if they're in the period" {
  (lead, second) =
    (track_of("1800\t1\n1850\t2").series, track_of("1900\t1\n1950\t2\n2000\t3").series)
  expect voices.partner_during(lead, second, between(1800, 1950)) == :whole(second)
}
