import ./helpers { track_of, values_shown }
import ./wording

// What's said of a series that doubles in each of its units, and then in three of them.
fn words_for(heading: Str) -> List<Text> {
  track = track_of("{heading}\tSize\n1\t1\n2\t2\n3\t0\n4\t1\n7\t2")
  unit = track.series.timeline.unit()
  [wording.growth(1.0, unit)] + track.phases.filter_map(phase => wording.doubling_time(phase, unit))
}

test "a thousand, million or billion before the unit is part of it" {
  (multiple, unit) = (each("thousand", "million", "billion"), each("year", "day"))
  heading = each(
    "{multiple} {unit}s",
    "{multiple.upper_ascii()}S OF {unit}s",
    "Time ({multiple} {unit}s)",
    "Age [{multiple}s of {unit}s]",
  )
  whole = "{multiple} {unit}s"
  expect words_for(heading)
    == ["+100% per {whole}", "doubles every {whole}", "doubles every 3.0 {whole}"]

  (series, back) = (
    track_of("{heading}\tSize\n1\t1\n2\t2").series,
    track_of("{heading} ago\tSize\n1\t1\n2\t2").series,
  )
  expect series.when(0) == "1 {whole}" and back.when(1) == "1 {whole} ago"
  expect series.timeline.span_with(track_of("{whole}\tSize\n1\t1\n2\t2").series.timeline)
    is not none
  for other in ["{unit}s", "{if multiple == "million" { "billion" } else { "million" }} {unit}s"] {
    expect series.timeline.span_with(track_of("{other}\tSize\n1\t1\n2\t2").series.timeline) is none
    expect back.timeline.span_with(track_of("{other} ago\tSize\n1\t1\n2\t2").series.timeline)
      is none
  }
}

test "a thousand that's elsewhere in a heading is no part of the unit" {
  heading = each("Year (people in thousands)", "Millionaire years", "Thousands sold by year")
  expect words_for(heading) == words_for("Year")
}

fn first_row(text: Str) -> Text {
  series = track_of(text).series
  "{series.name}: {values_shown(series)[0]} at {series.when(0)}"
}

test "a table with only spaces keeps its times' heading whole" {
  heading = each(
    "Years ago",
    "days AGO",
    "Years BP",
    "Years BCE",
    "Year (BC)",
    "Year [BP]",
    "Million years",
    "Million years ago",
    "Thousands of years BP",
  )
  name = each("People", "Town population")
  expect first_row("{heading} {name}\n30 1\n20 2") == first_row("{heading}\t{name}\n30\t1\n20\t2")
}

test "a table with only spaces keeps its values' heading whole" {
  name = each("BC", "BC population", "Mean BP", "Sales 2 years ago", "Million people")
  expect first_row("Year {name}\n1900 1\n1950 2") == "{name}: 1 at year 1900"
}

expect first_row("Years BP Shell\n1 5 7\n2 6 8") == "BP: 5 at year 1"
