import ./helpers { Steps, elapsed, series_labeled, table_of }
import ./source { Source }

fn name_of(refusal: Refusal) -> Str {
  match refusal {
    :unreadable_from => "unreadable_from"
    :unreadable_to => "unreadable_to"
    :backwards => "backwards"
    :shortfall(shortfall) => shortfall.name
  }
}

// The labels that are kept, or else why the period is refused.
fn kept(table: Str, from: Str, to: Str) -> Text {
  series = series_labeled(table)
  ends = Ends { from: End.read(from, series), to: End.read(to, series) }
  period = ends.period_of(series) catch refusal { return name_of(refusal) }
  series.during(period).labels.join("|")
}

const years = "Year|-3000|1800|1900|2000"
const ago = "Years ago|3000|2000|1|0"
const school = "Year|2010/11|2011/12|2012/13|2015/16"
const days = "Date|2019-12-31|2020-01-01|2020-02-29|2020-03-01|2020-12-31|2021-01-01"
const months = "Month|2019-12|2020-01|2020-02|2020-12|2021-01"
const names = "Month|Jan|feb|Feb|Mar|Jan|Apr"

test kept {
  years, "", " "                                  => "-3000|1800|1900|2000"
  years, " 1800\u{a0}", "Year 1,900"              => "1800|1900"
  years, "−3000", "1899.999"                      => "-3000|1800"
  years, "1800.001", "1e30"                       => "1900|2000"
  years, "-1e30", "1800"                          => "-3000|1800"
  years, "soon", "later"                          => "unreadable_from"
  years, "1800", "day 2000"                       => "unreadable_to"
  years, "2000 years ago", ""                     => "unreadable_from"
  years, "1900", "1800"                           => "backwards"
  years, "1900", "1900"                           => "too_few_rows"
  years, "2500", ""                               => "too_few_rows"

  "Year (BC)|3000|2000|1000", "-2000", ""         => "-2000|-1000"
  "Year (BC)|3000|2000|1000", "", "year -2000"    => "-3000|-2000"
  "Day|0,5|1,5|1.000|2.000", "1,5", "1.000"       => "1,5|1.000"
  "Day|0,5|1,5|1.000|2.000", "day 0,75", ""       => "1,5|1.000|2.000"

  ago, "2000", "0"                                => "2000|1|0"
  ago, "2000 years ago", "1 year ago"             => "2000|1"
  ago, "0", "2000"                                => "backwards"
  ago, "", "-2000"                                => "unreadable_to"
  "Million years BP|500|300|100", "300 million years BP", "" => "300|100"

  school, "2011/12", ""                           => "2011/12|2012/13|2015/16"
  school, "2011-12", "2014–2015"                  => "2011/12|2012/13"
  school, "year 2010.5", "2012"                   => "2011/12|2012/13"
  school, "2011/13", ""                           => "unreadable_from"

  days, "2020", "2020"                            => "2020-01-01|2020-02-29|2020-03-01|2020-12-31"
  days, "2020", "2020-02"                         => "2020-01-01|2020-02-29"
  days, "2020-03", "2020"                         => "2020-03-01|2020-12-31"
  days, "2020-02-29", "2020-03-01"                => "2020-02-29|2020-03-01"
  days, "2020-02-29 07:00", "2020-12-31 07:00"    => "2020-03-01|2020-12-31"
  days, "2020-02-29 07:00", "2020-02-29"          => "too_few_rows"
  days, "2021", "2020-12-31"                      => "backwards"
  days, "2020-02-30", ""                          => "unreadable_from"

  months, "2020", "2020"                          => "2020-01|2020-02|2020-12"
  months, "2020-01-01", "2020-02-01"              => "2020-01|2020-02"
  months, "2020-01-16", "2020-12-16"              => "2020-02|2020-12"
  months, "2020-01-16", "2020-01-20"              => "too_few_rows"
  months, "2020-01-20", "2020-01-16"              => "backwards"

  names, "Feb", "APR"                             => "Feb|Mar|Jan|Apr"
  names, "Jan", "Feb"                             => "Jan|feb|Feb"
  names, "Mar", "Jan"                             => "backwards"
  names, "2", ""                                  => "unreadable_from"
  "Year|1900|1800|1850|1700", "1800", "step 1850" => "1800|1850"
  "Year|1900|1800|1850|1700", "1801", ""          => "unreadable_from"
}

test "a single column's ends are numbers of steps, and some value has to be above zero" {
  series = Source { text: "0\n-5\n30\n60" }.read().series
  ends = Ends { from: End.read("step 1.5", series), to: End.read("99", series) }
  expect series.during(ends.period_of(series)).labels == ["2", "3", "4"]
  expect Ends { to: End.read("2", series) }.period_of(series) fails Refusal.shortfall(
    :nothing_positive
  )
}

test "each row's time, with its unit or without, is read as that row's" (steps: Steps, kind: u8) {
  times = elapsed(steps)
  day = time.Date { year: 2019, month: 12, day: 31 }
  (heading, labels): (Text, List<Text>) = match kind % 7 {
    0 => ("Week", times.map(it => "{it - 100}.25"))
    1 => ("Thousands of years BP", times.map(it => "{times[steps.size] - it}"))
    2 => ("Year BC", times.map(it => "{times[steps.size] - it}"))
    3 => ("Year", times.map(it => "{1999 + it}-{(it % 100).zero_pad(2)}"))
    4 => ("Date", times.filter_map(it => day.plus_days(it)).map(it => "{it}"))
    5 => ("Month", times.filter_map(it => day.year_month().plus_months(it)).map(it => "{it}"))
    else => ("Place", times.map(it => "Town {it}"))
  }

  series = Source { text: table_of(heading, labels, steps) }.read().series
  for row, stamp in series.timeline.stamps {
    for text in [series.labels[row], series.when(row)] {
      extent = End.read(text, series).extent else panic("{text} is shown")
      expect extent.first == (stamp, 0) and extent.last.0 == stamp
    }
  }
}
