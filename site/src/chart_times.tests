import ./number { Number }
import ./series { Series }
import ./source { Source }
import ./timeline { Period, millionths }
import ./voices

// A heading and then the labels, with a bar between each. Every value is 1.
fn series_of(table: Str) -> Series {
  (heading, some(labels)) = table.cut('|') else panic("a heading comes first")
  text = "{heading}\tSize\n{labels.replace("|", "\t1\n")}\t1"
  Source { text, has_decimal_comma: table.has(',') }.read().series
}

// A second table may follow the first, after "and".
fn tracks_for(tables: Str) -> List<Track> {
  (lead, second) = tables.cut_text(" and ")
  voices.tracks_of(series_of(lead), second.map(it => series_of(it)), Number.whole(1), 10)
}

fn time_shown(tables: Str, progress: F64) -> Text { playhead_time(tracks_for(tables), progress) }

test time_shown {
  "Year|1800|1900|2000", 0.25               => "year 1850"
  "Year|1800|1900|2000", 0.2517             => "year 1850"
  "Year|-10000|2023", 0.5                   => "year -3988"
  "Year|1800|1950.25", 1.0                  => "year 1950.25"
  "Hour|0|48", 0.3                          => "hour 14.4"
  "Day|0,5|1,5", 0.25                       => "day 0,75"
  "Years ago|3000|0", 0.25                  => "2250 years ago"
  "Year BC|3000|1000", 0.25                 => "year -2500"
  "Year|2010/11|2011/12|2014/15", 0.25      => "2011/12"
  "Year|2010/11|2011/12|2014/15", 0.625     => "year 2012.5"
  "Date|2020-01-01|2020-12-31", 0.5         => "2020-07-01"
  "Date|2020-03-01|2020-03-10", 0.5         => "2020-03-05 12:00"
  "Month|2020-01|2021-01", 0.5              => "2020-07"
  "Month|Jan|Feb|Mar", 0.625                => "Feb +0.25"
  "Month|Jan|Feb|Mar", 0.499                => "Feb"

  "Year|1900|2000 and Year|1800|1950", 0.25 => "year 1850"
  "Year|1900|2000 and Square|1|2|5", 0.25   => "year 1925"
  "Month|Jan|Feb and Town|A|B|C|D|E", 0.125 => "Jan +0.50"
  "Month|Jan|Feb and Town|A|B|C|D|E", 0.625 => "C +0.50"
}

test "the playhead has a time where neither series has rows" {
  period = Period { from: 1800 * millionths, to: 2000 * millionths }
  early = series_of("Year|1800|1850|2100").during(period)
  late = series_of("Year|1700|1950|2000").during(period)
  expect playhead_time(voices.tracks_of(early, late, Number.whole(1), 10), 0.5) == "year 1900"
}
