import time
import ./ends { End }
import ./helpers { series_labeled }
import ./number { Number }
import ./time_kind { millionths }
import ./timeline { Period }
import ./voices

// A second table may follow the first, after "and".
fn tracks_for(tables: Str) -> List<Track> {
  (lead, second) = tables.cut_text(" and ")
  voices.tracks_of(series_labeled(lead), second.map(it => series_labeled(it)), Number.whole(1), 10)
}

fn time_shown(tables: Str, progress: F64) -> Text { playhead_time(tracks_for(tables), progress) }

test time_shown {
  "Year|1800|1900|2000", 0.25               => "year 1850"
  "Year|1800|1900|2000", 0.2517             => "year 1850"
  "Year|-10000|2023", 0.5                   => "year -3988"
  "Year|1800|1950.25", 1.0                  => "year 1950.25"
  "Hour|0|48", 0.3                          => "hour 14.4"
  "Day|0,5|1,5", 0.25                       => "day 0,75"
  "Years ago|3000|0", 0.25                  => "2250 years ago"
  "Year BC|3000|1000", 0.25                 => "year -2500"
  "Year|2010/11|2011/12|2014/15", 0.25      => "2011/12"
  "Year|2010/11|2011/12|2014/15", 0.625     => "year 2012.5"
  "Date|2020-01-01|2020-12-31", 0.5         => "2020-07-01"
  "Date|2020-03-01|2020-03-10", 0.5         => "2020-03-05 12:00"
  "Month|2020-01|2021-01", 0.5              => "2020-07"
  "Month|Jan|Feb|Mar", 0.625                => "Feb +0.25"
  "Month|Jan|Feb|Mar", 0.499                => "Feb"

  "Year|1900|2000 and Year|1800|1950", 0.25 => "year 1850"
  "Year|1900|2000 and Square|1|2|5", 0.25   => "year 1925"
  "Month|Jan|Feb and Town|A|B|C|D|E", 0.125 => "Jan +0.50"
  "Month|Jan|Feb and Town|A|B|C|D|E", 0.625 => "C +0.50"
}

test "the playhead has a time where neither series has rows" {
  period = Period { from: 1800 * millionths, to: 2000 * millionths }
  early = series_labeled("Year|1800|1850|2100").during(period)
  late = series_labeled("Year|1700|1950|2000").during(period)
  expect playhead_time(voices.tracks_of(early, late, Number.whole(1), 10), 0.5) == "year 1900"
}

fn marked(tables: Str, room: Room) -> Text {
  marks_of(tracks_for(tables), room).map(mark => mark.text).join(" ")
}

test marked {
  "Year|1800|2020", :wide                      => "1850 1900 1950 2000"
  "Year|1800|2020", :narrow                    => "1850 1900 1950 2000"
  "Year|-10000|2023", :wide                    => "-8000 -6000 -4000 -2000 0"
  "Year|-10000|2023", :narrow                  => "-5000 0"
  "Year|2000|2003", :wide                      => "2001 2002"
  "Year|2000|2001", :wide                      => "2000.5"
  "Hour|0|0,5|2", :narrow                      => "0,5 1 1,5"
  "Step|-4e12|4e12", :narrow                   => "0"
  "Years ago|3000|0", :wide                    => "2500 2000 1500 1000 500"
  "Year BC|3000|1000", :narrow                 => "-2500 -2000 -1500"
  "Year|1997/98|2001/02", :wide                => "1998/99 1999/00 2000/01"
  "Year|2008–2009|2030–2031", :wide            => "2010–2011 2015–2016 2020–2021 2025–2026"
  "Date|2015-01-01|2020-04-01", :wide          => "2016 2017 2018 2019 2020"
  "Date|2020-01-10|2020-12-31", :wide          => "2020-03 2020-05 2020-07 2020-09 2020-11"
  "Date|2020-02-10|2020-03-31", :wide          => "2020-02-15 2020-03-01 2020-03-15"
  "Date|2020-03-01|2020-03-10", :narrow        => "2020-03-05"
  "Date|2020-03-01|2020-03-02", :wide          => "2020-03-01 12:00"
  "Month|2020-11|2021-02", :wide               => "2020-12 2021-01"
  "Month|Jan|Feb|Mar|Apr", :narrow             => "Feb Mar"
  "Month|Jan|Feb", :narrow                     => "Jan +0.50"

  "Year|1900|2000 and Year|1800|1950", :narrow => "1850 1900 1950"
  "Square|1|64 and Year|1800|1950", :narrow    => "10 20 30 40 50 60"
  "Month|Jan|Feb and Town|A|B|C|D|E", :narrow  => "Feb C D"
}

type Shift = Int where 0 <= it <= 28

test "each mark is apart from the rest, and is where its text would be if it were typed" (
  begins: i16,
  length: u16,
  shift: Shift,
  kind: u8,
  room: Room,
) {
  (first, steps) = (Int(begins), Int(length) + 2)
  day = time.Date { year: 2000, month: 1, day: 1 }
  table = match kind % 6 {
    0 => "Year|{first << shift}e-3|{(first << shift) + (steps << (shift / 2))}e-3"
    1 => "Years ago|{(first.abs() + steps) << shift}e-6|{first.abs() << shift}e-6"
    2 => "Date|{[first, first + steps].filter_map(it => day.plus_days(it)).map(it => "{it}").join("|")}"
    3 => "Month|{month_at(first / 2 + 20_000)}|{month_at(first / 2 + 20_000 + steps)}"
    4 => "Year|1999/00|{2001 + steps % 500}/{((2 + steps) % 100).zero_pad(2)}"
    else =>
      "Town|{List.filled_by(3 + steps % 40, row => "{"N".repeat(shift % 5 + 1)}{row}").join("|")}"
  }

  [lead] = tracks_for(table) else panic("there's one series")
  marks = marks_of([lead], room)
  for at, mark in marks {
    extent = End.read(mark.text, lead.series).extent else panic("{mark.text} can be typed")
    place = lead.span.progress_at(extent.first.0)
    expect 0.0 < place < 1.0
    expect (place * F64(full_width) - F64(mark.left + mark.right) / 2.0).abs() <= 0.5001
    expect (mark.right - mark.left) * room.figures >= (mark.text.size + 2) * full_width
    if at > 0 { expect marks[at - 1].right <= mark.left }
  }
}

test "200 rows with a name in just the first are marked at once" {
  expect marks_of(tracks_for("Town|Bellwether{"|".repeat(199)}"), each(Room.all)).size >= 1
}

// These are blank, unseen, short, or too wide for most of the chart.
const odd_labels: List<Text> = ["", "\u{200b}", "May", "1800", "Before the railway was built"]

type Picks = List<u8> where 2 <= it.size <= 6

// A search among times that have no label takes far longer than a test may.
test "the chart is marked at once, whatever the labels and however long a clock they share" (
  picks: Picks,
  repeats: u8,
  last_step: u32?,
  room: Room,
) {
  labels = picks.map(pick => odd_labels[pick % odd_labels.size]).repeat(Int(repeats) + 1)
  second = last_step.map(it => " and Step|0|{(Int(it) + 1) * 900}") else ""
  tracks = tracks_for("Town|{labels.join("|")}{second}")
  marks = marks_of(tracks, room)
  expect marks.all(mark => tracks.any(track => track.series.labels.has(mark.text)))
    or marks.map(mark => mark.text) == [playhead_time(tracks, 0.5)]
}
