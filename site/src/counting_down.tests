// Tables whose times count down, from the text to what's heard and shown.
import test_tabs { becomes_true, css, open_tab }
import ./helpers {
  Steps, addition_to, cues_for, elapsed, in_plain_years, open_comparison, open_dialog, paste,
  rings_at, save_sound, sound_of, stretch_cells, table_of, track_of,
}
import ./source { Source }
import ./timeline { Timeline }

const people = "Years ago, People\n3000, 100\n2000, 200\n1000, 400\n0, 1600"
const others = "Year, Others\n-2000, 10\n1000, 80"

test "years ago are played from the largest, and shown as the table has them" with test_tabs {
  expect rings_at(cues_for(people), [10.0, 20.0, 25.0, 30.0])
  tab = open_dialog(people)
  expect tab.texts(css(".preview p")) == [
    "4 rows, from 100 (3000 years ago) to 1,600 (0 years ago).",
    "The times count down, so the largest is the earliest.",
  ]

  tab.click("Use this series")
  expect tab.texts(css(".readout :is(.when, .value)")) == ["3000 years ago", "100"]
  expect tab.texts(css(".ends span")) == ["3000 years ago", "0 years ago"]
  expect stretch_cells(tab) == [
    "3000 years ago to 1000 years ago", "Grows", "+0.069% per year", "doubles every 1,000 years",
    "100 → 400",
    "1000 years ago to 0 years ago", "Grows faster", "+0.14% per year", "doubles every 500 years",
    "400 → 1,600",
  ]
}

test "the saved sound is the same either way up, under BP and in plain years" with test_tabs {
  set_time_limit(120s)
  tab = open_tab("/")
  for text in [
    people,
    "Years ago, People\n0, 1600\n1000, 400\n2000, 200\n3000, 100",
    "Years BP, People\n3000, 100\n2000, 200\n1000, 400\n0, 1600",
    "Year, People\n-3000, 100\n-2000, 200\n-1000, 400\n0, 1600",
  ] {
    paste(tab, text)
    save_sound(tab)
  }

  saved = tab.downloads()
  expect saved.size == 4 and saved.all(file => file.body == saved[3].body)
}

test "steady addition's bells are marked in years ago" with test_tabs {
  expect rings_at(cues_for(people, second: addition_to(people, :same_end).series, voice: 1), [
    2.0, 6.0, 14.0, 30.0,
  ])
  tab = open_comparison(people, "Steady addition, to the same end")
  tab.type("Moment", "1000")
  expect tab.texts(css(".voice-1 .trend")) == ["Grows as it adds 0.5 per year"]
  expect tab.texts(css(".voice-1 .reached .when"))
    == ["3000 years ago", "2800 years ago", "2400 years ago", "1600 years ago", "0 years ago"]
}

test "years BC share a clock with other years, and years ago don't" {
  (ancient, second) =
    ("Year (BC), People\n3000, 100\n2000, 200\n1000, 400", track_of(others).series)
  expect rings_at(cues_for(ancient, second: second), [7.5, 15.0])
  expect rings_at(cues_for(ancient, second: second, voice: 1), [15.0, 22.5, 30.0])
  expect rings_at(cues_for(people, second: second), [10.0, 20.0, 25.0, 30.0])
  expect rings_at(cues_for(people, second: second, voice: 1), [10.0, 20.0, 30.0])
}

test "a heading that only looks like a countdown isn't one" with test_tabs {
  tab = open_dialog("Year in Chicago, People\n1900, 400\n1850, 200\n1800, 100")
  expect tab.texts(css(".preview .warning"))
    == ["The newest row came first, so the order was reversed."]
  tab.click("Use this series")
  expect tab.is_visible("doubles every 50.0 years")
  paste(tab, "Year (negative is BC), People\n-1000, 100\n1000, 400")
  expect tab.is_visible("doubles every 1,000 years") and tab.is_visible("-1000 to 1000")
}

// The labels that count down to `last`.
fn down_to(last: Int, steps: Steps) -> List<Text> {
  times = elapsed(steps)
  times.map(time => "{last + times[steps.size] - time}")
}

test "counting down sounds like plain years at the same intervals, either way up" (
  steps: Steps,
  last: u32,
  is_newest_first: Bool,
  picks: (u8, u8, u8),
) {
  start = ["Years ", "days\u{a0}", "", "Age ", "Time before now, "][picks.0 % 5]
  word = ["ago", "AGO", "BP", "bp", "BC", "Bc", "BCE", "bce"][picks.1 % 8]
  ending = [Text(word), "({word})", "[{word}]", "(years {word})"][picks.2 % 4]
  text = table_of(start + ending, down_to(last, steps), steps, is_newest_first: is_newest_first)
  expect sound_of(text) == sound_of(in_plain_years(steps))

  notes = Source { text }.read().notes
  expect notes.any(note => note.contains("count down"))
  expect notes.any(note => note.contains("reversed")) == is_newest_first
}

test "nothing else counts down" (steps: Steps, last: u8, is_newest_first: Bool) {
  (heading, lowest) = each(
    ("Year in Chicago", 0),
    ("Year (BC is negative)", 0),
    ("Year AD/BC", 0),
    ("Year ABC", 0),
    ("Years ago", -256),
    ("Year (BC)", -256),
  )
  labels = down_to(lowest + last, steps)
  reading =
    Source { text: table_of(heading, labels, steps, is_newest_first: is_newest_first) }.read()
  expect reading.series.labels == labels.reversed()
    and reading.series.when(0) == "year {lowest + last}"
  expect not reading.notes.any(note => note.contains("count down"))
}

// The time of each row, and of some moments between them.
fn times_shown(text: Str) -> List<Text> {
  series = track_of(text).series
  whole = series.timeline.instants_between(0, series.labels.size - 1)
  List.filled_by(series.labels.size, row => series.when(row))
    + List.filled_by(17, part => series.when_after(0, whole * part / 17))
}

test "years BC are shown just as if they'd been typed as negative" (steps: Steps, last: u8) {
  labels = down_to(last, steps)
  typed = table_of("Year", labels.map(it => if it == "0" { it } else { "-{it}" }), steps)
  text = table_of(each("Year (BC)", "BCE", "Date BC"), labels, steps)
  expect times_shown(text) == times_shown(typed)
  expect track_of(text).series.labels == track_of(typed).series.labels
}

test "a time that counts back is never negative, and falls as the listen goes on" (
  steps: Steps,
  last: u8,
) {
  (heading, ending) = each(("Years ago", "ago"), ("Days ago", "ago"), ("Age (BP)", "BP"))
  labels = down_to(last, steps)
  shown = times_shown(table_of(heading, labels, steps))
  expect shown.all(time => time[0].is_digit() and time.ends_with(ending))

  figures = shown.map(time => Text(time.cut(' ').0))
  expect figures[..labels.size] == labels
  between = (figures[labels.size..] + [labels[steps.size]]).filter_map(it => it.to_float())
  expect figures[labels.size] == labels[0] and between.size == 18
  for at in 1..18 { expect between[at] < between[at - 1] }
}

// The headings in a group count time alike.
const clocks: List<List<Text>> = [
  ["Years ago", "YEARS (BP)", "Age [years ago]", "BP", "Age (cal BP)"],
  ["Days ago", "Time (days ago)"],
  ["Centuries ago", "Time (centuries ago)"],
  ["Decades ago"],
  ["ka BP"],
  ["Year", "Year (BC)", "BCE"],
  ["Day"],
  ["Step"],
]

test "two series that overlap share a clock just when they count time alike" {
  var timelines = List<(Int, Timeline)>()
  for group, headings in clocks {
    for heading in headings {
      sign = if heading is "Year" | "Day" | "Step" { "-" } else { "" }
      timelines.push((group, track_of("{heading}\tSize\n{sign}9\t1\n{sign}2\t2").series.timeline))
    }
  }

  for (group, timeline) in timelines {
    expect timelines.map(it => timeline.span_with(it.1) is not none)
      == timelines.map(it => it.0 == group)
  }
}

fn ends_of(heading: Str, first: Str, last: Str) -> Text {
  series =
    Source { text: "{heading};Size\n{first};1\n{last};2", has_decimal_comma: true }.read().series
  "{series.when(0)} | {series.when(1)} | {series.timeline.unit()}"
}

test ends_of {
  "Days ago", "21", "1"                  => "21 days ago | 1 day ago | day"
  "Years BP", "12.000", "0,5"            => "12.000 years BP | 0,5 years BP | year"
  "Years ago", "+3", "-0"                => "3 years ago | 0 years ago | year"
  "Years BC", "+3", "-0"                 => "year -3 | year 0 | year"
  "Centuries ago", "3", "2"              => "3 centuries ago | 2 centuries ago | step"
  "Time ago", "3", "2"                   => "3 steps ago | 2 steps ago | step"
  "Time ago", "3000", "2000"             => "3000 years ago | 2000 years ago | year"
  "Years ago", "3", "-0,0000001"         => "-0,0000001 | year 3 | year"
  "Days ago", "2020-03-09", "2020-03-01" => "2020-03-01 | 2020-03-09 | day"
}

test "a million years is the unit under a heading that says so" with test_tabs {
  species = "Million years ago, Species\n500, 10\n300, 40\n100, 160"
  expect rings_at(cues_for(species), [7.5, 15.0, 22.5, 30.0])
  tab = open_tab("/")
  paste(tab, species)
  expect tab.texts(css(".readout .when")) == ["500 million years ago"]
  expect stretch_cells(tab) == [
    "500 million years ago to 100 million years ago",
    "Grows",
    "+0.70% per million years",
    "doubles every 100 million years",
    "10 → 160",
  ]

  tab.type("Compare with", "Steady addition, to the same end")
  tab.type("Moment", "1000")
  expect tab.texts(css(".voice-1 .trend")) == ["Grows as it adds 0.375 per million years"]
  expect tab.texts(css(".voice-1 .reached .when"))
    == ["500", "473.3", "420", "313.3", "100"].map(it => "{it} million years ago")
}

test "long times fit a phone, and a falling line says how long ago it ended" with test_tabs {
  tab = open_tab("/")
  tab.resize(375, 700)
  paste(tab, "Thousands of years ago, Species\n500.25, 100\n450.25, 50\n100, 1600")
  tab.type("Compare with", "Steady addition, at the first step’s pace")
  tab.type("Moment", "1000")

  // That's 400.25, and a tie is rounded to the later time.
  expect tab.texts(css(".voice-1 .trend"))
    == ["Silent: it takes away 1 per thousand years, and reached zero 400.2 thousand years ago."]
  expect not tab.overflows_horizontally(css(".readout.voice-0 .when"))
  button = tab.bounding_box("Hear 500.25 thousand years ago to 450.25 thousand years ago")
  expect button.x + button.width <= 375.0
}
