import ./examples { Example }
import ./helpers { addition_to, cues_through, rings_at, track_of }
import ./series { Addition }
import ./source { Source }

test "the town's eras are found again from its numbers" {
  town = track_of(Example.town.source().text)
  labels = town.series.labels
  expect town.phases.map(phase => "{labels[phase.first]} {labels[phase.last]} {phase.pace.name}")
    == [
      "1800 1850 grows", "1850 1884 faster", "1884 1914 slower", "1924 1950 level",
      "1950 1976 shrinks", "1976 2020 grows",
    ]
}

test "every example reads cleanly" {
  for example in Example.all { expect example.source().read().notes == [] }
}

expect track_of(Example.rice.source().text).bell_count() == 63
expect track_of("1\n2\n0\n4\n64").phases.map(phase => phase.pace) == [:grows, :grows]
expect range_of([track_of("4\n3\n20"), track_of("1\n2")]) == Range { low: -1, high: 3 }

test "in a break there's no phase, and the light waits where it was" {
  broken = track_of("1\n2\n0\n4\n64")
  expect broken.phase_at(0.5) is none and broken.octaves_at(0.5) is none
  expect broken.resting_octaves(0.5) == 1.0
}

test "frames of any length ring every bell once, however the rows are spaced" (
  rows: List<(u32, i16)>,
  frames: List<u8>,
) {
  var text = "0\t1\n1\t5", time = 1
  for (wait, value) in rows {
    time += Int(wait) + 1
    text.add("\n{time}\t{value}")
  }

  uneven = track_of(text)
  var from = 0.0, rung = 0
  for to in frames.sorted().map(frame => F64(frame) / 255.0) + [1.0] {
    expect uneven.cue(from, to).bells >= 0
    rung += uneven.cue(from, to).bells
    from = to
  }

  expect uneven.course is :score(score) and rung == score.bells.size and rung == uneven.bell_count()
}

test "steady addition slows down between rows, where a series glides" {
  text = "Year, People\n1800, 100\n{each("", "1875, 400\n")}1950, 1600"
  (series, line) = (track_of(text), addition_to(text, :same_end))
  expect rings_at(cues_through(series), [7.5, 15.0, 22.5, 30.0]) and series.octaves_at(0.5) == 2.0
  expect rings_at(cues_through(line), [2.0, 6.0, 14.0, 30.0]) and line.octaves_at(0.5) == 3.087463
}

test "each of steady addition's doublings takes twice as long as the last" {
  line = addition_to("Year, People\n1800, 40\n1850, 170\n1900, 12500", :same_end)
  expect rings_at(cues_through(line), [0.10, 0.29, 0.67, 1.44, 2.99, 6.07, 12.23, 24.56])
}

test "a falling line is heard until it reaches zero" {
  line = addition_to("Year, People\n1800, 100\n1810, 80\n1900, 400", :first_pace)
  expect [0.25, 0.375, 0.4999, 0.5, 0.54, 1.0].map(progress => line.octaves_at(progress))
    == [-1.0, -2.0, -12.287712, none, none, none]
  expect rings_at(cues_through(line), [])
}

// Together these stay under the 5,000 rows that a series may have.
type Waits = List<u8> where it.size <= 2_000
type Rows = List<(u8, i16?)> where it.size <= 2_000

// The line goes through the two `ends`. The other rows are unevenly spaced, and have any values.
test "steady addition sounds its line at every moment, whichever rows lie along the way" (
  kind: Addition,
  ends: (u16, u16),
  waits_before: Waits,
  along: Rows,
  last_waits: (u8, u8),
  frames: List<u16>,
) {
  (start, end) = (Int(ends.0) + 1, Int(ends.1) + 1)
  var rows = List<(u8, Int?)>()
  for wait in waits_before { rows.push((wait, 0)) }
  rows.push((0, start))
  if kind == :first_pace { rows.push((last_waits.0, end)) }
  for (wait, value) in along { rows.push((wait, value.map(it => Int(it)))) }
  if kind == :same_end { rows.push((last_waits.0, end)) }
  rows.push((last_waits.1, none))

  var text = "Day\tSize", days = List<Int>()
  for (wait, value) in rows {
    day = days.last().map(latest => latest + Int(wait) + 1) else 0
    days.push(day)
    text.add("\n{day}\t{value.map(it => "{it}") else ""}")
  }

  first_day = days[waits_before.size]
  second_day = days[if kind == :first_pace { waits_before.size + 1 } else { days.size - 2 }]
  line = addition_to(text, kind)

  // This counts in 65,536ths of a day, so that it's exact.
  var from = 0.0, rung = 0
  for frame in frames.sorted().map(it => Int(it)) + [65_536] {
    elapsed = frame * days[days.size - 1] - 65_536 * first_day
    base = start * 65_536 * (second_day - first_day)
    value = if elapsed < 0 { 0 } else { base + (end - start) * elapsed }
    cue = line.cue(from, F64(frame) / 65_536.0)
    from = F64(frame) / 65_536.0
    expect (cue.height is none) == (value <= 0)
    if cue.height is some(height) {
      expect in_octaves(height).is_near((F64(value) / F64(base)).log2(), 2e-6)
    }

    var doublings = 0
    while value >= base << (doublings + 1) { doublings += 1 }
    rung += cue.bells
    expect rung == doublings
  }
}

// A sample comes `(wait + 1) << shift` millionths of a day after the last, and may begin a new
// trend. Its `wobble` puts it up to twice the tolerance off that trend, and with none it's missing.
data Sample { wait: u8, shift: Shift, new_trend: i8?, wobble: i8? }

type Shift = Int where 0 <= it <= 48
type Samples = List<Sample> where 1 <= it.size <= 40
type Percent = Int where 1 <= it <= 100

fn points_of(samples: [Sample], percent: Int) -> List<(Int, F64?)> {
  waits = samples.map(sample => (Int(sample.wait) + 1) << sample.shift)
  var points: List<(Int, F64?)> = [(0, 1.0)]
  var time = 0, level = 1.0, trend = 3.0
  for row, sample in samples {
    if sample.new_trend is some(doublings) { trend = F64(doublings) / 4.0 }
    time += waits[row]
    level *= (trend * F64(waits[row]) / F64(waits.sum())).exp2()
    off = sample.wobble.map(it => (1.0 + F64(percent) / 100.0).pow(F64(it) / 64.0))
    points.push((time, off.map(it => level * it)))
  }

  points
}

fn value_of(point: (Int, F64?)) -> F64 { point.1 else panic("a stretch has crossed a break") }

// The most by which a value is above steady growth between the ends, or that is above a value.
fn worst_percent(points: [(Int, F64?)]) -> F64 {
  (first, last) = (points[0], points[points.size - 1])
  var worst = 1.0
  for point in points {
    share = F64(point.0 - first.0) / F64(last.0 - first.0)
    steady = value_of(first) * (value_of(last) / value_of(first)).pow(share)
    worst = max(worst, max(value_of(point) / steady, steady / value_of(point)))
  }

  (worst - 1.0) * 100.0
}

// Two heights, each off by a millionth of an octave, move a percentage by less than this.
const rounding_percent = 0.0003

test "each stretch is as steady as was asked, at its own rate, and no two neighbors are as one" (
  samples: Samples,
  percent: Percent,
) {
  points = points_of(samples, percent)
  lines = points.map(((time, value)) => "{time}e-6\t{value.map(it => "{it}") else ""}")
  series = Source { text: lines.join("\n") }.read().series
  phases = Track(series, series.timeline.span(), percent).phases
  for index, phase in phases {
    expect worst_percent(points[phase.first..phase.last + 1]) < F64(percent) + rounding_percent

    (first, last) = (points[phase.first], points[phase.last])
    doublings = (value_of(last) / value_of(first)).log2()
    expect (phase.rate * F64(last.0 - first.0) / 1e6).is_near(doublings, 2e-6)

    if index > 0 and phases[index - 1].last == phase.first {
      both = points[phases[index - 1].first..phase.last + 1]
      expect worst_percent(both) > F64(percent) - rounding_percent
    }
  }
}

test "a spike isn't steady, however long after the first row it comes" {
  spiked = track_of("-4e12 1\n-1 0\n0 1\n0.000001 100\n0.000002 1")
  expect spiked.phases.map(phase => phase.pace) == [:grows, :shrinks]
}

type Years = Int where 1 <= it <= 6

test "a stretch holds level just when it's under 1% a year, and under 5% in all" (
  first: u16,
  hundredths: i8,
  years: Years,
) {
  // The rate is in hundredths of a percent. The stretch follows a break, so both heights are
  // rounded.
  rate = Int(hundredths) * 2
  start = Int(first) + 1
  factor = (1.0 + F64(rate) / 10_000.0).powi(years)
  [phase] = track_of(
    "1998\t7\n1999\t0\n2000\t{start}\n{2000 + years}\t{F64(start) * factor}"
  ).phases else panic("there's one stretch")
  is_level = rate.abs() < 100 and 1.0 / 1.05 < factor < 1.05
  expect phase.pace == if is_level { Pace.level } else if rate > 0 { :grows } else { :shrinks }
}

fn paces(rows: Str) -> Text {
  track_of(rows.replace(" / ", "\n")).phases.map(phase => phase.pace.name).join(" ")
}

test paces {
  "2000 100 / 2001 101"            => "grows"
  "2000 100 / 2001 99"             => "shrinks"
  "2000 100 / 2001 100.999"        => "level"
  "2000 100 / 2001 99.001"         => "level"
  "0 100 / 0.000001 100"           => "level"
  "2000 50 / 2001 100 / 2002 104"  => "grows slower"

  // Growth isn't compared with a stretch that changes so little in all.
  "2000 100 / 2001 104 / 2002 208" => "grows grows"
}
