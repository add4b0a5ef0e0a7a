import ./series { Addition }
import ./source { Source }

// A row comes `(wait + 1) << shift` millionths of a day after the last, so some are closer together
// than a float can tell.
data Row { wait: u8, shift: Shift, value: i16? }

// One more row is put among them, so that some value is above zero.
data Drawn { rows: Rows, positive: u8 }

type Shift = Int where 0 <= it <= 48
type Rows = List<Row> where 1 <= it.size <= 40

fn Drawn.values(self) -> List<Int?> {
  var values = @rows.map(row => row.value.map(it => Int(it)))
  values.insert(@positive % (values.size + 1), Int(@positive) + 1)
  values
}

fn Drawn.stamps(self, begins: Int) -> List<Int> {
  var stamps: List<Int> = [begins]
  for row in @rows {
    stamps.push(stamps[stamps.size - 1] + ((Int(row.wait) + 1) << row.shift))
  }

  stamps
}

// This is `digits` times 10^exponent.
data Factor { digits: u32 = 1, exponent: i8 = 0 } where digits > 0

fn Drawn.series(self, begins: Int = 0, factor: Factor = Factor {}) -> Series {
  var text = "Day\tSize"
  stamps = @stamps(begins)
  for row, value in @values() {
    cell = value.map(it => "{it * factor.digits}.{"0".repeat(row % 3)}e{factor.exponent}")
    text.add("\n{stamps[row]}e-6\t{cell else ""}")
  }

  Source { text }.read().series
}

// This counts as a person would, with no heights.
fn doublings_in(values: [Int?]) -> Int {
  positive = values.filter_map(value => value).filter(value => value > 0)
  start = positive.first() else return 0
  var doublings = 0
  while positive.any(value => value >= start << (doublings + 1)) { doublings += 1 }
  doublings
}

fn has_break(values: [Int?]) -> Bool { values.any(value => (value else 0) <= 0) }

// A frame ends anywhere, or three end on a row and a hair to either side of it.
type Frame = anywhere(u16) | around_row(u8)

fn moments_in(tracks: [Track], frames: [Frame]) -> List<F64> {
  rows = tracks.flat_map(
    track => List.filled_by(track.series.values.size, row => track.progress_of(row))
  )
  var moments: List<F64> = [1.0]
  for frame in frames {
    match frame {
      :anywhere(share) => moments.push(F64(share) / 65_535.0)
      :around_row(pick) => {
        moment = rows[pick % rows.size]
        moments.extend([moment.nextafter(0.0), moment, moment.nextafter(1.0)])
      }
    }
  }

  moments.sort_with((earlier, later) => earlier < later)
  moments
}

const unmuted = [false, false]

test "two series on one clock each ring their bells once and on time, and break where they should" (
  early: Drawn,
  late: Drawn,
  delay: u8,
  is_late_the_lead: Bool,
  frames: List<Frame>,
) {
  // One begins somewhere inside the other, so they always overlap.
  begins = Int(i128(early.stamps(0)[early.rows.size]) * delay / 256)
  length = max(early.stamps(0)[early.rows.size], late.stamps(begins)[late.rows.size])
  var pair = [(early, 0), (late, begins)]
  if is_late_the_lead { pair.reverse() }
  series = pair.map(((drawn, first)) => drawn.series(begins: first))
  tracks = tracks_of(series[0], series[1], Number.whole(1), 10)

  for voice, (drawn, first) in pair {
    values = drawn.values()
    places = drawn.stamps(first).map(stamp => F64(stamp) / F64(length))
    var from = 0.0, rung = 0, was_silent = false
    for to in moments_in(tracks, frames) {
      cue = cues_of(tracks, unmuted, from, to)[voice]
      rung += cue.bells

      // The rows that have been passed have rung, and the next may have begun to.
      passed = places.count(place => place <= to)
      expect cue.bells >= 0
      expect doublings_in(values[..passed]) <= rung
      expect rung <= doublings_in(values[..min(passed + 1, values.size)])
      if passed == 0 or to > places[places.size - 1] { expect cue.height is none }

      // A frame may end a hair short of a silent row, which has then broken the tone already.
      before = places.count(place => place <= from)
      if has_break(values[before..passed]) { expect cue.is_broken or was_silent }
      if cue.is_broken {
        expect has_break(values[before..min(passed + 1, values.size)])
      }

      (from, was_silent) = (to, cue.height is none)
    }

    expect rung == doublings_in(values)
  }
}

test "steady addition rings each doubling on its way once, however its rows are spaced" (
  drawn: Drawn,
  kind: Addition,
  frames: List<Frame>,
) {
  (series, values, stamps) = (drawn.series(), drawn.values(), drawn.stamps(0))
  points = List
    .filled_by(values.size, row => (i128(stamps[row]), i128(values[row] else 0)))
    .filter(((_, value)) => value > 0)
  tracks = tracks_of(series, series.by_addition(kind), Number.whole(1), 10)
  expect tracks.size == min(points.size, 2)
  if points.size < 2 { return }

  (first, start) = points[0]
  (second, through) = points[if kind == :same_end { points.size - 1 } else { 1 }]
  base = start * (second - first)
  end = base + (through - start) * (stamps[stamps.size - 1] - first)
  var doublings = 0
  while end >= base << (doublings + 1) { doublings += 1 }

  var from = 0.0, rung = 0
  for to in moments_in(tracks, frames) {
    bells = cues_of(tracks, unmuted, from, to)[1].bells
    expect bells >= 0
    (from, rung) = (to, rung + bells)
  }

  expect rung == doublings
}

test "text in other units gives both voices the same cues, whatever it's then multiplied by" (
  lead: Drawn,
  second: Drawn,
  addition: Addition?,
  factors: (Factor, Factor, Factor),
  frames: List<Frame>,
) {
  var listens = List<List<List<Cue>>>()
  for (of_lead, of_second, typed) in [(Factor {}, Factor {}, Factor {}), factors] {
    series = lead.series(factor: of_lead)
    other = if addition is some(kind) {
      series.by_addition(kind)
    } else {
      some(second.series(factor: of_second))
    }

    factor = Number.read("{typed.digits}e{typed.exponent}") else panic("it's a number")
    tracks = tracks_of(series, other, factor, 10)
    listens.push(moments_in(tracks, frames).map(to => cues_of(tracks, unmuted, to / 2.0, to)))
  }

  expect listens[1] == listens[0]
}
