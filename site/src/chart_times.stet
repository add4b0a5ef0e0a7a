// The times that the chart shows. They're the first series', which are also a shared clock's.
import unicode
import ./school_year { SchoolYear }
import ./source { most_rows }
import ./time_kind { day_at, day_stamp, millionths, month_at, month_stamp }
import ./time_words
import ./timeline { Period }
import ./track { Track }

pub fn playhead_time(tracks: [Track], progress: F64) -> Text {
  lead = tracks[0]

  // The second is only asked where the first has no rows, which takes a shared clock.
  for track in tracks {
    row = track.row_at(progress) else continue
    if track.progress_of(row) == progress { return track.series.when(row) }
    if [lead, track].all(it => it.series.timeline.kind == :names) {
      return time_words.among_names(track.series.labels, track.position_at(progress))
    }

    break
  }

  time_words.on_clock(lead.series.timeline, lead.span, progress)
}

// How many figures fit across the chart, at least. chart.css shows the marks for just one of these.
pub table Room | figures: Int {
  narrow       | 30
  wide         | 60
}

// Places across the chart run from 0 to this, which each room's figures divide exactly.
pub const full_width = 60_000

const longest_mark = 21  // No number's time is longer, so only a name is ever cut.

// Its text is centered between `left` and `right`, and never drawn outside them.
pub data Mark { text: Text, left: Int, right: Int }

// The times between the chart's ends, at the finest round step that has room for them all.
pub fn marks_of(tracks: [Track], room: Room) -> List<Mark> {
  claim not result.is_empty() and are_apart(result)

  var best = List<Mark>()
  for step in steps_for(tracks[0]) {
    if not best.is_empty() and is_needlessly_fine(step, tracks[0]) { break }
    marks =
      times_at(step, tracks).filter_map(((stamp, text)) => mark_at(stamp, text, tracks[0], room))
    kept = spaced_out(marks)
    if best.is_empty() or kept.size == marks.size { best = kept }
    if kept.size < marks.size { break }
  }

  // There's nothing round between two neighboring days, months or names.
  if best.is_empty() {
    [Mark { text: playhead_time(tracks, 0.5), left: 0, right: full_width }]
  } else {
    best
  }
}

pub spec fn are_apart(marks: [Mark]) -> Bool {
  every later in 0..marks.size {
    every earlier in 0..later { marks[earlier].right <= marks[later].left }
  }
}

fn spaced_out(marks: [Mark]) -> List<Mark> {
  claim are_apart(result)

  var kept = List<Mark>()
  for mark in marks {
    if kept.all(earlier => earlier.right <= mark.left) { kept.push(mark) }
  }

  kept
}

// This is none if the text would stick out. It has a figure's width to spare on each side.
fn mark_at(stamp: Int, text: Str, lead: Track, room: Room) -> Mark? {
  middle = (lead.span.progress_at(stamp) * F64(full_width)).round().to_int_clamped()
  figure = full_width / room.figures
  half = min(unicode.display_width(text), longest_mark) * figure / 2
  if half == 0 or middle < half or middle + half > full_width { return none }
  Mark { text, left: middle - half - figure, right: middle + half + figure }
}

type Step = stamps(Int) | months(Int) | days(Int)

// These are 5, 2 and 1 times each power of ten, from the largest.
fn round_numbers(digits: Size) -> List<Int> {
  List.filled_by(digits, power => 10.pow(power)).flat_map(it => [it, 2 * it, 5 * it]).reversed()
}

// From the coarsest to the finest. It may be that no name fits at any step, so they end before one
// that has more times than a series can have rows.
fn steps_for(lead: Track) -> List<Step> {
  months = (round_numbers(4).map(years => 12 * years) + [6, 3, 2, 1]).map(it => Step.months(it))
  match lead.series.timeline.kind {
    :names | :numbers(_, _) | :school_years => round_numbers(19)
      .filter(size => (lead.span.to - lead.span.from) / size <= most_rows)
      .map(it => Step.stamps(it))
    :months => months
    :days => months + [15, 10, 5, 2, 1].map(it => Step.days(it))
  }
}

// Rows that are all at whole numbers are better marked by whole numbers.
fn is_needlessly_fine(step: Step, lead: Track) -> Bool {
  step is :stamps(size)
    and size < millionths
    and lead.series.timeline.stamps.all(stamp => stamp % millionths == 0)
}

// The stamp and the text of each time at that step, leaving out the chart's ends.
fn times_at(step: Step, tracks: [Track]) -> List<(Int, Text)> {
  span = tracks[0].span
  times = match step {
    :stamps(size) =>
      multiples(size, span.from, span.to).map(stamp => (stamp, number_text(stamp, tracks)))
    :months(count) => months_at(count, tracks[0])
    :days(count) => multiples(1, span.from, span.to)
      .filter(stamp => is_round_day(stamp, count))
      .map(stamp => (stamp, "{day_at(stamp)}"))
  }

  times.filter(((stamp, _)) => span.from < stamp < span.to)
}

fn multiples(size: Int, from: Int, to: Int) -> List<Int> {
  first = from.ceil_div(size)
  List.filled_by(to.floor_div(size) - first + 1, at => (first + at) * size)
}

// This is empty if there's no name for that time.
fn number_text(stamp: Int, tracks: [Track]) -> Text {
  lead = tracks[0].series
  match lead.timeline.kind {
    :school_years if stamp % millionths == 0 => {
      first = SchoolYear.read(lead.labels[0]) else panic("every label is a school year")
      first.label_for(stamp / millionths)
    }
    :names => tracks.filter_map(track => label_at(stamp, track)).first() else ""
    else => time_words.figure(lead.timeline, stamp)
  }
}

fn label_at(stamp: Int, track: Track) -> Text? {
  (first, end) = track.series.timeline.rows_in(Period { from: stamp, to: stamp })
  if first < end { track.series.labels[first] } else { none }
}

fn months_at(count: Int, lead: Track) -> List<(Int, Text)> {
  has_days = lead.series.timeline.kind == :days
  ends = [lead.span.from, lead.span.to].map(stamp => if has_days {
    month_stamp(day_at(stamp).year_month())
  } else {
    stamp
  })

  // A January's stamp is one more than a multiple of twelve.
  multiples(count, ends[0] - 1, ends[1] - 1).map(before => {
    month = month_at(before + 1)
    stamp = if has_days { day_stamp(month.first_day()) } else { before + 1 }
    (stamp, if count >= 12 { month.year.zero_pad(4) } else { "{month}" })
  })
}

// A longer step begins again with each month, and leaves out the 30th, which is next to the 1st.
fn is_round_day(stamp: Int, count: Int) -> Bool {
  day = day_at(stamp).day
  if count < 5 { stamp % count == 0 } else { day == 1 or (day % count == 0 and day < 30) }
}
