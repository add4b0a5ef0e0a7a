// Reads a column of labels, as times if it can.
import time
import unicode
import ./heading { Countdown, countdown_named, unit_counted }
import ./number { DecimalMark, Number }
import ./school_year { SchoolYear, are_school_years }
import ./time_kind { day_stamp, largest_stamp, millionths, month_stamp }
import ./timeline { Timeline, are_rising }

// The labels as they're shown, and their times. Both are in the order of play, which is the reverse
// of the table's if its newest row came first.
pub data Labels { shown: List<Text>, timeline: Timeline, is_reversed: Bool = false }

pub fn Labels.read(typed: [Text], heading: Str, mark: DecimalMark) -> Labels {
  as_typed = timeline_of(typed, heading, mark)
  in_order = if as_typed is none { typed.reversed() } else { typed.list() }
  timeline = as_typed else timeline_of(in_order, heading, mark) else return names(typed)
  shown = in_order.map(label => shown_as(label, timeline))
  Labels { shown, timeline, is_reversed: as_typed is none }
}

// A label that counts down has no sign, except that 3000 BC is the year -3000.
fn shown_as(typed: Str, timeline: Timeline) -> Text {
  :numbers(_, some(countdown)) = timeline.kind else return typed
  unsigned = typed.replace("−", "-").strip_prefix("-") else typed.strip_prefix("+") else typed
  is_negative = countdown == :year_zero and Number.read(typed, timeline.mark)?.is_positive() == true
  if is_negative { "-{unsigned}" } else { unsigned }
}

fn names(typed: [Text]) -> Labels {
  shown = List.filled_by(typed.size, row => if is_blank(typed[row]) {
    "row {row + 1}"
  } else {
    typed[row]
  })

  Labels { shown, timeline: Timeline.even(typed.size, :names) }
}

// A web page's empty cell may hold a space that doesn't break.
pub fn is_blank(cell: Str) -> Bool { unicode.trim(cell) == "" }

// A single column's rows are numbered steps.
pub fn Labels.numbered(rows: Size) -> Labels {
  Labels {
    shown: List.filled_by(rows, row => "{row + 1}"),
    timeline: Timeline.even(rows, :numbers("step", none)),
  }
}

// This is none unless the labels are all times of one kind, each later than the last.
pub fn timeline_of(labels: [Text], heading: Str, mark: DecimalMark) -> Timeline? {
  require labels.size >= 2

  if are_school_years(labels, heading) {
    years = labels.filter_map(label => SchoolYear.read(label)).map(it => "{it.first}")
    return Timeline(try stamps_of(years, :number, mark), :school_years, mark)
  }

  match (try read_stamp(labels[0], mark)).0 {
    :date => Timeline(try stamps_of(labels, :date, mark), :days, mark)
    :month => Timeline(try stamps_of(labels, :month, mark), :months, mark)
    :number => {
      countdown = countdown_of(labels, heading, mark)
      stamps = try stamps_of(labels, :number, mark, counts_down: countdown is not none)
      unit = unit_counted(heading, countdown) else guessed_unit(stamps, countdown is not none)
      Timeline(stamps, :numbers(unit, countdown), mark)
    }
  }
}

// How one label writes its time.
type Form = number | date | month

fn read_stamp(label: Str, mark: DecimalMark) -> (Form, Int)? {
  if time.Date.parse(label) is some(date) { return (:date, day_stamp(date)) }
  if time.YearMonth.parse(label) is some(month) { return (:month, month_stamp(month)) }

  stamp = try (try Number.read(label, mark)).in_units(-6).to_int()
  if -largest_stamp <= stamp <= largest_stamp { (:number, stamp) } else { none }
}

fn stamps_of(
  labels: [Text],
  form: Form,
  mark: DecimalMark,
  counts_down: Bool = false,
) -> List<Int>? {
  claim if result is some(stamps) {
    stamps.size == labels.size
      and are_rising(stamps)
      and every stamp in stamps { -largest_stamp <= stamp <= largest_stamp }
  }

  var stamps = List<Int>()
  for label in labels {
    (own_form, written) = try read_stamp(label, mark)
    stamp = if counts_down { -written } else { written }
    if own_form != form or (stamps.last() is some(latest) and stamp <= latest) { return none }
    stamps.push(stamp)
  }

  stamps
}

// Negative numbers already rise as time goes on, whatever their heading says.
fn countdown_of(labels: [Text], heading: Str, mark: DecimalMark) -> Countdown? {
  countdown = try countdown_named(heading)
  for label in labels {
    if (try Number.read(label, mark)).digits.sign() < 0 { return none }
  }

  countdown
}

// Numbers that are all from 1000 to 3000 look like years.
fn guessed_unit(stamps: [Int], counts_down: Bool) -> Text {
  (first, last) = (stamps[0], stamps[stamps.size - 1])
  (least, most) = if counts_down { (-last, -first) } else { (first, last) }
  if least >= 1000 * millionths and most <= 3000 * millionths { "year" } else { "step" }
}

pub fn is_time(label: Str, mark: DecimalMark) -> Bool { read_stamp(label, mark) is not none }

// Whether the labels are times in order, either way up.
pub fn are_times(labels: [Text], heading: Str, mark: DecimalMark) -> Bool {
  labels.size >= 2
    and [labels, labels.reversed()].any(order => timeline_of(order, heading, mark) is not none)
}

// A month such as 2020-03 counts as a date.
pub fn is_date(label: Str) -> Bool { read_stamp(label, :point) is some((:date | :month, _)) }

pub fn are_dates_in_order(labels: [Text], heading: Str) -> Bool {
  labels.all(label => is_date(label))
    and not are_school_years(labels, heading)
    and are_times(labels, heading, :point)
}
