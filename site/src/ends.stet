// Reads the ends of a period, as they're typed into From and To.
import time
import unicode
import ./number { Number }
import ./school_year { SchoolYear }
import ./series { Series, Shortfall }
import ./time_kind { day_stamp, millionths, month_stamp }
import ./time_words { with_unit }
import ./timeline { Period, Timeline }

const minutes_per_day = 24 * 60

// A stamp, and the minutes since it if it's a date's or a month's. Rows are at minute 0.
type Time = (Int, Int)

// The first and last times that something typed stands for. They differ for 2020 among dates.
pub data Extent { first: Time, last: Time }

// An end has no extent if it's blank, or can't be read.
pub data End { text: Text = "", extent: Extent? = none }

pub data Ends { from: End = End {}, to: End = End {} }

pub type Refusal = unreadable_from | unreadable_to | backwards | shortfall(Shortfall)

pub fn Refusal.message(self) -> Str {
  match self {
    :unreadable_from => "From can’t be read."
    :unreadable_to => "To can’t be read."
    :backwards => "From is later than To."
    :shortfall(shortfall) => shortfall.refusal
  }
}

pub fn End.read(typed: Str, series: Series) -> End {
  text = unicode.trim(typed)
  End { text, extent: if text == "" { none } else { extent_of(text, series) } }
}

// This is the row itself, even if an earlier one has the same label.
pub fn End.at_row(row: Size, series: Series) -> End {
  End { text: series.labels[row], extent: just(series.timeline.stamps[row]) }
}

fn End.is_unreadable(self) -> Bool { @text != "" and @extent is none }

pub fn Ends.period_of(self, series: Series) -> Period fails Refusal {
  if @from.is_unreadable() { fail Refusal.unreadable_from }
  if @to.is_unreadable() { fail Refusal.unreadable_to }
  (from, to) = (@from.extent?.first, @to.extent?.last)
  if (from, to) is (some(earliest), some(latest)) and earliest > latest { fail Refusal.backwards }

  period = Period {
    from: from.map(((stamp, minutes)) => if minutes > 0 { stamp + 1 } else { stamp }),
    to: to.map(((stamp, _)) => stamp),
  }

  _ = series.during(period) catch shortfall { fail Refusal.shortfall(shortfall) }
  period
}

fn just(stamp: Int) -> Extent { Extent { first: (stamp, 0), last: (stamp, 0) } }

fn extent_of(text: Str, series: Series) -> Extent? {
  timeline = series.timeline
  match timeline.kind {
    :names => just(timeline.stamps[try row_named(text, series)])
    :school_years if SchoolYear.read(text) is some(year) => just(year.first * millionths)
    :numbers(_, _) | :school_years => just(try number_stamp(text, timeline))
    :days | :months => calendar_extent(text, timeline)
  }
}

// Capitals only matter if they tell two labels apart.
fn row_named(text: Str, series: Series) -> Size? {
  if series.labels.find(text) is some(row) { return row }
  for row, label in series.labels {
    if [label, with_unit(series.timeline, label)].any(
      it => unicode.lower(it) == unicode.lower(text)
    ) {
      return row
    }
  }

  none
}

fn number_stamp(text: Str, timeline: Timeline) -> Int? {
  number = try Number.read(without_unit(text, timeline), timeline.mark)
  is_negative = number.digits.sign() < 0
  if is_negative and timeline.kind.counts_back() { return none }

  // A time that's too large for a stamp is beyond every row.
  size = number.in_units(-6).abs().to_int() else Int.max_value()
  if is_negative or timeline.kind.counts_back() { -size } else { size }
}

// The number in "year 1800" or "2000 years ago", if that's how the timeline's times are shown.
fn without_unit(text: Str, timeline: Timeline) -> Text {
  (lower, words) = (text.lower_ascii(), with_unit(timeline, "").lower_ascii())
  if lower == with_unit(timeline, "1").lower_ascii() { return "1" }
  lower.strip_prefix(words) else lower.strip_suffix(words) else lower
}

// This reads a year, a month or a date, which may have a time of day.
fn calendar_extent(text: Str, timeline: Timeline) -> Extent? {
  if text.cut(' ') is (day, some(clock)) {
    (date, of_day) = (try time.Date.parse(day), try time.TimeOfDay.parse(clock))
    moment = time_on(date, Int(of_day.hour) * 60 + of_day.minute, timeline)
    return Extent { first: moment, last: moment }
  }

  (first, last) = try days_in(text)
  Extent { first: time_on(first, 0, timeline), last: time_on(last, minutes_per_day - 1, timeline) }
}

fn days_in(text: Str) -> (time.Date, time.Date)? {
  if time.Date.parse(text) is some(date) { return (date, date) }
  if time.YearMonth.parse(text) is some(month) { return (month.first_day(), month.last_day()) }
  year = try text.parse_digits(10)
  (try time.Date.of(year, 1, 1), try time.Date.of(year, 12, 31))
}

fn time_on(date: time.Date, minute: Int, timeline: Timeline) -> Time {
  if timeline.kind == :days { return (day_stamp(date), minute) }
  (month_stamp(date.year_month()), (Int(date.day) - 1) * minutes_per_day + minute)
}
