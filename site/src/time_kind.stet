// The kinds of time that a series may have. Each row's time is kept as a whole number, its stamp.
import time
import ./heading { Countdown, plural }

pub type TimeKind =
  // Labels that aren't times are only names, for rows that are a step apart.
  | names
  // If the numbers count down, each stamp is the negative of its number.
  | numbers(unit: Text, countdown: Countdown?)
  | school_years
  | days
  | months

// Steps, numbers and school years are counted in millionths. Days and months are counted whole.
pub const millionths = 1_000_000
pub const largest_stamp = 4_000_000_000_000_000_000  // The gap between two still fits an Int.

const days_per_year = 365.2425

// The unit of a series that's `length` stamps long. Only days and months go by that.
pub fn TimeKind.unit(self, length: Int) -> Str {
  match self {
    :names => "step"
    :numbers(unit, _) => unit
    :school_years => "year"
    :days => if length > 1500 { "year" } else { "day" }
    :months => if length > 48 { "year" } else { "month" }
  }
}

pub fn TimeKind.stamps_per_unit(self, length: Int) -> F64 {
  match self {
    :names | :numbers(_, _) | :school_years => F64(millionths)
    :days => if @unit(length) == "year" { days_per_year } else { 1.0 }
    :months => if @unit(length) == "year" { 12.0 } else { 1.0 }
  }
}

// Whether the times count back to the present, as under "ago" or BP.
pub fn TimeKind.counts_back(self) -> Bool { self is :numbers(_, some(:present(_, _))) }

// Two series can only share a clock if this is the same for both.
pub type Counting = days | months | forward(unit: Text) | back(unit: Text, words: Text)

pub fn TimeKind.counting(self) -> Counting {
  match self {
    :names => :forward("step")
    :numbers(unit, some(:present(own_unit, _))) => :back(unit, own_unit else plural(unit))
    :numbers(unit, _) => :forward(unit)
    :school_years => :forward("year")
    :days => :days
    :months => :months
  }
}

const day_zero = time.Date { year: 2000, month: 1, day: 1 }

pub fn day_stamp(date: time.Date) -> Int { time.days_between(day_zero, date) }

pub fn month_stamp(month: time.YearMonth) -> Int { Int(month.year) * 12 + month.month }

pub fn day_at(stamp: Int) -> time.Date {
  day_zero.plus_days(stamp) else panic("it's between two dates")
}

pub fn month_at(stamp: Int) -> time.YearMonth {
  time.YearMonth { year: (stamp - 1) / 12, month: (stamp - 1) % 12 + 1 }
}
