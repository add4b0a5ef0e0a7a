// What track.stet's proofs need to know about the clock. Rounding can bring two moments together,
// but it never swaps them.
part of timeline

// As a listen goes on, its position never goes back, whichever clock it's on.
pub proof fn positions_never_go_back(timeline: Timeline, span: Span, from: F64, to: F64) {
  require timeline.is_within(span), 0.0 <= from <= to <= 1.0

  claim if timeline.position_at(from, span) returns earlier
      and timeline.position_at(to, span) returns later {
    earlier <= later
  }

  progress_follows_the_rows(timeline, span)

  // Only two moments after the same row need a closer look.
  row = timeline.row_reached(from, span)
  if 0 <= row < timeline.stamps.size - 1 {
    (begins, ends) = (timeline.progress_of(row, span), timeline.progress_of(row + 1, span))
    steps_never_go_back(from, to, begins, ends, ticks_per_row)
  }
}

// A listen begins no later than the first row, and ends no sooner than the last.
pub proof fn positions_reach_both_ends(timeline: Timeline, span: Span) {
  require timeline.is_within(span)

  claim if timeline.position_at(0.0, span) returns position { position <= 0 }
  claim if timeline.position_at(1.0, span) returns position {
    position >= (timeline.stamps.size - 1) * ticks_per_row
  }

  progress_follows_the_rows(timeline, span)
  steps_begin_at_zero(timeline.progress_of(0, span), timeline.progress_of(1, span), ticks_per_row)
}

// The position gets to each row by that row's moment, and doesn't pass it sooner.
pub proof fn positions_keep_time(timeline: Timeline, span: Span, row: Size, progress: F64) {
  require timeline.is_within(span), row < timeline.stamps.size, 0.0 <= progress <= 1.0

  claim if timeline.position_at(progress, span) returns position {
    if timeline.progress_of(row, span) <= progress {
      position >= row * ticks_per_row
    } else {
      position <= row * ticks_per_row
    }
  }

  progress_follows_the_rows(timeline, span)
}

pub proof fn instants_never_go_back(
  timeline: Timeline,
  first: Size,
  span: Span,
  from: F64,
  to: F64,
) {
  require timeline.is_within(span), first < timeline.stamps.size, 0.0 <= from <= to <= 1.0

  claim if timeline.instants_since(first, from, span) returns earlier
      and timeline.instants_since(first, to, span) returns later {
    earlier <= later
  }

  progress_follows_the_rows(timeline, span)
  last = timeline.stamps.size - 1
  (begins, ends) = (timeline.progress_of(first, span), timeline.progress_of(last, span))
  if timeline.instants_between(first, last) returns whole {
    steps_never_go_back(from, to, begins, ends, whole)
  }
}

pub proof fn instants_reach_both_ends(timeline: Timeline, first: Size, span: Span) {
  require timeline.is_within(span), first < timeline.stamps.size

  claim if timeline.instants_since(first, 0.0, span) returns instant { instant <= 0 }
  claim if timeline.instants_since(first, 1.0, span) returns instant
      and timeline.instants_between(first, timeline.stamps.size - 1) returns whole {
    instant == whole
  }

  progress_follows_the_rows(timeline, span)
  last = timeline.stamps.size - 1
  (begins, ends) = (timeline.progress_of(first, span), timeline.progress_of(last, span))
  if timeline.instants_between(first, last) returns whole {
    steps_begin_at_zero(begins, ends, whole)
  }
}

// On its own clock, only the intervals decide where a listen has got to.
pub proof fn intervals_decide_positions(one: Timeline, other: Timeline, progress: F64) {
  require have_same_intervals(one, other)

  claim if one.position_at(progress, one.span()) returns position
      and other.position_at(progress, other.span()) returns same {
    same == position
  }

  progress_follows_the_rows(one, one.span())

  // Stamps are subtracted before anything is rounded, so where they begin leaves no trace.
  prove every row in 0..one.stamps.size {
    identical(one.progress_of(row, one.span()), other.progress_of(row, other.span()))
  }
}

// Each row is somewhere in the listen, in order, and only the first can be at its very start.
proof fn progress_follows_the_rows(timeline: Timeline, span: Span) {
  require timeline.is_within(span)

  claim every row in 0..timeline.stamps.size {
    0.0 <= timeline.progress_of(row, span) <= 1.0
      and (row == 0 or timeline.progress_of(row, span) > 0.0)
  } by {
    share_is_in_range(timeline.stamps[row] - span.from, span.to - span.from)
  }

  claim every later in 0..timeline.stamps.size {
    every earlier in 0..=later {
      timeline.progress_of(earlier, span) <= timeline.progress_of(later, span)
    }
  } by {
    progress_never_goes_back(span, timeline.stamps[earlier], timeline.stamps[later])
  }
}

proof fn share_is_in_range(share: Int, whole: Int) {
  require 0 <= share <= whole <= Int.max_value(), whole > 0

  claim 0.0 <= F64(share) / F64(whole) <= 1.0
  claim if share > 0 { F64(share) / F64(whole) > 0.0 }
}

proof fn progress_never_goes_back(span: Span, earlier: Int, later: Int) {
  require span.from <= earlier <= later <= span.to, 0 < span.to - span.from <= Int.max_value()

  claim span.progress_at(earlier) <= span.progress_at(later)
}

proof fn steps_never_go_back(earlier: F64, later: F64, from: F64, to: F64, count: Int) {
  require 0 <= count <= Int.max_value()

  claim if 0.0 <= from <= earlier <= later < to <= 1.0 {
    nearest_step(earlier, from, to, count) <= nearest_step(later, from, to, count)
  }

  if not (0.0 <= from <= earlier <= later < to <= 1.0) { return }
  prove 0.0 < to - from <= 1.0
  prove 0.0 <= earlier - from <= later - from <= to - from
  (less, more) = ((earlier - from) / (to - from), (later - from) / (to - from))
  prove 0.0 <= less <= more
  prove more <= 1.0
  prove 0.0 <= F64(count) <= 1e19
  prove 0.0 <= less * F64(count) <= more * F64(count) <= 1e19
  prove (less * F64(count)).round() <= (more * F64(count)).round()
}

proof fn steps_begin_at_zero(from: F64, to: F64, count: Int) {
  require 0 <= count <= Int.max_value()

  claim if from == 0.0 and from < to <= 1.0 { nearest_step(0.0, from, to, count) == 0 }

  if not (from == 0.0 and from < to <= 1.0) { return }
  prove 0.0 - from == 0.0
}
