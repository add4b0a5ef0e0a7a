// Rounding can bring two moments together, but it never swaps them.
part of timeline

// Each row is somewhere in the listen, in order, and only the first can be at its very start.
proof fn progress_follows_the_rows(timeline: Timeline, span: Span) {
  require timeline.is_within(span)

  claim every row in 0..timeline.stamps.size {
    0.0 <= timeline.progress_of(row, span) <= 1.0
      and (row == 0 or timeline.progress_of(row, span) > 0.0)
  } by {
    share_is_in_range(timeline.stamps[row] - span.from, span.to - span.from)
  }

  claim every later in 0..timeline.stamps.size {
    every earlier in 0..=later {
      timeline.progress_of(earlier, span) <= timeline.progress_of(later, span)
    }
  } by {
    progress_never_goes_back(span, timeline.stamps[earlier], timeline.stamps[later])
  }
}

proof fn share_is_in_range(share: Int, whole: Int) {
  require 0 <= share <= whole <= Int.max_value(), whole > 0

  claim 0.0 <= F64(share) / F64(whole) <= 1.0
  claim if share > 0 { F64(share) / F64(whole) > 0.0 }
}

proof fn progress_never_goes_back(span: Span, earlier: Int, later: Int) {
  require span.from <= earlier <= later <= span.to, 0 < span.to - span.from <= Int.max_value()

  claim span.progress_at(earlier) <= span.progress_at(later)
}

proof fn steps_never_go_back(earlier: F64, later: F64, from: F64, to: F64, count: Int) {
  require 0 <= count <= Int.max_value()

  claim if 0.0 <= from <= earlier <= later < to <= 1.0 {
    nearest_step(earlier, from, to, count) <= nearest_step(later, from, to, count)
  }

  if not (0.0 <= from <= earlier <= later < to <= 1.0) { return }
  prove 0.0 < to - from <= 1.0
  prove 0.0 <= earlier - from <= later - from <= to - from
  (less, more) = ((earlier - from) / (to - from), (later - from) / (to - from))
  prove 0.0 <= less <= more
  prove more <= 1.0
  prove 0.0 <= F64(count) <= 1e19
  prove 0.0 <= less * F64(count) <= more * F64(count) <= 1e19
  prove (less * F64(count)).round() <= (more * F64(count)).round()
}

proof fn steps_begin_at_zero(from: F64, to: F64, count: Int) {
  require 0 <= count <= Int.max_value()

  claim if from == 0.0 and from < to <= 1.0 { nearest_step(0.0, from, to, count) == 0 }

  if not (from == 0.0 and from < to <= 1.0) { return }
  prove 0.0 - from == 0.0
}
