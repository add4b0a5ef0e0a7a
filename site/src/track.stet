// A series with all that has been worked out about it, ready to be played and drawn.
import big { power }
import ./height { Fraction, exact, in_octaves, octave, starting_row }
import ./line { Line }
import ./melody { ticks_per_row }
import ./score { Cue, Score }
import ./series { Series }
import ./stretches { Stretch }
import ./timeline { Period, Span }

pub table Pace | title: Str {
  grows        | "Grows"
  faster       | "Grows faster"
  slower       | "Grows slower"
  level        | "Holds level"
  shrinks      | "Shrinks"
}

// A stretch, described. `from` and `to` are in octaves, and `rate` is in octaves per unit of time.
pub data Phase { first: Size, last: Size, from: F64, to: F64, rate: F64, pace: Pace }

// What a track's tone follows. A line has no steady percentage, so it has no phases.
pub type Course = score(Score) | line(Line)

pub type Track {
  pub readonly series: Series,
  pub readonly course: Course,
  pub readonly phases: List<Phase>,
  pub readonly start: Size,
  pub readonly span: Span,
}
  // No row is left outside the listen.
  claim @series.timeline.is_within(@span)
  claim @start < @series.values.size

pub fn Track.new(take series: Series, span: Span, tolerance_percent: Int) -> Track {
  proved require series.timeline.is_within(span)

  // No phase has a zero, negative or missing value in it.
  claim every phase in result.phases {
    phase.first < phase.last < series.values.size
      and every row in phase.first..=phase.last { exact(series.values[row]) > 0 }
  }

  // They're in order, and no two share a step.
  claim every later, phase in result.phases {
    every earlier in 0..later { result.phases[earlier].last <= phase.first }
  }

  // Each step between two positive values is in one, unless this is steady addition.
  claim if series.is_straight {
    result.phases.is_empty()
  } else {
    every row in 1..series.values.size {
      if exact(series.values[row - 1]) > 0 and exact(series.values[row]) > 0 {
        any phase in result.phases { phase.first < row <= phase.last }
      }
    }
  }

  start = starting_row(series.values) else panic("a series with nothing positive is refused")
  if series.is_straight {
    return Track { course: :line(line_of(series, start)), phases: [], series, start, span }
  }

  score = Score(series.values)
  stretches = score.stretches(series.timeline.stamps, tolerance_percent)
  phases = phases_of(series, score, stretches, tolerance_percent)
  Track { course: :score(score), phases, series, start, span }
}

fn line_of(series: Series, first: Size) -> Line {
  claim series.values[first] == result.start and series.values.last() == some(some(result.end))
  claim result.length == series.timeline.instants_between(first, series.values.size - 1)

  last = series.values.size - 1
  (some(start), some(end)) =
    (series.values[first], series.values[last]) else panic("a line has no gaps")
  Line { start, end, length: series.timeline.instants_between(first, last) }
}

pub fn pace_along(line: Line) -> Pace {
  match line.end.compare(line.start) {
    0 => :level
    1 => :grows
    else => :shrinks
  }
}

fn phases_of(
  series: Series,
  score: Score,
  stretches: [Stretch],
  tolerance_percent: Int,
) -> List<Phase> {
  claim result.size == stretches.size and every index, stretch in stretches {
    result[index].first == stretch.first and result[index].last == stretch.last
  }

  level_band = (1.0 + F64(min(tolerance_percent, 5)) / 100.0).log2()
  var phases = List<Phase>()
  for stretch in stretches {
    (first, last) = (stretch.first, stretch.last)
    from = in_octaves(score.heights[first] else panic("a stretch is unbroken"))
    to = in_octaves(score.heights[last] else panic("a stretch is unbroken"))
    rate = (to - from) / series.timeline.units_between(first, last)
    pace = if (to - from).abs() < level_band and is_gentle(rate) {
      Pace.level
    } else {
      pace_of(rate, first, phases.last(), level_band)
    }

    phases.push(Phase { first, last, from, to, rate, pace })
  }

  phases
}

// Whether a rate is under 1% per unit of time, up or down. Heights are rounded, so one that's
// within their error of 1% counts as 1%.
fn is_gentle(rate: F64) -> Bool { (rate.exp2() - 1.0).abs() * 100.0 < 0.99985 }

// Growth is only called faster or slower than growth that runs straight into it, and that has risen
// out of the level band.
fn pace_of(rate: F64, first: Size, previous: Phase?, level_band: F64) -> Pace {
  if rate < 0.0 { return :shrinks }
  before = previous else return :grows
  if before.last != first or before.to - before.from < level_band { return :grows }
  if rate > before.rate { :faster } else { :slower }
}

pub fn Track.position_at(self, progress: F64) -> Int {
  @series.timeline.position_at(progress, @span)
}

fn Track.instant_at(self, progress: F64) -> Int {
  @series.timeline.instants_since(@start, progress, @span)
}

pub fn Track.progress_of(self, row: Size) -> F64 { @series.timeline.progress_of(row, @span) }

// The progress at which the track's line is first heard, and last heard.
pub fn Track.heard_between(self, line: Line) -> (F64, F64) {
  (from, to) = (@progress_of(@start), @progress_of(@series.values.size - 1))
  (from, from + (to - from) * F64(line.last_heard()) / F64(line.length))
}

pub fn Track.row_at(self, progress: F64) -> Size? {
  melody.nearest_row(@series.values.size, @position_at(progress))
}

pub fn Track.octaves_at(self, progress: F64) -> F64? {
  match @course {
    :score(score) => melody.height_at(score.heights, @position_at(progress)).map(in_octaves)
    :line(line) => line.height_at(@instant_at(progress)).map(in_octaves)
  }
}

// Where the tone was last heard, which is where the spiral's light waits during a break.
pub fn Track.resting_octaves(self, progress: F64) -> F64 {
  if @octaves_at(progress) is some(octaves) { return octaves }
  match @course {
    :score(score) => for row in reverse 0..=@position_at(progress).floor_div(ticks_per_row) {
      if score.heights[row] is some(level) { return in_octaves(level) }
    }
    :line(line) => {
      instant = min(@instant_at(progress), line.last_heard())
      if line.height_at(instant) is some(level) { return in_octaves(level) }
    }
  }

  0.0
}

pub fn Track.rung_by(self, progress: F64) -> Int {
  match @course {
    :score(score) => score.rung_by(@position_at(progress))
    :line(line) => line.rung_by(@instant_at(progress))
  }
}

pub fn Track.bell_count(self) -> Int { @rung_by(1.0) }

// At the row where two phases meet, this is the one that's beginning.
pub fn Track.phase_at(self, progress: F64) -> Phase? {
  position = @position_at(progress)
  @phases.last_where(phase => phase.first * ticks_per_row <= position <= phase.last * ticks_per_row)
}

pub fn Track.cue(self, from: F64, to: F64) -> Cue {
  match @course {
    :score(score) => score.cue(@position_at(from), @position_at(to))
    :line(line) => line.cue(@instant_at(from), @instant_at(to))
  }
}

// The whole numbers of doublings between which some tracks are drawn.
pub data Range { low: Int, high: Int }

// On its way to zero a line halves without end. All but a thousandth of that way is above this.
const depth_toward_zero = -10 * octave

pub fn range_of(tracks: [Track]) -> Range {
  var heights = List<Int?>()
  for track in tracks {
    match track.course {
      :score(score) => heights.extend(score.heights)
      :line(line) => heights.extend([0, line.height_at(line.length) else depth_toward_zero])
    }
  }

  octaves = heights.filter_map(it => it.map(in_octaves))
  Range {
    low: (octaves.min() else 0.0).floor().to_int_clamped(),
    high: (octaves.max() else 0.0).ceil().to_int_clamped(low: 1),
  }
}

// However a listen is cut into frames, no bell is lost, repeated or taken back.
pub proof fn frames_share_the_bells(track: Track, from: F64, middle: F64, to: F64) {
  require 0.0 <= from <= middle <= to <= 1.0

  claim if track.cue(from, middle) returns first
      and track.cue(middle, to) returns second
      and track.cue(from, to) returns both {
    first.bells + second.bells == both.bells
  }

  claim if track.cue(from, to) returns cue { cue.bells >= 0 }

  match track.course {
    :score(played) => {
      timeline.positions_never_go_back(track.series.timeline, track.span, from, to)
      if track.position_at(from) returns earlier and track.position_at(to) returns later {
        score.frames_share_the_bells(played, earlier, earlier, later)
      }
    }
    :line(played) => {
      timeline.instants_never_go_back(track.series.timeline, track.start, track.span, from, to)
      if track.instant_at(from) returns earlier and track.instant_at(to) returns later {
        line.frames_share_the_bells(played, earlier, earlier, later)
      }
    }
  }
}

// Whether a row's value is at least 2^n times the starting value.
pub spec fn has_doubled(series: Series, row: Size, n: Int) -> Bool {
  row < series.values.size
    and starting_row(series.values) is some(start)
    and exact(series.values[row]) >= exact(series.values[start]) * power(2, n)
}

// A whole listen has an nth bell just when some value is 2^n times the start.
pub proof fn a_listen_rings_each_doubling(series: Series, span: Span, percent: Size, n: Size) {
  require series.timeline.is_within(span), not series.is_straight, n >= 1

  claim if Track(series, span, percent) returns track and track.cue(0.0, 1.0) returns cue {
    (cue.bells >= n) == any row in 0..series.values.size { has_doubled(series, row, n) }
  }

  timeline.positions_reach_both_ends(series.timeline, span)
  if series.timeline.position_at(0.0, span) returns from
      and series.timeline.position_at(1.0, span) returns to
      and Score(series.values) returns played {
    score.a_whole_listen_rings_every_bell(series.values, from, to)
    if n <= played.bells.size {
      score.one_bell_per_doubling(series.values, played.bells[n - 1].row, n)
    }

    prove every row in 0..series.values.size {
      if has_doubled(series, row, n) { n <= played.bells.size }
    } by {
      score.one_bell_per_doubling(series.values, row, n)
    }
  }
}

// A bell has rung by the moment of the first row to reach its doubling, and not before the moment
// of the row before that.
pub proof fn bells_keep_time(
  series: Series,
  span: Span,
  percent: Size,
  row: Size,
  n: Size,
  progress: F64,
) {
  require series.timeline.is_within(span), not series.is_straight, 0.0 <= progress <= 1.0
  require row >= 1, n >= 1, has_doubled(series, row, n)
  require every earlier in 0..row { not has_doubled(series, earlier, n) }

  claim if Track(series, span, percent) returns track and track.cue(0.0, progress) returns cue {
    (cue.bells >= n or not (track.progress_of(row) <= progress))
      and (cue.bells < n or track.progress_of(row - 1) <= progress)
  }

  timeline.positions_reach_both_ends(series.timeline, span)
  timeline.positions_keep_time(series.timeline, span, row - 1, progress)
  timeline.positions_keep_time(series.timeline, span, row, progress)
  if series.timeline.position_at(0.0, span) returns from
      and series.timeline.position_at(progress, span) returns to {
    score.bells_keep_time(series.values, row, n, from, to)
  }
}

// Steady addition never turns back, so its last value says how many bells a whole listen has.
pub proof fn a_line_rings_each_doubling(series: Series, span: Span, percent: Size, n: Size) {
  require series.timeline.is_within(span), series.is_straight, n >= 1

  claim if Track(series, span, percent) returns track and track.cue(0.0, 1.0) returns cue {
    (cue.bells >= n) == has_doubled(series, series.values.size - 1, n)
  }

  start = starting_row(series.values) else return
  timeline.instants_reach_both_ends(series.timeline, start, span)
  if line_of(series, start) returns played
      and series.timeline.instants_since(start, 0.0, span) returns from {
    line.a_whole_listen_rings_every_bell(played, from, n)
  }
}

// A frame that passes a zero, negative or missing value is marked as broken, unless the frame
// before it had just ended in that silence.
pub proof fn bad_values_break_the_tone(
  series: Series,
  span: Span,
  percent: Size,
  row: Size,
  before: F64,
  from: F64,
  to: F64,
) {
  require series.timeline.is_within(span), not series.is_straight
  require row < series.values.size, exact(series.values[row]) <= 0
  require 0.0 <= from < series.timeline.progress_of(row, span) <= to <= 1.0

  claim if Track(series, span, percent) returns track
      and track.cue(before, from) returns previous
      and track.cue(from, to) returns cue {
    cue.is_broken or previous.height is none
  }

  timeline.positions_keep_time(series.timeline, span, row, from)
  timeline.positions_keep_time(series.timeline, span, row, to)
}

// A frame that passes a value above zero has a tone, however brief the value is.
pub proof fn good_values_sound_the_tone(
  series: Series,
  span: Span,
  percent: Size,
  row: Size,
  from: F64,
  to: F64,
) {
  require series.timeline.is_within(span), not series.is_straight
  require row < series.values.size, exact(series.values[row]) > 0
  require 0.0 <= from <= to <= 1.0, series.timeline.progress_of(row, span) <= to

  claim if Track(series, span, percent) returns track
      and from < series.timeline.progress_of(row, span)
      and track.cue(from, to) returns cue {
    cue.has_tone()
  }

  // A listen's first frame also has the row that it begins on.
  claim if Track(series, span, percent) returns track and track.cue(0.0, to) returns cue {
    cue.has_tone()
  }

  timeline.positions_reach_both_ends(series.timeline, span)
  timeline.positions_keep_time(series.timeline, span, row, from)
  timeline.positions_keep_time(series.timeline, span, row, to)
}

// Multiplying every value by the same positive amount changes no frame's cue.
pub proof fn scaling_keeps_the_cues(
  plain: Series,
  scaled: Series,
  factor: Fraction,
  span: Span,
  percent: Size,
  from: F64,
  to: F64,
) {
  require series.is_scaled(plain, scaled, factor), plain.timeline.is_within(span)

  claim if Track(plain, span, percent) returns track
      and Track(scaled, span, percent) returns other
      and track.cue(from, to) returns cue
      and other.cue(from, to) returns same {
    same == cue
  }

  // A series of rows has the same score.
  score.scaling_keeps_the_score(plain.values, scaled.values, factor)

  // Steady addition has a line that starts at the same row, with both its ends scaled.
  height.scaling_keeps_the_start(plain.values, scaled.values, factor)
  start = starting_row(plain.values) else return
  if plain.is_straight
      and line_of(plain, start) returns first
      and line_of(scaled, start) returns second
      and plain.timeline.instants_since(start, from, span) returns earlier
      and plain.timeline.instants_since(start, to, span) returns later {
    line.scaling_keeps_the_cues(first, second, factor, earlier, later)
  }
}

// A series that's played alone has the same cues as any other with its values, in any units, at its
// intervals. So it doesn't matter how the times are written, what their unit is, whether they count
// down, or whether they were cut from a longer series.
pub proof fn intervals_decide_the_cues(
  one: Series,
  other: Series,
  factor: Fraction,
  percent: Size,
  from: F64,
  to: F64,
) {
  require height.is_scaled(one.values, other.values, factor)
  require timeline.have_same_intervals(one.timeline, other.timeline)
  require not one.is_straight, not other.is_straight

  claim if Track(one, one.timeline.span(), percent) returns first
      and Track(other, other.timeline.span(), percent) returns second
      and first.cue(from, to) returns cue
      and second.cue(from, to) returns same {
    same == cue
  }

  score.scaling_keeps_the_score(one.values, other.values, factor)
  timeline.intervals_decide_positions(one.timeline, other.timeline, from)
  timeline.intervals_decide_positions(one.timeline, other.timeline, to)
}

// Played alone, a period has the same cues as a series that has only its rows, in any units and at
// the same intervals. Those are the rows from `first` to `last`.
pub proof fn a_period_sounds_like_its_rows(
  whole: Series,
  period: Period,
  first: Size,
  last: Size,
  alone: Series,
  factor: Fraction,
  percent: Size,
  from: F64,
  to: F64,
) {
  require not whole.is_straight, not alone.is_straight, first < last < whole.values.size
  require every row, stamp in whole.timeline.stamps { period.has(stamp) == (first <= row <= last) }
  require height.is_scaled(whole.values[first..last + 1], alone.values, factor)
  require every row, stamp in alone.timeline.stamps {
    stamp - alone.timeline.stamps[0]
      == whole.timeline.stamps[first + row] - whole.timeline.stamps[first]
  }

  claim if whole.during(period) returns kept
      and Track(kept, kept.timeline.span(), percent) returns track
      and Track(alone, alone.timeline.span(), percent) returns other
      and track.cue(from, to) returns cue
      and other.cue(from, to) returns same {
    same == cue
  }

  if whole.during(period) returns kept {
    intervals_decide_the_cues(kept, alone, factor, percent, from, to)
  }
}
