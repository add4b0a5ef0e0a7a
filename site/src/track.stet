// A series with all that has been worked out about it, ready to be played and drawn.
import ./height { in_octaves, octave, starting_row }
import ./line { Line }
import ./melody { ticks_per_row }
import ./score { Cue, Score }
import ./series { Series }
import ./timeline { Span }

pub table Pace | title: Str {
  grows        | "Grows"
  faster       | "Grows faster"
  slower       | "Grows slower"
  level        | "Holds level"
  shrinks      | "Shrinks"
}

// A stretch, described. `from` and `to` are in octaves, and `rate` is in octaves per unit of time.
pub data Phase { first: Size, last: Size, from: F64, to: F64, rate: F64, pace: Pace }

// What a track's tone follows. A line has no steady percentage, so it has no phases.
pub type Course = score(Score) | line(Line)

pub type Track {
  pub readonly series: Series,
  pub readonly course: Course,
  pub readonly phases: List<Phase>,
  pub readonly start: Size,
  span: Span,
}
  // No row is left outside the listen.
  claim @series.timeline.is_within(@span)

pub fn Track.new(take series: Series, span: Span, tolerance_percent: Int) -> Track {
  proved require series.timeline.is_within(span)

  start = starting_row(series.values) else panic("a series with nothing positive is refused")
  if series.is_straight {
    return Track { course: :line(line_of(series, start)), phases: [], series, start, span }
  }

  score = Score(series.values)
  phases = phases_of(series, score, tolerance_percent)
  Track { course: :score(score), phases, series, start, span }
}

fn line_of(series: Series, first: Size) -> Line {
  last = series.values.size - 1
  (some(start), some(end)) =
    (series.values[first], series.values[last]) else panic("a line has no gaps")
  Line { start, end, length: series.timeline.instants_between(first, last) }
}

pub fn pace_along(line: Line) -> Pace {
  match line.end.compare(line.start) {
    0 => :level
    1 => :grows
    else => :shrinks
  }
}

fn phases_of(series: Series, score: Score, tolerance_percent: Int) -> List<Phase> {
  level_band = (1.0 + F64(min(tolerance_percent, 5)) / 100.0).log2()
  var phases = List<Phase>()
  for stretch in score.stretches(series.timeline.times(), tolerance_percent) {
    (first, last) = (stretch.first, stretch.last)
    from = in_octaves(score.heights[first] else panic("a stretch is unbroken"))
    to = in_octaves(score.heights[last] else panic("a stretch is unbroken"))
    rate = (to - from) / series.timeline.units_between(first, last)
    pace = if (to - from).abs() < level_band {
      Pace.level
    } else {
      pace_of(rate, first, phases.last())
    }

    phases.push(Phase { first, last, from, to, rate, pace })
  }

  phases
}

// Growth is only called faster or slower than growth that runs straight into it.
fn pace_of(rate: F64, first: Size, previous: Phase?) -> Pace {
  if rate < 0.0 { return :shrinks }
  before = previous else return :grows
  if before.last != first or before.pace is :level | :shrinks { return :grows }
  if rate > before.rate { :faster } else { :slower }
}

pub fn Track.position_at(self, progress: F64) -> Int {
  @series.timeline.position_at(progress, @span)
}

fn Track.instant_at(self, progress: F64) -> Int {
  @series.timeline.instants_since(@start, progress, @span)
}

pub fn Track.progress_of(self, row: Size) -> F64 { @series.timeline.progress_of(row, @span) }

// The progress at which the track's line is first heard, and last heard.
pub fn Track.heard_between(self, line: Line) -> (F64, F64) {
  (from, to) = (@progress_of(@start), @progress_of(@series.values.size - 1))
  (from, from + (to - from) * F64(line.last_heard()) / F64(line.length))
}

pub fn Track.row_at(self, progress: F64) -> Size? {
  melody.nearest_row(@series.values.size, @position_at(progress))
}

pub fn Track.octaves_at(self, progress: F64) -> F64? {
  match @course {
    :score(score) => melody.height_at(score.heights, @position_at(progress)).map(in_octaves)
    :line(line) => line.height_at(@instant_at(progress)).map(in_octaves)
  }
}

// Where the tone was last heard, which is where the spiral's light waits during a break.
pub fn Track.resting_octaves(self, progress: F64) -> F64 {
  if @octaves_at(progress) is some(octaves) { return octaves }
  match @course {
    :score(score) => for row in reverse 0..=@position_at(progress).floor_div(ticks_per_row) {
      if score.heights[row] is some(level) { return in_octaves(level) }
    }
    :line(line) => {
      instant = min(@instant_at(progress), line.last_heard())
      if line.height_at(instant) is some(level) { return in_octaves(level) }
    }
  }

  0.0
}

pub fn Track.rung_by(self, progress: F64) -> Int {
  match @course {
    :score(score) => score.rung_by(@position_at(progress))
    :line(line) => line.rung_by(@instant_at(progress))
  }
}

pub fn Track.bell_count(self) -> Int { @rung_by(1.0) }

// At the row where two phases meet, this is the one that's beginning.
pub fn Track.phase_at(self, progress: F64) -> Phase? {
  position = @position_at(progress)
  @phases.last_where(phase => phase.first * ticks_per_row <= position <= phase.last * ticks_per_row)
}

pub fn Track.cue(self, from: F64, to: F64) -> Cue {
  match @course {
    :score(score) => score.cue(@position_at(from), @position_at(to))
    :line(line) => line.cue(@instant_at(from), @instant_at(to))
  }
}

// The whole numbers of doublings between which some tracks are drawn.
pub data Range { low: Int, high: Int }

// On its way to zero a line halves without end. All but a thousandth of that way is above this.
const depth_toward_zero = -10 * octave

pub fn range_of(tracks: [Track]) -> Range {
  var heights = List<Int?>()
  for track in tracks {
    match track.course {
      :score(score) => heights.extend(score.heights)
      :line(line) => heights.extend([0, line.height_at(line.length) else depth_toward_zero])
    }
  }

  octaves = heights.filter_map(it => it.map(in_octaves))
  Range {
    low: (octaves.min() else 0.0).floor().to_int_clamped(),
    high: (octaves.max() else 0.0).ceil().to_int_clamped(low: 1),
  }
}
