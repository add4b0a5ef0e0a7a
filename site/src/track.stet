// A series with all that has been worked out about it, ready to be played and drawn.
import ./height { in_octaves, starting_row }
import ./melody { ticks_per_row }
import ./score { Cue, Score }
import ./series { Series }
import ./timeline { Span }

pub table Pace | title: Str {
  grows        | "Grows"
  faster       | "Grows faster"
  slower       | "Grows slower"
  level        | "Holds level"
  shrinks      | "Shrinks"
}

// A stretch, described. `from` and `to` are in octaves, and `rate` is in octaves per unit of time.
pub data Phase { first: Size, last: Size, from: F64, to: F64, rate: F64, pace: Pace }

pub type Track {
  pub readonly series: Series,
  pub readonly score: Score,
  pub readonly phases: List<Phase>,
  pub readonly start: Size,
  span: Span,
}

pub fn Track.new(take series: Series, span: Span, tolerance_percent: Int) -> Track {
  score = Score(series.values)
  start = starting_row(series.values) else panic("a series with nothing positive is refused")
  Track { phases: phases_of(series, score, tolerance_percent), series, score, start, span }
}

fn phases_of(series: Series, score: Score, tolerance_percent: Int) -> List<Phase> {
  level_band = (1.0 + F64(min(tolerance_percent, 5)) / 100.0).log2()
  var phases = List<Phase>()
  for stretch in score.stretches(series.timeline.times(), tolerance_percent) {
    (first, last) = (stretch.first, stretch.last)
    from = in_octaves(score.heights[first] else panic("a stretch is unbroken"))
    to = in_octaves(score.heights[last] else panic("a stretch is unbroken"))
    rate = (to - from) / series.timeline.units_between(first, last)
    pace = if (to - from).abs() < level_band {
      Pace.level
    } else {
      pace_of(rate, first, phases.last())
    }

    phases.push(Phase { first, last, from, to, rate, pace })
  }

  phases
}

// Growth is only called faster or slower than growth that runs straight into it.
fn pace_of(rate: F64, first: Size, previous: Phase?) -> Pace {
  if rate < 0.0 { return :shrinks }
  before = previous else return :grows
  if before.last != first or before.pace is :level | :shrinks { return :grows }
  if rate > before.rate { :faster } else { :slower }
}

pub fn Track.position_at(self, progress: F64) -> Int {
  @series.timeline.position_at(progress, @span)
}

pub fn Track.progress_of(self, row: Size) -> F64 { @series.timeline.progress_of(row, @span) }

pub fn Track.row_at(self, progress: F64) -> Size? {
  melody.nearest_row(@score.heights, @position_at(progress))
}

pub fn Track.octaves_at(self, progress: F64) -> F64? {
  melody.height_at(@score.heights, @position_at(progress)).map(in_octaves)
}

// Where the tone was last heard, which is where the spiral's light waits during a break.
pub fn Track.resting_octaves(self, progress: F64) -> F64 {
  if @octaves_at(progress) is some(octaves) { return octaves }
  for row in reverse 0..=@position_at(progress).floor_div(ticks_per_row) {
    if @score.heights[row] is some(level) { return in_octaves(level) }
  }

  0.0
}

pub fn Track.rung_by(self, progress: F64) -> Int { @score.rung_by(@position_at(progress)) }

// At the row where two phases meet, this is the one that's beginning.
pub fn Track.phase_at(self, progress: F64) -> Phase? {
  position = @position_at(progress)
  @phases.last_where(phase => phase.first * ticks_per_row <= position <= phase.last * ticks_per_row)
}

pub fn Track.cue(self, from: F64, to: F64) -> Cue {
  @score.cue(@position_at(from), @position_at(to))
}

// The whole numbers of doublings between which some tracks stay.
pub data Range { low: Int, high: Int }

pub fn range_of(tracks: [Track]) -> Range {
  octaves = tracks.flat_map(track => track.score.heights.filter_map(it => it.map(in_octaves)))
  Range {
    low: (octaves.min() else 0.0).floor().to_int_clamped(),
    high: (octaves.max() else 0.0).ceil().to_int_clamped(low: 1),
  }
}
