// Where things go on the chart. It's a square of `extent` units, which the page stretches to fit.
import ./height { in_octaves }
import ./line { Line }
import ./score { Score }
import ./track { Pace, Range, Track, pace_along }
import ./wording

pub const extent = 1000.0

const most_gridlines = 5
const most_dotted_phases = 50
const line_steps = 1000

pub table Ruler | title: Str {
  doublings     | "Doublings"
  ordinary      | "Ordinary scale"
}

pub data Axis { ruler: Ruler, range: Range }

// A line that's about to reach zero is below any range, and is drawn at the bottom.
pub fn Axis.y(self, octaves: F64) -> F64 {
  (low, high) = (F64(@range.low), F64(@range.high))
  share = match @ruler {
    :doublings => max(octaves - low, 0.0) / (high - low)
    :ordinary => (octaves - high).exp2()
  }

  (extent * (1.0 - share)).round_to(1)
}

pub data Gridline { key label: Text, y: F64 }

pub fn Axis.gridlines(self) -> List<Gridline> {
  var turns = List<Int>()
  match @ruler {
    :doublings => {
      step = (@range.high - @range.low).ceil_div(most_gridlines)
      for turn in @range.low..=@range.high {
        if turn % step == 0 { turns.push(turn) }
      }
    }
    // Any lower doublings are squashed together at the bottom.
    :ordinary => turns.extend([@range.high - 2, @range.high - 1, @range.high])
  }

  turns.map(turn => Gridline { label: wording.multiple(turn), y: @y(F64(turn)) })
}

fn x_at(progress: F64) -> F64 { (extent * progress).round_to(1) }

fn x_of(track: Track, row: Size) -> F64 { x_at(track.progress_of(row)) }

fn Axis.point_at(self, track: Track, progress: F64) -> Text {
  "{x_at(progress)},{@y(track.resting_octaves(progress))}"
}

fn Axis.point(self, track: Track, score: Score, row: Size) -> Text {
  height = score.heights[row] else panic("a break isn't drawn")
  "{x_of(track, row)},{@y(in_octaves(height))}"
}

// An SVG path through the parts of a track that have this pace.
pub fn Axis.line(self, track: Track, pace: Pace) -> Text {
  match track.course {
    :score(score) => @through_rows(track, score, pace)
    :line(line) => if pace_along(line) == pace { @along(track, line) } else { "" }
  }
}

fn Axis.along(self, track: Track, line: Line) -> Text {
  (from, to) = track.heard_between(line)
  var path = "M"
  for step in 0..=line_steps {
    path.add(" {@point_at(track, from + (to - from) * F64(step) / F64(line_steps))}")
  }

  path
}

fn Axis.through_rows(self, track: Track, score: Score, pace: Pace) -> Text {
  var path = ""
  for phase in track.phases.filter(phase => phase.pace == pace) {
    path.add("M")
    for row in phase.first..=phase.last { path.add(" {@point(track, score, row)}") }
  }

  path
}

pub fn Axis.dots(self, track: Track) -> Text {
  match track.course {
    :score(score) => @dots_on_rows(track, score)
    :line(line) => {
      (from, to) = track.heard_between(line)
      "M{@point_at(track, from)}h0M{@point_at(track, to)}h0"
    }
  }
}

// A dot at each value that's alone between breaks, and at the ends of each phase if there's room.
fn Axis.dots_on_rows(self, track: Track, score: Score) -> Text {
  var has_dot = score.heights.map(height => height is not none)
  inset = if track.phases.size <= most_dotted_phases { 1 } else { 0 }
  for phase in track.phases {
    has_dot[phase.first + inset..phase.last + 1 - inset].fill(false)
  }

  var path = ""
  for row, is_drawn in has_dot {
    if is_drawn { path.add("M{@point(track, score, row)}h0") }
  }

  path
}

// A band over each silence.
pub fn silences(track: Track) -> Text {
  match track.course {
    :score(score) => silent_rows(track, score)
    :line(line) => {
      (from, to) = track.heard_between(line)
      before = if track.start > 0 { band(0.0, x_at(from)) } else { "" }
      after = if line.reaches_zero() { band(x_at(to), extent) } else { "" }
      before + after
    }
  }
}

fn band(left: F64, right: F64) -> Text { "M{left} 0H{right}V{extent}H{left}Z" }

// Each band reaches halfway to the rows on either side.
fn silent_rows(track: Track, score: Score) -> Text {
  last = score.heights.size - 1
  var path = ""
  for row, height in score.heights {
    if height is not none { continue }
    left = (x_of(track, max(row - 1, 0)) + x_of(track, row)) / 2.0
    right = (x_of(track, min(row + 1, last)) + x_of(track, row)) / 2.0
    path.add(band(left, right))
  }

  path
}
