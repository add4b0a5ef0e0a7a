// Where things go on the chart. It's a square of `extent` units, which the page stretches to fit.
import ./height { in_octaves }
import ./track { Pace, Range, Track }
import ./wording

pub const extent = 1000.0

const most_gridlines = 5
const most_dotted_phases = 50

pub table Ruler | title: Str {
  doublings     | "Doublings"
  ordinary      | "Ordinary scale"
}

pub data Axis { ruler: Ruler, range: Range }

pub fn Axis.y(self, octaves: F64) -> F64 {
  (low, high) = (F64(@range.low), F64(@range.high))
  share = match @ruler {
    :doublings => (octaves - low) / (high - low)
    :ordinary => (octaves - high).exp2()
  }

  (extent * (1.0 - share)).round_to(1)
}

pub data Gridline { key label: Text, y: F64 }

pub fn Axis.gridlines(self) -> List<Gridline> {
  var turns = List<Int>()
  match @ruler {
    :doublings => {
      step = (@range.high - @range.low).ceil_div(most_gridlines)
      for turn in @range.low..=@range.high {
        if turn % step == 0 { turns.push(turn) }
      }
    }
    // Any lower doublings are squashed together at the bottom.
    :ordinary => turns.extend([@range.high - 2, @range.high - 1, @range.high])
  }

  turns.map(turn => Gridline { label: wording.multiple(turn), y: @y(F64(turn)) })
}

fn x_of(track: Track, row: Size) -> F64 { (extent * track.progress_of(row)).round_to(1) }

fn Axis.point(self, track: Track, row: Size) -> Text {
  height = track.score.heights[row] else panic("a break isn't drawn")
  "{x_of(track, row)},{@y(in_octaves(height))}"
}

// An SVG path through each of a track's phases that has this pace.
pub fn Axis.line(self, track: Track, pace: Pace) -> Text {
  var path = ""
  for phase in track.phases.filter(phase => phase.pace == pace) {
    path.add("M")
    for row in phase.first..=phase.last { path.add(" {@point(track, row)}") }
  }

  path
}

// A dot at each value that's alone between breaks, and at the ends of each phase if there's room.
pub fn Axis.dots(self, track: Track) -> Text {
  var has_dot = track.score.heights.map(height => height is not none)
  inset = if track.phases.size <= most_dotted_phases { 1 } else { 0 }
  for phase in track.phases {
    has_dot[phase.first + inset..phase.last + 1 - inset].fill(false)
  }

  var path = ""
  for row, is_drawn in has_dot {
    if is_drawn { path.add("M{@point(track, row)}h0") }
  }

  path
}

// A band over each silence, which reaches halfway to the rows on either side.
pub fn silences(track: Track) -> Text {
  last = track.score.heights.size - 1
  var path = ""
  for row, height in track.score.heights {
    if height is not none { continue }
    left = (x_of(track, max(row - 1, 0)) + x_of(track, row)) / 2.0
    right = (x_of(track, min(row + 1, last)) + x_of(track, row)) / 2.0
    path.add("M{left} 0H{right}V{extent}H{left}Z")
  }

  path
}
