// The spiral's geometry. It's a helix seen from a little above, and each whole turn ends at its
// right edge.
import math { tau }
import ./melody { ticks_per_row }
import ./track { Pace, Range, Track, pace_along }

pub const picture_height = 680.0

const margin = 44.0
const least_depth = 38.0
const fewest_turns = 3
const most_turns = 16
const points_per_turn = 72.0

// A dark piece that's shorter than this, in turns, is lost in the glow on each side of it.
const sliver = 0.01

// The turns that are in view, and how wide they're drawn.
pub data Camera { bottom: F64, turns: F64, radius: F64 }

// A spiral that's too tall to fit scrolls, to keep `focus` in view.
pub fn Camera.new(range: Range, focus: F64, radius: F64) -> Camera {
  turns = F64((range.high - range.low).clamp(fewest_turns, most_turns))
  bottom = max(min(focus - turns * 0.7, F64(range.high) - turns), F64(range.low))
  Camera { bottom, turns, radius }
}

pub fn Camera.top(self) -> F64 { @bottom + @turns }

pub fn Camera.whole_turns(self) -> List<Int> {
  first = @bottom.ceil().to_int_clamped()
  List.filled_by(@top().floor().to_int_clamped() - first + 1, index => first + index)
}

pub data Point { x: F64, y: F64 }

pub fn Camera.point(self, octaves: F64) -> Point {
  angle = octaves.floor_mod(1.0) * tau
  turn_height = (picture_height - 2.0 * margin) / @turns
  rise = (octaves - @bottom) * turn_height

  // A steep spiral has to be seen from higher up, or it looks like a flat wave.
  depth = max(least_depth, turn_height * 0.42)
  Point {
    x: margin / 2.0 + @radius * (1.0 + angle.cos()),
    y: picture_height - margin - rise - depth * angle.sin(),
  }
}

// A piece of the spiral, in octaves.
pub data Arc { low: F64, high: F64 }

pub type Side = back | front

// An SVG path through the parts of some arcs that are on one side. A turn begins at the back.
pub fn Camera.path(self, arcs: [Arc], side: Side) -> Text {
  var path = ""
  for arc in arcs {
    for turn in arc.low.floor().to_int_clamped()..=arc.high.floor().to_int_clamped() {
      start = F64(turn) + if side == :back { 0.0 } else { 0.5 }
      (low, high) = (max(arc.low, start), min(arc.high, start + 0.5))
      if low < high { path.add(@curve(low, high)) }
    }
  }

  path
}

fn Camera.curve(self, low: F64, high: F64) -> Text {
  steps = ((high - low) * points_per_turn).ceil().to_int_clamped(low: 1)
  var curve = "M"
  for step in 0..=steps {
    point = @point(low + (high - low) * F64(step) / F64(steps))
    curve.add(" {point.x.round_to(1)},{point.y.round_to(1)}")
  }

  curve
}

pub data Light { arc: Arc, pace: Pace }

// The parts in view that the tone has been over, each with the pace of its latest visit. Going from
// the newest phase to the oldest, each lights whatever is still dark.
pub fn lights(track: Track, progress: F64, camera: Camera) -> List<Light> {
  position = track.position_at(progress)
  var dark: List<Arc> = [Arc { low: camera.bottom, high: camera.top() }]
  if track.course is :line(line) {
    reached = track.resting_octaves(progress)
    visited = Arc { low: min(0.0, reached), high: max(0.0, reached) }
    return take_from(edit dark, visited).map(arc => Light { arc, pace: pace_along(line) })
  }

  var lit = List<Light>()
  for phase in reverse track.phases {
    if position <= phase.first * ticks_per_row { continue }
    reached = if position < phase.last * ticks_per_row {
      track.resting_octaves(progress)
    } else {
      phase.to
    }

    visited = Arc { low: min(phase.from, reached), high: max(phase.from, reached) }
    for arc in take_from(edit dark, visited) {
      add_light(edit lit, Light { arc, pace: phase.pace })
    }
  }

  lit
}

// Lights that touch are joined, since thousands of tiny ones are slow to paint.
fn add_light(edit lit: List<Light>, light: Light) {
  if lit.last() is some(latest) and latest.pace == light.pace {
    (a, b) = (latest.arc, light.arc)
    if max(a.low, b.low) - min(a.high, b.high) <= sliver {
      lit[lit.size - 1].arc = Arc { low: min(a.low, b.low), high: max(a.high, b.high) }
      return
    }
  }

  lit.push(light)
}

// Removes and returns the parts of `arcs` that are inside `wanted`.
fn take_from(edit arcs: List<Arc>, wanted: Arc) -> List<Arc> {
  var taken = List<Arc>()
  for index in reverse 0..arcs.size {
    (low, high) = (max(arcs[index].low, wanted.low), min(arcs[index].high, wanted.high))
    if low >= high { continue }
    whole = arcs.swap_remove(index)
    taken.push(Arc { low, high })
    if low - whole.low > sliver { arcs.push(Arc { low: whole.low, high: low }) }
    if whole.high - high > sliver { arcs.push(Arc { low: high, high: whole.high }) }
  }

  taken
}
