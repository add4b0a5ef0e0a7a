// Draws one track's spiral, with a bell at the end of each turn.
import unicode
import ./helix { Arc, Camera, Light, Side, picture_height }
import ./time_words
import ./track { Pace, Range, Track }
import ./wording

const label_width = 150.0
const tail_sparks = 14

// A long time is squeezed to fit beside its bell, and a longer one is cut.
const time_width = 108.0
const longest_unsqueezed = 14
const longest_time = 20
const longest_with_unit_last = 30  // This has room for "12345.6 thousand years ago".

// This is a share of the whole listen, so faster growth has a longer tail.
const tail_length = 0.008

pub view Spiral(track: Track, range: Range, progress: F64, radius: F64) {
  live resting = track.resting_octaves(progress)
  live camera = Camera(range, @resting, radius)
  live lights = helix.lights(track, progress, @camera)
  live rung = track.rung_by(progress)
  live width = 2.0 * radius + label_width

  <div class="spiral">
    // The glow is a picture of its own, since a browser can blur a whole picture cheaply.
    <svg class="glow" viewBox="0 0 {@width} {picture_height}" aria-hidden="true">
      <Coils camera={@camera} lights={@lights}/>
    </svg>
    <svg
      class="sharp"
      viewBox="0 0 {@width} {picture_height}"
      role="img"
      aria-label="The spiral of {track.series.name}, with one turn for each doubling"
    >
      <Coils camera={@camera} lights={@lights}/>
      for turn in @camera.whole_turns() {
        <Rung track={track} camera={@camera} turn={turn} rung={@rung}/>
      }
      <Comet track={track} camera={@camera} lowest={F64(range.low)} progress={progress}/>
    </svg>
  </div>
}

view Coils(camera: Camera, lights: [Light]) {
  for side in Side.all {
    <g class="coils {side.name}">
      <path class="wire" d={camera.path([Arc { low: camera.bottom, high: camera.top() }], side)}/>
      for pace in Pace.all {
        arcs = lights.filter(light => light.pace == pace).map(light => light.arc)
        if not arcs.is_empty() {
          <path class="light pace-{pace.name}" d={camera.path(arcs, side)}/>
        }
      }
    </g>
  }
}

view Rung(track: Track, camera: Camera, turn: Int, rung: Int) {
  live point = camera.point(F64(turn))
  live is_reached = 0 <= turn <= rung

  <g class="rung" class.reached={@is_reached} transform="translate({@point.x} {@point.y})">
    if 0 < turn <= rung < turn + 4 { <circle class="ripple" r="7"/> }
    if turn > 0 {
      <path class="bell" d="M-7 5c2-2 2-4 2-7a5 5 0 0 1 10 0c0 3 0 5 2 7zM-2 7.5h4"/>
    } else {
      <circle class="bell" r="3"/>
    }
    <text x="24" y={if @is_reached { -1 } else { 6 }}>
      {wording.multiple(turn)}
      if @is_reached {
        has_unit_last = time_words.has_unit_last(track.series.timeline)
        longest = if has_unit_last { longest_with_unit_last } else { longest_time }
        when = unicode.truncate(when_reached(track, turn), longest)
        squeezed: F64? = if when.char_count() > longest_unsqueezed { time_width } else { none }
        <tspan class="when" x="20" dy="1.1em" textLength={squeezed} lengthAdjust="spacingAndGlyphs">
          " {when}"
        </tspan>
      }
    </text>
  </g>
}

fn when_reached(track: Track, turn: Int) -> Text {
  if turn == 0 { return track.series.when(track.start) }
  match track.course {
    :score(score) => track.series.when(score.bells[turn - 1].row)
    :line(line) => track.series.when_after(track.start, line.bell_instant(turn))
  }
}

// A line that falls to zero runs off the `lowest` turn, so the comet stops there.
view Comet(track: Track, camera: Camera, lowest: F64, progress: F64) {
  live head = camera.point(max(track.resting_octaves(progress), lowest))

  for spark in 1..tail_sparks {
    age = F64(spark) / F64(tail_sparks)
    octaves = track.octaves_at(progress - age * tail_length) else continue
    point = camera.point(max(octaves, lowest))
    <circle
      class="spark"
      cx={point.x}
      cy={point.y}
      r={5.5 - 4.0 * age}
      opacity={0.8 * (1.0 - age)}
    />
  }
  <g
    class="head"
    class.silent={track.octaves_at(progress) is none}
    transform="translate({@head.x.round_to(1)} {@head.y.round_to(1)})"
  >
    <circle class="halo" r="24"/>
    <circle class="halo" r="14"/>
    <circle class="core" r="7"/>
  </g>
}
