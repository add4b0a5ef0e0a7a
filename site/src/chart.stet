// The whole history against time. It's also the slider that moves through a listen.
import ./chart_layout { Axis, Ruler, extent, silences }
import ./chart_times { Room, full_width, marks_of, playhead_time }
import ./player
import ./program
import ./track { Pace, Track }

const slider_steps = 1000

pub view Chart() {
  var ruler = Ruler.doublings
  live axis = Axis { ruler: @ruler, range: program.range }

  <div class="chart">
    <div class="heading">
      <span class="muted">"Drag to hear any moment"</span>
      <div class="segmented" role="group" aria-label="The chart’s scale">
        for choice in Ruler.all {
          <button class="small" aria-pressed={choice == @ruler} on.click={@ruler = choice}>
            {choice.title}
          </button>
        }
      </div>
    </div>
    <div class="plot">
      for gridline in @axis.gridlines() {
        <div class="gridline" style.top="{gridline.y * 100.0 / extent}%">
          <span>{gridline.label}</span>
        </div>
      }
      for voice, track in program.tracks key voice {
        <div class="voice-{voice}"><Curve track={track} axis={@axis}/></div>
      }
      <Playhead axis={@axis}/>
    </div>
    <div class="times">
      for room in Room.all { <Marks room={room}/> }
    </div>
    <div class="ends">
      <span>{moment_at(program.tracks, 0.0)}</span>
      <span>{moment_at(program.tracks, 1.0)}</span>
    </div>
  </div>
}

view Marks(room: Room) {
  <div class="marks {room.name}-marks">
    for at, mark in marks_of(program.tracks, room) key at {
      <span
        style.left="{F64(mark.left) * 100.0 / F64(full_width)}%"
        style.width="{F64(mark.right - mark.left) * 100.0 / F64(full_width)}%"
      >
        {mark.text}
      </span>
    }
  </div>
}

// The silences have a picture of their own. In the same one as the lines, a thousand of them slow
// Chromium to a few frames a second.
view Curve(track: Track, axis: Axis) {
  <Picture><path class="silences" d={silences(track)}/></Picture>
  <Picture>
    for pace in Pace.all {
      <path class="line pace-{pace.name}" d={axis.line(track, pace)}/>
    }
    <path class="dots" d={axis.dots(track)}/>
  </Picture>
}

view Picture(children: view()) {
  <svg viewBox="0 0 {extent} {extent}" preserveAspectRatio="none" aria-hidden="true">
    children()
  </svg>
}

view Playhead(axis: Axis) {
  live time = playhead_time(program.tracks, player.progress)
  live percent = player.progress * 100.0

  // It slides along itself as it goes, so that it stays inside the chart at both ends.
  <span class="now" style.left="{@percent}%" style.translate="{-@percent}% 0">{@time}</span>
  <div class="playhead" style.left="{@percent}%">
    for voice, track in program.tracks key voice {
      octaves = track.octaves_at(player.progress) else continue
      <span class="marker voice-{voice}" style.top="{axis.y(octaves) * 100.0 / extent}%"></span>
    }
  </div>
  <input
    type="range"
    aria-label="Moment"
    aria-valuetext={@time}
    min="0"
    max={slider_steps}
    value={(player.progress * F64(slider_steps)).round().to_int_clamped()}
    on.input={player.seek(F64(value) / F64(slider_steps))}
    on.keydown.left.prevent={player.step_back()}
    on.keydown.right.prevent={player.step_forward()}
  />
}

// Tracks that don't share a clock each give their own time.
fn moment_at(tracks: [Track], progress: F64) -> Text {
  var moments = List<Text>()
  for track in tracks {
    moment = track.series.when(track.row_at(progress) else continue)
    if not moments.has(moment) { moments.push(moment) }
  }

  moments.join(" / ")
}
