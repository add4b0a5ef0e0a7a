// The spirals, side by side and to one scale.
import icons { Icon }
import ./player
import ./program
import ./spiral { Spiral }

pub view Stage() {
  live is_duet = program.tracks.size > 1
  live radius = if @is_duet { 90.0 } else { 190.0 }

  <div class="stage">
    for voice, track in program.tracks key voice {
      <div class="tower voice-{voice}">
        <Spiral track={track} range={program.range} progress={player.progress} radius={@radius}/>
        if @is_duet { <Caption voice={voice} name={track.series.name}/> }
      </div>
    }
  </div>
}

view Caption(voice: Int, name: Str) {
  live is_muted = program.is_muted[voice]
  live side = if voice == 0 { "left" } else { "right" }

  <div class="caption">
    <button
      class="icon"
      aria-label="Mute the {@side} voice"
      aria-pressed={@is_muted}
      on.click={program.toggle_mute(voice)}
    >
      <Icon name={if @is_muted { icons.volume_x } else { icons.volume_2 }}/>
    </button>
    <p>
      <strong>{name}</strong>
      <small>
        if @is_muted { "Muted" } else { "In your {@side} ear" }
      </small>
    </p>
  </div>
}
