// The controls for playing.
import icons { Icon }
import ./player
import ./speaker

const lengths_in_seconds = [10, 20, 30, 60, 120]

pub view Transport() {
  <div class="transport">
    <button class="primary play" on.click={player.toggle()}>
      if player.is_playing {
        <Icon name={icons.pause}/>
        "Pause"
      } else {
        <Icon name={icons.play}/>
        if player.is_at_end { "Play again" } else { "Play" }
      }
    </button>
    <button class="ghost icon" aria-label="Back to the start" on.click={player.rewind()}>
      <Icon name={icons.skip_back}/>
    </button>
    <select aria-label="Length" value={player.seconds} on.change={player.set_seconds(value)}>
      for seconds in lengths_in_seconds { <option value="{seconds}">"{seconds} s"</option> }
    </select>
    <span class="volume">
      <Icon name={icons.volume_2}/>
      <input
        type="range"
        aria-label="Volume"
        min="0"
        max="100"
        value={speaker.volume}
        on.input={speaker.set_volume(value)}
      />
    </span>
  </div>
  if speaker.has_failed {
    <p class="alert warning" role="alert">
      "This browser wouldn’t start the sound. It needs Web Audio, and an https address."
    </p>
  }
}
