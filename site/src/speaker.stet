// Runs the synthesizer on the browser's audio thread.
import browser
import sound
import ./score { Cue }
import ./synth { Synth, channels }

// Everything that's heard goes through this port, so a test can listen in.
pub port Speaker {
  // Browsers only allow sound to start during a click or a key press, so call this from a handler.
  wake()
  play(cues: [Cue])
}

pub data BrowserSpeaker {}

pub BrowserSpeaker is Speaker {
  fn wake(self) { start_audio() }
  fn play(self, cues: [Cue]) { enqueue(cues) }
}

pub var volume = 70
pub var has_failed = false

var context: AudioContext? = none
var output: GainNode? = none
var waiting = List<List<Cue>>()

fn enqueue(cues: [Cue]) {
  if not @has_failed { @waiting.push(cues) }
}

fn start_audio() {
  if not window.supports("AudioContext") {
    @has_failed = true
    return
  }

  if @context is none { @context = AudioContext() }
  resume()
}

action resume() {
  restart if running

  audio = @context else return
  await audio.resume() catch _ { @has_failed = true }
}

pub fn set_volume(percent: Int) {
  @volume = percent
  if @output is some(node) {
    node.gain.set_target_at_time(gain(), node.context.current_time, 0.02)
  }
}

// Squaring makes the slider's steps sound about equal.
fn gain() -> F64 { (F64(@volume) / 100.0).powi(2) }

task feed_synth {
  run while @context is not none

  audio = @context else return
  rate = F64(audio.sample_rate)
  var (node, kept) = await sound.keep(
    audio,
    () => Synth(rate),
    Synth.fill,
    channels: channels,
  ) else {
    @has_failed = true
    return
  }

  level = GainNode(audio, gain: gain())
  node.connect(level)
  level.connect(audio.destination)
  @output = level

  loop {
    await until not @waiting.is_empty()
    frames = replace(edit @waiting, [])
    await kept.run((edit it) => for cues in frames { it.follow(cues) })
  }
}
