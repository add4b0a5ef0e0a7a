// Moves through a listen, whose progress runs from 0 to 1, and cues its sound.
import ./program
import ./speaker { Speaker }

// A slow frame holds the listen up, so that it doesn't skip what should have been heard.
const longest_frame_ms = 100.0
const preview_time = 400ms

pub var progress = 0.0
pub var is_playing = false
pub var seconds = 30

var stop_at = 1.0

pub live is_at_end = @progress >= 1.0

pub fn toggle() {
  if @is_playing { return pause() }
  play(if @is_at_end { 0.0 } else { @progress }, 1.0)
}

pub fn play(from: F64, to: F64) {
  @progress = from
  @stop_at = to
  Speaker.wake()
  @is_playing = true
}

pub fn pause() {
  @is_playing = false
  Speaker.play([])
}

pub fn rewind() {
  pause()
  @progress = 0.0
}

// Jumping to a moment sounds its tone briefly. It rings no bells, or dragging would repeat them.
pub fn seek(moment: F64) {
  @is_playing = false
  @progress = moment
  Speaker.wake()
  Speaker.play(program.cues(moment, moment))
  end_preview()
}

action end_preview() {
  restart if running

  await sleep(preview_time)
  if not @is_playing { Speaker.play([]) }
}

live row_moments = program.tracks.flat_map(
  track => List.filled_by(track.series.values.size, row => track.progress_of(row))
)

pub fn step_back() {
  seek(@row_moments.filter(moment => moment < @progress).max() else 0.0)
}

pub fn step_forward() {
  seek(@row_moments.filter(moment => moment > @progress).min() else 1.0)
}

pub fn set_seconds(length: Int) { @seconds = length }

task run {
  run while @is_playing

  var last_frame = await Window.next_frame()
  loop {
    now = await Window.next_frame()
    advance(min(now - last_frame, longest_frame_ms) / 1000.0)
    last_frame = now
  }
}

fn advance(elapsed: F64) {
  from = @progress
  @progress = min(from + elapsed / F64(@seconds), @stop_at)
  Speaker.play(program.cues(from, @progress))
  if @progress == @stop_at { pause() }
}

// A hidden tab gets no frames, so its tone would drone on at one pitch.
task pause_when_hidden {
  loop {
    await Window.wait_for(["visibilitychange"])
    if @is_playing and not Window.is_visible() { pause() }
  }
}
