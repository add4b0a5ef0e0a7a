import test_tabs { BrowserTab }
import ./number { Number }
import ./series { Addition, Series }
import ./source { Source }
import ./track { Track }
import ./voices

pub fn track_of(text: Str) -> Track {
  series = Source { text }.read().series
  Track(series, series.timeline.span(), 10)
}

pub fn addition_to(text: Str, kind: Addition) -> Track {
  series = Source { text }.read().series.by_addition(kind) else panic("two values are positive")
  Track(series, series.timeline.span(), 10)
}

// When each of a voice's bells rings in a listen of 30 s, to the nearest tenth of a second.
pub fn bell_seconds(lead: Str, second: Series? = none, voice: Int = 0) -> List<F64> {
  track = voices.tracks_of(track_of(lead).series, second, Number.whole(1), 10)[voice]
  var seconds = List<F64>()
  for frame in 1..=3_000 {
    for _ in 0..track.cue(F64(frame - 1) / 3_000.0, F64(frame) / 3_000.0).bells {
      seconds.push((F64(frame) / 100.0).round_to(1))
    }
  }

  seconds
}

pub fn paste(tab: BrowserTab, text: Str) {
  tab.click("Paste a series")
  tab.type("Values", text)
  tab.click("Use this series")
}
