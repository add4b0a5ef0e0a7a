import test_tabs { BrowserTab, becomes_true, css, open_tab }
import ./number { Number }
import ./score { Cue }
import ./series { Addition, Series }
import ./source { Source }
import ./track { Track }
import ./voices

pub fn track_of(text: Str) -> Track {
  series = Source { text }.read().series
  Track(series, series.timeline.span(), 10)
}

pub fn addition_to(text: Str, kind: Addition) -> Track {
  series = Source { text }.read().series.by_addition(kind) else panic("two values are positive")
  Track(series, series.timeline.span(), 10)
}

// When each of a voice's bells rings in a listen of 30 s, to the nearest tenth of a second.
pub fn bell_seconds(lead: Str, second: Series? = none, voice: Int = 0) -> List<F64> {
  track = voices.tracks_of(track_of(lead).series, second, Number.whole(1), 10)[voice]
  var seconds = List<F64>()
  for frame in 1..=3_000 {
    for _ in 0..track.cue(F64(frame - 1) / 3_000.0, F64(frame) / 3_000.0).bells {
      seconds.push((F64(frame) / 100.0).round_to(1))
    }
  }

  seconds
}

fn type_into_dialog(tab: BrowserTab, text: Str) {
  tab.click("Paste a series")
  tab.type("Values", text)
}

// Opens the page, and leaves the text in its dialog.
pub fn open_dialog(text: Str) -> BrowserTab {
  tab = open_tab("/")
  type_into_dialog(tab, text)
  tab
}

pub fn paste(tab: BrowserTab, text: Str) {
  type_into_dialog(tab, text)
  tab.click("Use this series")
}

// `second` is a title in the menu. If that isn't there already, `pasted` is the series' text.
pub fn open_comparison(lead: Str, second: Str, pasted: Str? = none) -> BrowserTab {
  tab = open_tab("/")
  if pasted is some(text) { paste(tab, text) }
  paste(tab, lead)
  tab.type("Compare with", second)
  tab
}

// What's said of each stretch, without the button that makes it the period.
pub fn stretch_cells(tab: BrowserTab) -> List<Text> {
  tab.texts(css("tbody td:not(:has(.choose))"))
}

pub fn set_end(tab: BrowserTab, field: Str, text: Str) {
  tab.type(field, text)
  tab.press_in(field, "enter")
}

pub fn save_sound(tab: BrowserTab) {
  tab.click("Save the sound")
  expect becomes_true(5s, () => tab.attribute("Save the sound", "aria-busy") != "true")
}

// Each row comes `wait + 1` units after the one before it.
pub data Step { wait: u8, value: i16? }
pub type Steps = List<Step> where 1 <= it.size <= 12

// How long after the first row each row comes.
pub fn elapsed(steps: Steps) -> List<Int> {
  List.filled_by(steps.size + 1, row => steps[..row].sum(step => Int(step.wait) + 1))
}

// A table that starts at 7, and has a label for that row and for each step.
pub fn table_of(heading: Str, labels: [Text], steps: Steps, is_newest_first: Bool = false) -> Text {
  var lines: List<Text> = ["{labels[0]}\t7"]
  for at, step in steps {
    lines.push("{labels[at + 1]}\t{step.value.map(it => "{it}") else ""}")
  }

  if is_newest_first { lines.reverse() }
  "{heading}\tSize\n{lines.join("\n")}"
}

pub fn in_plain_years(steps: Steps) -> Text {
  table_of("Year", elapsed(steps).map(years => "{1800 + years}"), steps)
}

pub fn sound_of(text: Str) -> List<Cue> { sound_of_series(track_of(text).series) }

// The cues of a series and of each steady addition, through a whole listen.
pub fn sound_of_series(series: Series) -> List<Cue> {
  var cues = List<Cue>()
  for voice in [series] + Addition.all.filter_map(kind => series.by_addition(kind)) {
    track = Track(voice, voice.timeline.span(), 10)
    for frame in 0..50 {
      cues.push(track.cue(F64(frame) / 50.0, F64(frame + 1) / 50.0))
    }
  }

  cues
}
