import test_tabs { BrowserTab, becomes_true, css, open_tab }
import ./number { Number }
import ./score { Cue }
import ./series { Addition, Series }
import ./source { Source }
import ./track { Track }
import ./voices

pub fn track_of(text: Str) -> Track {
  series = Source { text }.read().series
  Track(series, series.timeline.span(), 10)
}

pub fn addition_to(text: Str, kind: Addition) -> Track {
  series = Source { text }.read().series.by_addition(kind) else panic("two values are positive")
  Track(series, series.timeline.span(), 10)
}

// A heading and then the labels, with a bar between each. Every value is 1.
pub fn series_labeled(table: Str) -> Series {
  (heading, some(labels)) = table.cut('|') else panic("a heading comes first")
  text = "{heading}\tSize\n{labels.replace("|", "\t1\n")}\t1"
  Source { text, has_decimal_comma: table.has(',') }.read().series
}

// Each row's value as the page shows it, or "?" if it's missing.
pub fn values_shown(series: Series) -> List<Text> {
  List.filled_by(series.values.size, row => series.value_at(row)?.shown() else "?")
}

// The cues of a whole listen. Unless it's given fewer frames, each is a hundredth of a second.
pub fn cues_through(track: Track, frames: Size = 3_000) -> List<Cue> {
  List.filled_by(frames, at => track.cue(F64(at) / F64(frames), F64(at + 1) / F64(frames)))
}

pub fn cues_for(lead: Str, second: Series? = none, voice: Int = 0) -> List<Cue> {
  cues_through(voices.tracks_of(track_of(lead).series, second, Number.whole(1), 10)[voice])
}

// A listen is 30 s long. On the page, rounding may leave a last sliver of it for one more frame.
fn frames_per_second(cues: [Cue]) -> F64 { F64(cues.size / 30) }

// For each bell in a whole listen, the time at which its frame ends.
pub fn bell_seconds(cues: [Cue]) -> List<F64> {
  var seconds = List<F64>()
  for at, cue in cues {
    for _ in 0..cue.bells { seconds.push(F64(at + 1) / frames_per_second(cues)) }
  }

  seconds
}

// Whether a listen has just these bells, each in the frame that has its time. A time that's between
// two frames is in both.
pub fn rings_at(cues: [Cue], seconds: [F64]) -> Bool {
  (heard, frame) = (bell_seconds(cues), 1.0 / frames_per_second(cues))
  heard.size == seconds.size
    and List
      .filled_by(heard.size, bell => heard[bell] - seconds[bell])
      .all(late => -1e-9 < late < frame + 1e-9)
}

fn type_into_dialog(tab: BrowserTab, text: Str) {
  tab.click("Paste a series")
  tab.type("Values", text)
}

// Opens the page, and leaves the text in its dialog.
pub fn open_dialog(text: Str) -> BrowserTab {
  tab = open_tab("/")
  type_into_dialog(tab, text)
  tab
}

pub fn paste(tab: BrowserTab, text: Str) {
  type_into_dialog(tab, text)
  tab.click("Use this series")
}

// `second` is a title in the menu. If that isn't there already, `pasted` is the series' text.
pub fn open_comparison(lead: Str, second: Str, pasted: Str? = none) -> BrowserTab {
  tab = open_tab("/")
  if pasted is some(text) { paste(tab, text) }
  paste(tab, lead)
  tab.type("Compare with", second)
  tab
}

// What's said of each stretch, without the button that makes it the period.
pub fn stretch_cells(tab: BrowserTab) -> List<Text> {
  tab.texts(css("tbody td:not(:has(.choose))"))
}

pub fn set_end(tab: BrowserTab, field: Str, text: Str) {
  tab.type(field, text)
  tab.press_in(field, "enter")
}

pub fn save_sound(tab: BrowserTab) {
  tab.click("Save the sound")
  expect becomes_true(5s, () => tab.attribute("Save the sound", "aria-busy") != "true")
}

// Each row comes `wait + 1` units after the one before it.
pub data Step { wait: u8, value: i16? }
pub type Steps = List<Step> where 1 <= it.size <= 12

// How long after the first row each row comes.
pub fn elapsed(steps: Steps) -> List<Int> {
  List.filled_by(steps.size + 1, row => steps[..row].sum(step => Int(step.wait) + 1))
}

// A table that starts at 7, and has a label for that row and for each step.
pub fn table_of(heading: Str, labels: [Text], steps: Steps, is_newest_first: Bool = false) -> Text {
  var lines: List<Text> = ["{labels[0]}\t7"]
  for at, step in steps {
    lines.push("{labels[at + 1]}\t{step.value.map(it => "{it}") else ""}")
  }

  if is_newest_first { lines.reverse() }
  "{heading}\tSize\n{lines.join("\n")}"
}

pub fn in_plain_years(steps: Steps) -> Text {
  table_of("Year", elapsed(steps).map(years => "{1800 + years}"), steps)
}

pub fn sound_of(text: Str) -> List<Cue> { sound_of_series(track_of(text).series) }

// The cues of a series and of each steady addition, through a whole listen.
pub fn sound_of_series(series: Series) -> List<Cue> {
  played = [series] + Addition.all.filter_map(kind => series.by_addition(kind))
  played.flat_map(it => cues_through(Track(it, it.timeline.span(), 10), frames: 50))
}
