// What has been chosen for listening.
import ./examples { Example }
import ./score { Cue }
import ./series { Addition, Series }
import ./track { Track, range_of }

pub type Choice = example(Example) | addition(Addition) | nothing

pub var lead = Choice.example(:town)
pub var second = Choice.nothing
pub var tolerance_percent = 10
pub var is_muted = [false, false]

live lead_series = series_for(@lead) else panic("every example can be read")

live second_series = if @second is :addition(kind) {
  @lead_series.by_addition(kind)
} else {
  series_for(@second)
}

pub live shared_span = if @second_series is some(other) {
  @lead_series.timeline.span_with(other.timeline)
} else {
  none
}

pub live tracks = [some(@lead_series), @second_series].filter_map(found => {
  series = try found
  Track(series, @shared_span else series.timeline.span(), @tolerance_percent)
})

pub live range = range_of(@tracks)

fn series_for(choice: Choice) -> Series? {
  :example(example) = choice else return none
  (example.source().read() catch _ { return none }).series
}

pub fn choose(new_lead: Choice, new_second: Choice) {
  @lead = new_lead
  @second = new_second
  @is_muted = [false, false]
}

pub fn set_tolerance(percent: Int) { @tolerance_percent = percent }

pub fn toggle_mute(voice: Int) { @is_muted[voice] = not @is_muted[voice] }

// What each voice does between two moments of a listen.
pub fn cues(from: F64, to: F64) -> List<Cue> {
  List.filled_by(@tracks.size, voice => if @is_muted[voice] {
    Cue {}
  } else {
    @tracks[voice].cue(from, to)
  })
}
