// What has been chosen for listening.
import ./examples { Example }
import ./library
import ./number { Number }
import ./score { Cue }
import ./series { Addition, Series }
import ./source { Source }
import ./track { range_of }
import ./voices

pub type Choice = example(Example) | own(id: Text) | addition(Addition) | nothing

const first_choice = Choice.example(:town)

var chosen_lead = first_choice
var chosen_second = Choice.nothing
pub var tolerance_percent = 10
pub var is_muted = [false, false]
pub var factor_text = ""

// What every value is multiplied by. It's none unless a positive number has been typed.
pub live factor = if Number.read(@factor_text) is some(number) and number.is_positive() {
  some(number)
} else {
  none
}

live found_lead = series_for(@chosen_lead)
live found_second = series_for(@chosen_second)

// A pasted series may be deleted while it's chosen, here or in another tab.
pub live lead = if @found_lead is none { first_choice } else { @chosen_lead }

pub live second = if @chosen_second is :own(_) and @found_second is none {
  Choice.nothing
} else {
  @chosen_second
}

live lead_series = @found_lead else series_for(first_choice) else panic("every example can be read")

live second_series = if @second is :addition(kind) {
  @lead_series.by_addition(kind)
} else {
  @found_second
}

pub live shared_span = voices.shared_span(@lead_series, @second_series)

pub live tracks =
  voices.tracks_of(@lead_series, @second_series, @factor else Number.whole(1), @tolerance_percent)

pub live range = range_of(@tracks)

pub fn source_for(choice: Choice) -> Source? {
  match choice {
    :example(example) => example.source()
    :own(id) => library.find(id)
    :addition(_) | :nothing => none
  }
}

fn series_for(choice: Choice) -> Series? {
  source = try source_for(choice)
  reading = source.read() catch _ { return none }
  reading.series
}

pub fn choose(new_lead: Choice, new_second: Choice) {
  // A newly chosen series first shows its own values.
  if new_lead != @lead { @factor_text = "" }
  @chosen_lead = new_lead
  @chosen_second = new_second
  @is_muted = [false, false]
}

pub fn set_tolerance(percent: Int) { @tolerance_percent = percent }

pub fn set_factor(text: Str) { @factor_text = text }

pub fn toggle_mute(voice: Int) { @is_muted[voice] = not @is_muted[voice] }

pub fn cues(from: F64, to: F64) -> List<Cue> { voices.cues_of(@tracks, @is_muted, from, to) }
