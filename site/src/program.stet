// What has been chosen for listening.
import ./average { Rows }
import ./ends { Ends, Refusal }
import ./examples { Example }
import ./library
import ./number { Number }
import ./score { Cue }
import ./series { Addition, Series }
import ./source { Source }
import ./timeline { Period }
import ./track { range_of }
import ./voices

pub type Choice = example(Example) | own(id: Text) | addition(Addition) | nothing

const first_choice = Choice.example(:town)

var chosen_lead = first_choice
var chosen_second = Choice.nothing
pub var tolerance_percent = 10
pub var is_muted = [false, false]
pub var factor_text = ""
pub var averaged_rows: Rows = 1

// If what's in From and To is refused, it stays there to be mended, and so does the last period.
pub var typed_ends = Ends {}
pub var refusal: Refusal? = none
pub var period = Period {}

// What every value is multiplied by. It's none unless a positive number has been typed.
pub live factor = if Number.read(@factor_text) is some(number) and number.is_positive() {
  some(number)
} else {
  none
}

live found_lead = series_for(@chosen_lead)
live found_second = series_for(@chosen_second)

// A pasted series may be deleted while it's chosen, here or in another tab.
pub live lead = if @found_lead is none { first_choice } else { @chosen_lead }

pub live second = if @chosen_second is :own(_) and @found_second is none {
  Choice.nothing
} else {
  @chosen_second
}

pub live whole_lead =
  @found_lead else series_for(first_choice) else panic("every example can be read")

// A period that was chosen for other rows may not fit, but it's about to be cleared.
live cut_lead = @whole_lead.during(@period) catch _ { @whole_lead }

// A series is cut before it's averaged, so that no value outside the period is heard.
live lead_series = @cut_lead.averaged(@averaged_rows)

// A new name leaves the rows as they were.
live lead_rows = source_for(@lead).map(source => Source { ..source, name: "" })

// This is a task, since the series may also be changed or deleted in another tab.
task clear_period {
  restart on @lead, @lead_rows

  set_ends(Ends {})
}

task stop_averaging {
  restart on @lead

  @averaged_rows = 1
}

pub live partner = @found_second.map(series => voices.partner_during(@whole_lead, series, @period))

live second_series = if @second is :addition(kind) {
  @lead_series.by_addition(kind)
} else {
  @partner?.played()?.averaged(@averaged_rows)
}

pub live shared_span = voices.shared_span(@lead_series, @second_series)

pub live tracks =
  voices.tracks_of(@lead_series, @second_series, @factor else Number.whole(1), @tolerance_percent)

pub live range = range_of(@tracks)

pub fn source_for(choice: Choice) -> Source? {
  match choice {
    :example(example) => example.source()
    :own(id) => library.find(id)
    :addition(_) | :nothing => none
  }
}

fn series_for(choice: Choice) -> Series? {
  source = try source_for(choice)
  reading = source.read() catch _ { return none }
  reading.series
}

pub fn choose(new_lead: Choice, new_second: Choice) {
  // A newly chosen series first shows its own values.
  if new_lead != @lead { @factor_text = "" }
  @chosen_lead = new_lead
  @chosen_second = new_second
  @is_muted = [false, false]
}

pub fn set_ends(new_ends: Ends) {
  (@typed_ends, @refusal) = (new_ends, none)
  @period = new_ends.period_of(@whole_lead) catch reason {
    @refusal = reason
    return
  }
}

pub fn set_tolerance(percent: Int) { @tolerance_percent = percent }

pub fn set_averaged_rows(rows: Rows) { @averaged_rows = rows }

pub fn set_factor(text: Str) { @factor_text = text }

pub fn toggle_mute(voice: Int) { @is_muted[voice] = not @is_muted[voice] }

pub fn cues(from: F64, to: F64) -> List<Cue> { voices.cues_of(@tracks, @is_muted, from, to) }
