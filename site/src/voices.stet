// Turns the series that have been chosen into the cues that the page plays.
import ./height { Fraction }
import ./number { Number }
import ./score { Cue }
import ./series { Series, Shortfall }
import ./timeline { Period, Span }
import ./track { Track }

pub fn shared_span(lead: Series, second: Series?) -> Span? {
  lead.timeline.span_with((try second).timeline)
}

// What a period does to a second series.
pub type Partner = cut(Series) | whole(Series) | left_out(name: Text, shortfall: Shortfall)

// A period's stamps only mean something on the first series' clock.
pub fn partner_during(lead: Series, second: Series, period: Period) -> Partner {
  claim (result is :whole(_)) == (lead.timeline.span_with(second.timeline) is none)
  claim if result is :whole(series) { series == second }
  claim if result is :cut(series) { second.during(period) returns kept and kept == series }

  if lead.timeline.span_with(second.timeline) is none { return :whole(second) }
  :cut(second.during(period) catch shortfall { return :left_out(second.name, shortfall) })
}

pub fn Partner.played(self) -> Series? {
  match self {
    :cut(series) | :whole(series) => series
    :left_out(_, _) => none
  }
}

pub fn tracks_of(
  lead: Series,
  second: Series?,
  factor: Number,
  tolerance_percent: Int,
) -> List<Track> {
  claim result.size == if second is none { 1 } else { 2 }
  claim result[0].series == lead.times(factor)
  claim if second is some(series) { result[1].series == series.times(factor) }

  shared = shared_span(lead, second)
  var tracks: List<Track> = [track_of(lead, shared, factor, tolerance_percent)]
  if second is some(series) {
    tracks.push(track_of(series, shared, factor, tolerance_percent))
  }

  tracks
}

fn track_of(series: Series, shared: Span?, factor: Number, tolerance_percent: Int) -> Track {
  proved require if shared is some(span) { series.timeline.is_within(span) }

  Track(series.times(factor), shared else series.timeline.span(), tolerance_percent)
}

// What each voice does between two moments of a listen.
pub fn cues_of(tracks: [Track], is_muted: [Bool], from: F64, to: F64) -> List<Cue> {
  require tracks.size <= is_muted.size

  claim result.size == tracks.size
  claim every voice, track in tracks {
    result[voice] == if is_muted[voice] and tracks.size > 1 { Cue {} } else { track.cue(from, to) }
  }

  List.filled_by(tracks.size, voice => {
    // A voice that's left alone has no button to bring it back.
    if is_muted[voice] and tracks.size > 1 { Cue {} } else { tracks[voice].cue(from, to) }
  })
}

// Each voice has the same cue in each frame, whatever its series has been multiplied by, and
// whichever positive number is typed into "Multiply by". `leads`, `seconds` and `typed` each have
// one listen's choice and then the other's, and `factors` has the two voices' factors.
pub proof fn scaling_keeps_the_cues(
  leads: (Series, Series),
  seconds: (Series?, Series?),
  typed: (Number, Number),
  factors: (Fraction, Fraction),
  percent: Size,
  is_muted: [Bool],
  from: F64,
  to: F64,
) {
  require typed.0.is_positive(), typed.1.is_positive(), is_muted.size == 2
  require series.is_scaled(leads.0, leads.1, factors.0)
  require (seconds.0 is none) == (seconds.1 is none)
  require if seconds is (some(plain), some(scaled)) { series.is_scaled(plain, scaled, factors.1) }

  claim if tracks_of(leads.0, seconds.0, typed.0, percent) returns tracks
      and tracks_of(leads.1, seconds.1, typed.1, percent) returns others
      and cues_of(tracks, is_muted, from, to) returns cues
      and cues_of(others, is_muted, from, to) returns same {
    same == cues
  }

  shared = shared_span(leads.0, seconds.0)
  scaling_keeps_a_cue(leads, typed, factors.0, shared, percent, from, to)
  if seconds is (some(plain), some(scaled)) {
    scaling_keeps_a_cue((plain, scaled), typed, factors.1, shared, percent, from, to)
  }
}

proof fn scaling_keeps_a_cue(
  pair: (Series, Series),
  typed: (Number, Number),
  factor: Fraction,
  shared: Span?,
  percent: Size,
  from: F64,
  to: F64,
) {
  require typed.0.is_positive(), typed.1.is_positive(), series.is_scaled(pair.0, pair.1, factor)
  require if shared is some(span) { pair.0.timeline.is_within(span) }

  claim if track_of(pair.0, shared, typed.0, percent) returns one
      and track_of(pair.1, shared, typed.1, percent) returns other
      and one.cue(from, to) returns cue
      and other.cue(from, to) returns same {
    same == cue
  }

  if pair.0.times(typed.0) returns plain and pair.1.times(typed.1) returns scaled {
    whole = Fraction {
      times: factor.times * typed.1.digits.value(),
      over: factor.over * typed.0.digits.value(),
    }

    span = shared else plain.timeline.span()
    track.scaling_keeps_the_cues(plain, scaled, whole, span, percent, from, to)
  }
}

// A period never changes whether two series share a clock, even if their kept rows don't overlap.
pub proof fn a_period_keeps_the_clock(lead: Series, second: Series, period: Period) {
  claim if lead.during(period) returns kept
      and partner_during(lead, second, period) returns partner
      and partner.played() is some(other) {
    (shared_span(kept, other) is none) == (shared_span(lead, second) is none)
  }
}
