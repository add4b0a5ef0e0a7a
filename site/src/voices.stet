// Turns the series that have been chosen into the cues that the page plays.
import ./number { Number }
import ./score { Cue }
import ./series { Series }
import ./timeline { Span }
import ./track { Track }

pub fn shared_span(lead: Series, second: Series?) -> Span? {
  lead.timeline.span_with((try second).timeline)
}

pub fn tracks_of(
  lead: Series,
  second: Series?,
  factor: Number,
  tolerance_percent: Int,
) -> List<Track> {
  shared = shared_span(lead, second)
  var tracks: List<Track> = [track_of(lead, shared, factor, tolerance_percent)]
  if second is some(series) {
    tracks.push(track_of(series, shared, factor, tolerance_percent))
  }

  tracks
}

fn track_of(series: Series, shared: Span?, factor: Number, tolerance_percent: Int) -> Track {
  proved require if shared is some(span) { series.timeline.is_within(span) }

  Track(series.times(factor), shared else series.timeline.span(), tolerance_percent)
}

// What each voice does between two moments of a listen.
pub fn cues_of(tracks: [Track], is_muted: [Bool], from: F64, to: F64) -> List<Cue> {
  require tracks.size <= is_muted.size

  claim result.size == tracks.size
  claim every voice, track in tracks {
    result[voice] == if is_muted[voice] and tracks.size > 1 { Cue {} } else { track.cue(from, to) }
  }

  List.filled_by(tracks.size, voice => {
    // A voice that's left alone has no button to bring it back.
    if is_muted[voice] and tracks.size > 1 { Cue {} } else { tracks[voice].cue(from, to) }
  })
}
