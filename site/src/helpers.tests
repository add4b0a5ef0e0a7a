import ./source { Source }
import ./track { Track }

pub fn track_of(text: Str) -> Track {
  series = Source { text }.read().series
  Track(series, series.timeline.span(), 10)
}
