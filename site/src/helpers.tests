import ./series { Addition }
import ./source { Source }
import ./track { Track }

pub fn track_of(text: Str) -> Track {
  series = Source { text }.read().series
  Track(series, series.timeline.span(), 10)
}

pub fn addition_to(text: Str, kind: Addition) -> Track {
  series = Source { text }.read().series.by_addition(kind) else panic("two values are positive")
  Track(series, series.timeline.span(), 10)
}
