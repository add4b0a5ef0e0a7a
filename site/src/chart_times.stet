// The times that the chart shows. They're the first series', which are also a shared clock's.
import ./melody { ticks_per_row }
import ./track { Track }

pub fn playhead_time(tracks: [Track], progress: F64) -> Text {
  lead = tracks[0]

  // The second is only asked where the first has no rows, which takes a shared clock.
  for track in tracks {
    row = track.row_at(progress) else continue
    if track.progress_of(row) == progress { return track.series.when(row) }
    if [lead, track].all(it => it.series.timeline.labeling == :names) {
      return between_names(track, progress)
    }

    break
  }

  lead.series.timeline.time_at(progress, lead.span)
}

// As for steady addition's bells, this is a part of the step from the row before.
fn between_names(track: Track, progress: F64) -> Text {
  hundredths = (track.position_at(progress) * 100 + ticks_per_row / 2) / ticks_per_row
  (name, part) = (track.series.when(hundredths / 100), hundredths % 100)
  if part == 0 { name } else { "{name} +0.{part.zero_pad(2)}" }
}
