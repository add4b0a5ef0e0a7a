// The figures for the moment that's being heard.
import icons { Icon }
import ./average { Rows }
import ./line { Line }
import ./series { Series }
import ./time_words { has_unit_last }
import ./tone { layer_count, layer_loudness, layer_place }
import ./track { Track, pace_along }
import ./wording

pub view Readout(track: Track, voice: Int, progress: F64, averaged_rows: Rows) {
  live row = track.row_at(progress)
  live figures = figures_at(track, @row)
  live unit = track.series.timeline.unit()

  <div class="readout voice-{voice}" role="group" aria-label={track.series.name}>
    if averaged_rows > 1 {
      <AveragesNote series={track.series} rows={averaged_rows}/>
    }
    <div class="moment">
      <div>
        <p class="when" class.long={has_unit_last(track.series.timeline)}>{@figures.when}</p>
        <p class="value">{@figures.value}</p>
      </div>
      <Layers octaves={track.octaves_at(progress)}/>
    </div>
    <p class="facts">
      <span class="bells">
        <Icon name={icons.bell}/>
        "{track.rung_by(progress)} of {track.bell_count().with_noun("bell", "bells")}"
      </span>
      <span class="ratio">{@figures.ratio}</span>
    </p>
    if track.course is :line(line) {
      <Gain track={track} line={line} progress={progress}/>
    } else if track.phase_at(progress) is some(phase) {
      <p class="trend pace-{phase.pace.name}">
        <strong>{phase.pace.title}</strong>
        " {wording.growth(phase.rate, @unit)}"
        if wording.doubling_time(phase, @unit) is some(time) { ", so it {time}" }
      </p>
    } else {
      <p class="trend">{why_no_trend(track, @row, progress)}</p>
    }
  </div>
}

view AveragesNote(series: Series, rows: Rows) {
  <p class="averages" class.warning={not series.is_averaged}>
    match (series.is_averaged, series.is_straight) {
      (true, false) => "Averages over {rows} rows"
      (true, true) => "Through the averages"
      (false, false) => "As typed: no average is above zero"
      (false, true) => "Through the values as typed"
    }
  </p>
}

view Gain(track: Track, line: Line, progress: F64) {
  live gain = wording.gain(track)
  live pace = pace_along(line)

  <p class="trend pace-{@pace.name}">
    if track.octaves_at(progress) is not none {
      <strong>{@pace.title}</strong>
      " as it {@gain}"
    } else if progress < track.progress_of(track.start) {
      "It hasn’t begun yet. Then it {@gain}."
    } else {
      when = track.series.when_after(track.start, line.last_heard() + 1)
      at = if track.series.timeline.kind.counts_back() { "" } else { "at " }
      "Silent: it {@gain}, and reached zero {at}{when}."
    }
  </p>
}

data Figures { when: Text = "", value: Text = "—", ratio: Text = "" }

fn figures_at(track: Track, nearest: Size?) -> Figures {
  row = nearest else return Figures {}
  Figures {
    when: track.series.when(row),
    value: track.series.value_at(row)?.shown() else "—",
    ratio: track.series.ratio(row, track.start).map(it => "{it.shown()} × the start") else "",
  }
}

fn why_no_trend(track: Track, nearest: Size?, progress: F64) -> Text {
  row = nearest
    else return if track.position_at(progress) < 0 {
      "It hasn’t begun yet."
    } else {
      "It has ended."
    }

  match track.series.values[row]?.sign() {
    none => "Silent: this value is missing."
    some(0) => "Silent: no amount of halving reaches zero."
    some(-1) => "Silent: this value is negative."
    else => "The tone holds its pitch beside a break."
  }
}

// Each bar is one layer of the tone, placed by its pitch and as tall as it's loud.
view Layers(octaves: F64?) {
  <svg class="layers" viewBox="0 0 148 62" role="img" aria-label="The layers of the tone">
    <path d="M4 46H144"/>
    if octaves is some(height) {
      for layer in 0..layer_count {
        place = layer_place(layer, height)
        loudness = layer_loudness(place)
        <rect
          x={1.0 + place * 20.0}
          y={44.0 - 42.0 * loudness}
          width="6"
          height={42.0 * loudness}
          rx="3"
          opacity={0.3 + 0.7 * loudness}
        />
      }
    }
    <text x="4" y="59">"low"</text>
    <text x="74" y="59" text-anchor="middle">"layers"</text>
    <text x="144" y="59" text-anchor="end">"high"</text>
  </svg>
}
