// Lists each track's stretches, and lets someone hear one by itself or make it the period.
import fields
import icons { Icon }
import extra/data_table
import ./period_fields
import ./player
import ./program
import ./track { Pace, Track }
import ./wording

const tolerances_in_percent = [2, 5, 10, 25, 50]

pub view Stretches() {
  <section class="stack">
    <header>
      <h2>"Stretches of steady growth"</h2>
      <select
        aria-label="How steady"
        value={program.tolerance_percent}
        on.change={program.set_tolerance(value)}
      >
        for percent in tolerances_in_percent {
          <option value="{percent}">"Values within {percent}% of steady"</option>
        }
      </select>
    </header>
    for voice, track in program.tracks key voice {
      if program.tracks.size > 1 { <h3 class="voice-{voice}">{track.series.name}</h3> }
      if track.course is :line(_) {
        <p class="muted">
          "It {wording.gain(track)}. That’s a steady amount and not a percentage, so it has no stretches."
        </p>
      } else {
        <StretchTable key={track.series.name} track={track} is_lead={voice == 0}/>
      }
    }
  </section>
}

data StretchRow {
  first: Int,
  last: Int,
  times: Text,
  pace: Pace,
  growth: Text,
  doubling: Text,
  values: Text,
}

StretchRow is fields.Fields

const columns: List<data_table.Column> = [
  data_table.column("times", "Stretch", sortable: false),
  data_table.column("pace", "What happens", sortable: false),
  data_table.column("growth", "Rate", sortable: false),
  data_table.column("doubling", "At that rate", sortable: false),
  data_table.column("values", "Values", sortable: false),
]

const lead_columns = columns + [data_table.column("choose", "Period", has_data: false)]

fn rows_of(track: Track) -> List<StretchRow> {
  (series, unit) = (track.series, track.series.timeline.unit())
  track.phases.map(phase => StretchRow {
    first: phase.first,
    last: phase.last,
    times: series.range_text(phase.first, phase.last),
    pace: phase.pace,
    growth: wording.growth(phase.rate, unit),
    doubling: wording.doubling_time(phase, unit) else "hardly changes",
    values: [phase.first, phase.last].filter_map(end => series.value_at(end)?.shown()).join(" → "),
  })
}

view StretchTable(track: Track, is_lead: Bool) {
  live rows = rows_of(track)
  live table =
    data_table.table(@rows, row => "{row.first}", if is_lead { lead_columns } else { columns })
  live current = track.phase_at(player.progress).map(phase => Int(phase.first))

  <data_table.Table
    table={@table}
    class="stretches"
    label="The stretches of {track.series.name}"
    empty="A stretch needs two values in a row that are above zero."
  >
    view cell(row, field) {
      match field {
        "times" => <button
          class="ghost small hear"
          aria-label="Hear {row.times}"
          aria-current={@current == row.first}
          on.click={player.play(track.progress_of(row.first), track.progress_of(row.last))}
        >
          <Icon name={icons.play}/>
          {row.times}
        </button>
        "pace" => <strong class="pace-{row.pace.name}">{row.pace.title}</strong>
        "choose" => <button
          class="small choose"
          aria-label="Use as the period: {row.times}"
          on.click={period_fields.choose_rows(row.first, row.last)}
        >
          "Use as the period"
        </button>
        else => "{@table.cell_text(row, field)}"
      }
    }
  </data_table.Table>
  if @table.page_count > 1 { <data_table.Footer table={@table}/> }
}
