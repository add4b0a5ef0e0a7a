// Says how pasted text was understood, before anyone relies on it.
import ./height { is_positive }
import ./series { Series }
import ./source { Reading, Refused, Source }

pub type Outcome = read(Reading) | refused(Refused)

pub fn try_reading(source: Source) -> Outcome {
  reading = source.read() catch refused { return :refused(refused) }
  :read(reading)
}

fn Outcome.notes(self) -> List<Text> {
  match self {
    :read(reading) => reading.notes
    :refused(refused) => refused.notes
  }
}

pub view Preview(outcome: Outcome) {
  match outcome {
    :read(reading) => <p class="success">{summary(reading.series)}</p>
    :refused(refused) => <p class="danger">{refused.reason.message}</p>
  }
  for note in outcome.notes() { <p class="warning">{note}</p> }
}

fn summary(series: Series) -> Text {
  rows = series.values.size
  extent = "{rows.with_commas()} rows, from {row_text(series, 0)} to {row_text(series, rows - 1)}."
  silent = series.values.count(value => not is_positive(value))
  if silent == 0 { extent } else { "{extent} {silent.with_commas()} of them will be silent." }
}

fn row_text(series: Series, row: Size) -> Text {
  "{series.value_at(row)?.shown() else "a missing value"} ({series.when(row)})"
}
