// Says how pasted text was understood, before anyone relies on it.
import ./height { is_positive }
import ./series { Series }
import ./source { Reading, Refusal, Source }

pub type Outcome = read(Reading) | refused(Refusal)

pub fn try_reading(source: Source) -> Outcome {
  reading = source.read() catch refusal { return :refused(refusal) }
  :read(reading)
}

pub view Preview(outcome: Outcome) {
  match outcome {
    :refused(refusal) => <p class="danger">{refusal.message}</p>
    :read(reading) => {
      <p class="success">{summary(reading.series)}</p>
      for note in reading.notes { <p class="warning">{note}</p> }
    }
  }
}

fn summary(series: Series) -> Text {
  rows = series.values.size
  extent = "{rows.with_commas()} rows, from {row_text(series, 0)} to {row_text(series, rows - 1)}."
  silent = series.values.count(value => not is_positive(value))
  if silent == 0 { extent } else { "{extent} {silent.with_commas()} of them will be silent." }
}

fn row_text(series: Series, row: Size) -> Text {
  "{series.value_at(row)?.shown() else "a missing value"} ({series.when(row)})"
}
