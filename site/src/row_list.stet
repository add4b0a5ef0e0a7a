// Lists every row that was read, in the order that it'll be played.
import fields
import extra/data_table
import ./height { is_positive }
import ./source { Reading }

// A row is only put into words when it's scrolled into view.
data ListedRow { index: Int }

ListedRow is fields.Fields

const columns = [
  data_table.column("when", "When", cell_class: "wrap", has_data: false),
  data_table.column("value", "Value", cell_class: "wrap", has_data: false),
]

pub view RowList(reading: Reading) {
  live rows = List.filled_by(reading.series.values.size, index => ListedRow { index })
  live table = data_table.table(@rows, row => "{row.index}", columns, is_paged: false)

  <data_table.Table table={@table} class="rows" label="The rows that will be played" cards={false}>
    view cell(row, field) {
      if field == "when" {
        {reading.series.when(row.index)}
      } else {
        <span class.warning={not is_positive(reading.series.values[row.index])}>
          {value_text(reading, row.index)}
        </span>
      }
    }
  </data_table.Table>
}

fn value_text(reading: Reading, row: Size) -> Text {
  if reading.unreadable[row] is some(typed) { return "Silent: “{typed}” couldn’t be read" }
  value = reading.series.value_at(row)?.shown() else "missing"
  if is_positive(reading.series.values[row]) { value } else { "Silent: {value}" }
}
