// Lists every row that was read, in the order that it'll be played.
import fields
import extra/data_table
import ./height { is_positive }
import ./source { Reading }

// A line is only put into words when it's scrolled into view.
data Line { row: Int }

Line is fields.Fields

const columns = [
  data_table.column("when", "When", cell_class: "wrap", has_data: false),
  data_table.column("value", "Value", cell_class: "wrap", has_data: false),
]

pub view RowList(reading: Reading) {
  live lines = List.filled_by(reading.series.values.size, row => Line { row })
  live table = data_table.table(@lines, line => "{line.row}", columns, is_paged: false)

  <data_table.Table table={@table} class="rows" label="The rows that will be played" cards={false}>
    view cell(line, field) {
      if field == "when" {
        {reading.series.when(line.row)}
      } else {
        <span class.warning={not is_positive(reading.series.values[line.row])}>
          {value_text(reading, line.row)}
        </span>
      }
    }
  </data_table.Table>
}

fn value_text(reading: Reading, row: Size) -> Text {
  if reading.unreadable[row] is some(typed) { return "Silent: “{typed}” couldn’t be read" }
  value = reading.series.value_at(row)?.shown() else "missing"
  if is_positive(reading.series.values[row]) { value } else { "Silent: {value}" }
}
