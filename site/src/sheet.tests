fn cut(text: Str, mark: DecimalMark = :point) -> List<Text> {
  rows_of(text, mark).map(row => row.join("|"))
}

fn layout(text: Str, mark: DecimalMark) -> Layout { layout_of(filled_lines(text), mark) }

test layout {
  "a;b, 1\t2\nc;d, 3", :point      => :tabs
  "a;b, 1\nc;d, 3", :point         => :semicolons
  "a, \"b;c\"\nd, \"e;f\"", :point => :semicolons
  "a, \"1\"\nb, \"2\"", :point     => :typed
  "a,1\nb,2", :point               => :csv
  "a,\"1,5\"\nb,2", :comma         => :csv
  "\"1,200\"\n\"2,400\"", :point   => :quoted_column
  "a 1,200\nb 2,400", :point       => :spaces
  "1,5\n2,5", :comma               => :spaces
}

test "a table is read however its columns are separated" {
  text = each(
    "Year\tTown size\r\n1800\t1,200\r\n\r\n1810\t2,400\r\n",
    "\u{feff}Year;Town size\r1800;1,200\r1810;2,400",
    "Year,Town size\n1800,\"1,200\"\n1810,\"2,400\"",
    "Year, Town size\n1800, 1,200\n1810, 2,400",
    "\nYear Town size\n1800   1,200\n1810 2,400\n\n",
  )
  expect cut(text) == ["Year|Town size", "1800|1,200", "1810|2,400"]
}

expect cut("Town size\n900\n\n1,200\nno data") == ["Town size", "900", "", "1,200", "no data"]
expect cut("\"900\"\n\n\"1,200\"") == ["900", "", "1,200"]
expect cut("Day,Count\n1,100\n2,200") == ["Day|Count", "1|100", "2|200"]
expect cut("1800,120\n1810,") == ["1800|120", "1810|"]
expect cut("Day 1 5\nDay 2 10") == ["Day 1|5", "Day 2|10"]
expect cut("Start 1\nDay 1 10\nDay 2 20") == ["Start|1", "Day 1|10", "Day 2|20"]
expect cut("1, 2, 4") == ["1", "2", "4"]
expect cut("1,2,,4") == ["1", "2", "", "4"]
expect cut("1,5\n2,25", mark: :comma) == ["1,5", "2,25"]
expect cut("1,\"5\n2,6\n3,7").size == 3
expect cut(" \n") == []

test "any text can be cut" (text: Text, mark: DecimalMark) {
  expect rows_of(text, mark).all(row => row.size > 0)
}

const sample_labels: List<Text> = [
  "1800", "Day 3", "Mar 2020", "2020-03-01", "1,000", "Time (hours)", "", "\"May 1, 2020\"",
]

const sample_values: List<Text> = [
  "10", "", "12,500", "1 700", "1.2 million", "1,5", "~12,500", "$2,400,000.50", "-3", "no data",
  "Town population", "\"1,200\"",
]

// Each cell is a pick from the samples.
data Picks { label: u8, value: u8, others: List<u8> }

test "a table with a comma and a space has just the cells that were typed, as with tabs" (
  first: Picks,
  rest: List<Picks>,
  place: u8,
  ends_in_space: Bool,
  mark: DecimalMark,
) {
  var table = ([first] + rest).map(picks => {
    values = ([picks.value] + picks.others).map(pick => sample_values[pick % sample_values.size])
    [sample_labels[picks.label % sample_labels.size]] + values
  })

  // Without a filled row, it might be a single column.
  table.insert(place % table.size, ["Day 9", "1 000"])
  table.retain(row => row.any(cell => cell != ""))
  if table.size < 2 { return }

  lines = table.map(row => row.join(", "))
  typed = lines.map(line => if ends_in_space { line } else { Text(line.trim()) }).join("\n")
  expect rows_of(typed, mark) == table.map(row => row.map(cell => cell.replace("\"", "")))
  expect rows_of(typed, mark) == rows_of(table.map(row => row.join("\t")).join("\n"), mark)
}

test "a comma here and there doesn't turn other text into a typed table" {
  expect cut("Size, total\n900\n\n1,200\nlost, sorry\n5")
    == ["Size total", "900", "", "1,200", "lost sorry", "5"]
  expect cut("900,\n\n1,200,\n5") == ["900", "", "1,200", "5"]
  expect cut("1, 2 4,") == ["1", "2", "4"]
  expect cut("1800 5,\n1810 6,\n1820 7") == ["1800|5", "1810|6", "1820|7"]
  expect cut("Year Size, total\n1800 5\n1810 6") == ["Year|Size total", "1800|5", "1810|6"]
  expect cut("\"May 1, 2020\",5\n\"May 2, 2020\",") == ["May 1, 2020|5", "May 2, 2020|"]
  expect cut("1800,100,wet, cold\n1810,200,dry, hot") == ["1800|100|wet|cold", "1810|200|dry|hot"]
  expect cut("May 1, 2020;5\nMay 2, 2020;6") == ["May 1, 2020|5", "May 2, 2020|6"]
}

test "a table is still read if some of its commas have no space" {
  expect cut("Year, Size\n1800, 5\n1810,600\n1820, 7")
    == ["Year|Size", "1800|5", "1810|600", "1820|7"]
  expect cut("Day,Size\n1, 25\n2, 50\n3, 75\n4,100")
    == ["Day|Size", "1|25", "2|50", "3|75", "4|100"]
  expect cut("1800, 5, 1\n1810,, 2\n1820, 7, 3") == ["1800|5|1", "1810||2", "1820|7|3"]
}

expect cut("Day, Size\nDay 1, 5\nDay 2\nDay 3") == ["Day|Size", "Day 1|5", "Day 2", "Day 3"]
expect cut("1,000, 5\n2,000\n3,000, 7") == ["1,000|5", "2,000", "3,000|7"]
expect cut("Year,Size\n1800, 1,200\n1810, 2,400") == ["Year|Size", "1800|1,200", "1810|2,400"]
expect cut("0,5, 1,5\n1,5,", mark: :comma) == ["0,5|1,5", "1,5|"]

fn numbered_label(style: u8, row: Int) -> Text {
  match style % 5 {
    0 => "Day {row + 1}"
    1 => "{["Jan", "Feb", "Mar", "Apr"][row % 4]} {2020 + row / 4}"
    2 => "March {row + 1} 2020"
    3 => "End of week {row}"
    else => "Q{row % 4 + 1}"
  }
}

test "a table with only spaces has the cells that were typed, whichever values are left out" (
  style: u8,
  values: List<i16?>,
  has_headings: Bool,
) {
  // A label with no value can only be told by its likeness to one that has a value.
  var table: List<List<Text>> = if has_headings { [["Day", "Cells"]] } else { [] }
  for row, value in values + [1, 2, 3, 4] {
    label = numbered_label(style, row)
    table.push(if value is some(number) { [label, "{number}"] } else { [label] })
  }

  // Otherwise it's mostly single words, and so a single column.
  if table.count(row => row.join(" ").has(' ')) * 2 <= table.size { return }
  expect rows_of(table.map(row => row.join(" ")).join("\n"), :point) == table
}

// Each is a cell as it's typed, and then as it's meant. A | stands for the table's separator.
const quoted_samples: List<(Text, Text)> = [
  (`"`, `"`), (`"`, `"`), ("200", "200"), ("", ""), (`"Census"`, "Census"), (`"1,200"`, "1,200"),
  (`"a ""b"""`, `a "b"`), (`"wet|dry"`, "wet|dry"), ("\"first\ncount\"", "first\ncount"),
  ("\"first\n\"", "first"),
]

type RowPicks = List<u8> where 1 <= it.size <= 4

test "a table has just the cells that were typed, wherever its ditto marks and quotes are" (
  picks: List<RowPicks>,
  separator_pick: u8,
) {
  separator = ["\t", ";", ",", ", "][separator_pick % 4]
  var table = picks.map(line => line.map(pick => quoted_samples[pick % quoted_samples.size]))
  table += [[("7", "7")], [("8", "8")]]
  for row, edit cells in table { cells.insert(0, ("{1800 + row}", "{1800 + row}")) }

  // Most lines need their separator, or this might be a single column.
  text = table.map(row => row.map(cell => cell.0).join("|")).join("\n")
  if text.lines().count(line => line.has('|')) * 2 <= text.lines().size { return }
  expect rows_of(text.replace("|", separator), :point)
      .map(row => row.map(it => it.replace("\t", ", ")))
    == table.map(row => row.map(cell => cell.1.replace("|", separator).replace("\t", ", ")))
}

test "a quote that's out of place changes no other row" {
  (separator, odd) = (each("\t", ";", ",", ", "), each(`"Census`, `5" of rain`, `"9"[1]`, `"*`))
  text = "1800|\"1,200\"|x\n1850|5|{odd}\n1900|0|\"\n1950|\"4,800\"|\"\n2000|7|\""
  expect cut(text.replace("|", separator))
    == ["1800|1,200|x", "1850|5|{odd}", "1900|0|\"", "1950|4,800|\"", "2000|7|\""]
}

test "a ditto mark doesn't make other text into CSV" {
  expect cut("1,200\n\"\n4,800") == ["1,200", "\"", "4,800"]
  expect cut("1,5\n\"\n2,5", mark: :comma) == ["1,5", "\"", "2,5"]
  expect cut("1800 5 census\n1850 6 \"") == ["1800|5|census", "1850|6|\""]
}

expect cut("1800,\", or so\",5\n1850,\"x\",6") == ["1800|, or so|5", "1850|x|6"]
expect cut("1800,5,\"wet\ncold,\"\n1850,6,x") == ["1800|5|wet\ncold,", "1850|6|x"]
expect cut("1800, \"wet, cold\nwindy\"\n1850, x") == ["1800|wet\tcold\nwindy", "1850|x"]
