// Tables with ditto marks or footnotes in them.
import test_tabs { css, open_tab }
import ./helpers { open_dialog, save_sound, track_of, values_shown }

test "ditto marks under a quoted cell lose no row" with test_tabs {
  text = each(
    "Year\tPeople\tSource\n1800\t100\t\"Census\"\n1850\t200\t\"\n1900\t0\t\"\n1950\t400\t\"\n2000\t800\t\"",
    "Year, People, Source\n1800, 100, \"Census, 1801\"\n1850, 200, \"\n1900, 0, \"\n1950, 400, \"\n2000, 800, \"",
  )
  tab = open_dialog(text)
  expect tab.texts(css(".preview p"))
    == ["5 rows, from 100 (year 1800) to 800 (year 2000). 1 of them will be silent."]
  tab.click("Use this series")
  expect tab.is_visible("0 of 3 bells")
  expect tab.texts(css(".hear")) == ["1800 to 1850", "1950 to 2000"]
}

test "a quoted cell may run over several lines" {
  text = "Year,People,Note\n1800,100,\"first\ncount\"\n1850,200,x\n1900,400,y"
  expect track_of(text).series.labels == ["1800", "1850", "1900"]
}

fn values_of(text: Str) -> Text {
  values_shown(track_of(text.replace(" / ", "\n")).series).join(" ")
}

test values_of {
  "1,200 / 2,400 / 4,800 / 9,600[1] / 19,200" => "1,200 2,400 4,800 ? 19,200"
  "$1,200 / $2,400 / ($3,100) / $4,800"       => "1,200 2,400 ? 4,800"
  "1,200 / 2,400* / 4,800"                    => "1,200 ? 4,800"
  "1,100 / 2,200 / 3,400 / 4,1600"            => "100 200 400 1,600"
}

test "a column with a footnote sounds the same with its commas as without" with test_tabs {
  set_time_limit(120s)
  tab = open_tab("/")
  tab.type("Length", "10 s")
  column = "1,200\n2,400\n4,800\n9,600[1]\n19,200"
  for text in [Text(column), column.replace(",", "")] {
    tab.click("Paste a series")
    tab.type("Values", text)
    expect tab.has_text(css(".preview"), "1 value couldn’t be read, such as “{text.lines()[3]}”")
    tab.click("Use this series")
    expect tab.is_visible("0 of 4 bells")
    save_sound(tab)
  }

  [with_commas, plain] = tab.downloads() else panic("two were saved")
  expect with_commas.body == plain.body
}

// In each, # stands for the number.
const marked_forms: List<Text> = [
  "#[1]", "#*", "#†", "(#)", "($#)", "~#", "≈#", ">#", "#+", "#?", "#¹", "#a", "#...", "#(est.)",
  "#[1][2]", "#[1,2]", "#[note 1, p. 2]", "#[citation needed]", "[1]#", "*#", "c.#", "US$#", "# *",
  "# [1,2]", `# "est."`, `"#"`, `"#"[1]`, `#"`, `"`, "#(1,2)", "#¹,²", "#*,†",
]

// In each, @ stands for the row's number, and # for its value.
const layouts: List<Text> = [
  "#", "$#", `"#"`, "18@ #", "Day @ #", "Peru #", "18@\t#", "18@;#", "18@, #", "Day @, #",
  `18@,"#"`, "2020-01-@ # 5",
]

type Sizes = List<u32> where 4 <= it.size <= 8

fn column_in(layout: Str, values: [Text], marked: Int, form: Str) -> List<Text> {
  var lines: List<Text> = if layout.starts_with("2020") { ["Date Cases Deaths"] } else { [] }
  for row, value in values {
    // A form that has quotes of its own takes the place of the cell's.
    cell = if layout.has('"') and form.has('"') { `"#"` } else { "#" }
    line = if row == marked { layout.replace(cell, form) } else { Text(layout) }
    lines.push(line.replace("@", "{row + 10}").replace("#", value))
  }

  values_of(lines.join("\n")).split(' ').list().map(it => Text(it))
}

test "marks on one row's number lose no other row, and change no other value" (
  sizes: Sizes,
  place: u8,
  pick: u8,
) {
  values = sizes.map(size => ((Int(size) % 900 + 1) * 1000.pow(size % 3)).with_commas())
  marked = place % (values.size - 1) + 1
  for form in marked_forms {
    var played = column_in(layouts[pick % layouts.size], values, marked, form)
    expect played.size == values.size
    played[marked] = values[marked]
    expect played == values
  }
}

test "labels that end in a figure are still cut from their values" {
  label = each(
    "Q@",
    "#@",
    "No.@",
    "Day-@",
    "2020-03-1@",
    "0.@",
    ".@",
    "@b",
    "(@)",
    "@*",
    "@(a)",
    "[@]",
    "@-9",
  )
  top = each("", "Sales 2020\n")
  lines = List.filled_by(3, row => "{label.replace("@", "{row + 1}")},{row + 1}00")
  expect values_of(top + lines.join("\n")).ends_with("100 200 300")
}

test "a column is still one if most of its numbers are marked" {
  expect values_of("$1,200 / ($2,400) / ($3,100) / 4,800*") == "1,200 ? ? ?"
}

expect values_of("Jan 1000 / Feb 1000 * / Mar 2000") == "1,000 ? 2,000"
