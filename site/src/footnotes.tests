// Tables whose numbers have footnotes or the like, which make them unreadable.
import test_tabs { css, open_tab }
import ./helpers { save_sound, track_of, values_shown }

fn values_of(text: Str) -> Text {
  values_shown(track_of(text.replace(" / ", "\n")).series).join(" ")
}

test values_of {
  "1,200 / 2,400 / 4,800 / 9,600[1] / 19,200" => "1,200 2,400 4,800 ? 19,200"
  "$1,200 / $2,400 / ($3,100) / $4,800"       => "1,200 2,400 ? 4,800"
  "1,200 / 2,400* / 4,800"                    => "1,200 ? 4,800"
  "1,100 / 2,200 / 3,400 / 4,1600"            => "100 200 400 1,600"
}

test "a column with a footnote sounds the same with its commas as without" with test_tabs {
  set_time_limit(120s)
  tab = open_tab("/")
  tab.type("Length", "10 s")
  column = "1,200\n2,400\n4,800\n9,600[1]\n19,200"
  for text in [Text(column), column.replace(",", "")] {
    tab.click("Paste a series")
    tab.type("Values", text)
    expect tab.has_text(css(".preview"), "1 value couldn’t be read, such as “{text.lines()[3]}”")
    tab.click("Use this series")
    expect tab.is_visible("0 of 4 bells")
    save_sound(tab)
  }

  [with_commas, plain] = tab.downloads() else panic("two were saved")
  expect with_commas.body == plain.body
}

// In each, # stands for the number.
const noted_forms: List<Text> = [
  "#[1]", "#*", "#†", "(#)", "($#)", "~#", "≈#", ">#", "#+", "#?", "#¹", "#a", "#...", "#(est.)",
  "#[1][2]", "#[1,2]", "#[note 1, p. 2]", "#[citation needed]", "[1]#", "*#", "c.#", "US$#", "# *",
  "# [1,2]", `# "est."`, `"#"`, `"#"[1]`, `#"`, `"`, "#(1,2)", "#¹,²", "#*,†",
]

// In each, @ stands for the row's number, and # for its value.
const layouts: List<Text> = [
  "#", "$#", `"#"`, "18@ #", "Day @ #", "Peru #", "18@\t#", "18@;#", "18@, #", "Day @, #",
  `18@,"#"`, "2020-01-@ # 5",
]

type Sizes = List<u32> where 4 <= it.size <= 8

fn column_in(layout: Str, values: [Text], noted: Int, form: Str) -> List<Text> {
  var lines: List<Text> = if layout.starts_with("2020") { ["Date Cases Deaths"] } else { [] }
  for row, value in values {
    // A form that has quotes of its own takes the place of the cell's.
    cell = if layout.has('"') and form.has('"') { `"#"` } else { "#" }
    line = if row == noted { layout.replace(cell, form) } else { Text(layout) }
    lines.push(line.replace("@", "{row + 10}").replace("#", value))
  }

  values_of(lines.join("\n")).split(' ').list().map(it => Text(it))
}

test "marks on one row's number lose no other row, and change no other value" (
  sizes: Sizes,
  place: u8,
  pick: u8,
) {
  values = sizes.map(size => ((Int(size) % 900 + 1) * 1000.pow(size % 3)).with_commas())
  noted = place % (values.size - 1) + 1
  for form in noted_forms {
    var played = column_in(layouts[pick % layouts.size], values, noted, form)
    expect played.size == values.size
    played[noted] = values[noted]
    expect played == values
  }
}

test "labels that end in a figure are still cut from their values" {
  label = each(
    "Q@",
    "#@",
    "No.@",
    "Day-@",
    "2020-03-1@",
    "0.@",
    ".@",
    "@b",
    "(@)",
    "@*",
    "@(a)",
    "[@]",
    "@-9",
  )
  top = each("", "Sales 2020\n")
  lines = List.filled_by(3, row => "{label.replace("@", "{row + 1}")},{row + 1}00")
  expect values_of(top + lines.join("\n")).ends_with("100 200 300")
}

test "a column is still one if most of its numbers are marked" {
  expect values_of("$1,200 / ($2,400) / ($3,100) / 4,800*") == "1,200 ? ? ?"
}

expect values_of("Jan 1000 / Feb 1000 * / Mar 2000") == "1,000 ? 2,000"
