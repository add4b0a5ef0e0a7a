import test_tabs { css, open_tab, wait }
import ./ear { Ear }
import ./helpers { paste }

with test_tabs, Speaker = Ear {}

test "playing climbs the spiral, pausing holds it, and the end offers another listen" {
  tab = open_tab("/")
  tab.set_frame_rate(10)
  tab.type("Listen to", "Savings at 5% a year")
  tab.type("Length", "10 s")
  tab.click("Play")
  wait(1.7s)
  tab.click("Pause")
  wait(5s)

  // At 5%, doubling takes 14.2 years, and the rows are two years apart.
  expect tab.texts(css(".reached text")) == ["×1 year 1800", "×2 year 1816", "×4 year 1830"]
  tab.click("Play")
  wait(9s)
  expect tab.count(css(".reached")) == 16
  tab.click("Play again")
  expect tab.count(css(".reached")) == 1 and tab.is_visible("Pause")
}

test "choosing another series stops, and goes back to the start" {
  tab = open_tab("/")
  tab.set_frame_rate(10)
  tab.click("Play")
  wait(5s)
  tab.type("Listen to", "Rice on a chessboard")
  wait(2s)
  expect tab.texts(css(".reached text")) == ["×1 square 1"] and tab.is_visible("Play")
}

test "a comparison fits a phone, with Play on the first screen" {
  tab = open_tab("/")
  tab.resize(360, 640)
  tab.type("Compare with", "Steady addition, at the first step’s pace")
  tab.type("Moment", "1000")
  expect not tab.overflows_horizontally(css("html")) and tab.bounding_box("Play again").y < 500.0
}

test "Play, the chart, From and To are on the first screen at 1,280 by 800" {
  set_time_limit(120s)
  tab = open_tab("/")

  // A scroll bar may take 15 pixels.
  tab.resize(each(1280, 1265), 800)
  for (lead, second) in [
    ("The town of Bellwether", "Nothing"),
    ("Rice on a chessboard", "Nothing"),
    ("An outbreak in two waves", "Nothing"),
    ("A start-up’s profits", "Steady addition, at the first step’s pace"),
    ("Savings at 5% a year", "Rice on a chessboard"),
  ] {
    tab.type("Listen to", lead)
    tab.type("Compare with", second)
    tab.type("Average over", "12 rows")
    tab.type("Multiply by", "1000000")
    top = tab.bounding_box(css("html")).y
    boxes = tab.bounding_boxes(css(".play, .chart, .period input"))
    expect boxes.size == 4 and boxes.all(box => box.y + box.height - top <= 800.0)
  }
}

test "pressing on the chart goes to the moment under the pointer" {
  tab = open_tab("/")
  tab.resize(1300, 900)
  tab.point_at(css(".plot"), tab.bounding_box(css(".plot")).width * 0.1, 20.0)
  tab.pointer_down()
  tab.pointer_up()
  expect tab.texts(css(".readout .when")) == ["year 1822"]
}

test "the figures, the chart and the spiral agree in the middle of a decline" {
  tab = open_tab("/")
  paste(tab, "Day,Moths\n0,0\n1,3\n2,24\n3,6\n4,6")

  // Halfway from day 2 to day 3, the tone is two of the spiral's three turns up.
  tab.type("Moment", "625")
  expect tab.texts(css(".readout :is(.when, .value, .bells, .ratio, .trend)")) == [
    "day 3",
    "6",
    "3 of 3 bells",
    "2 × the start",
    "Shrinks −75.0% per day, so it halves every 0.50 days",
  ]
  expect tab.attribute(css(".playhead"), "style")?.contains("left: 62.5%") == true
  expect tab.attribute(css(".marker"), "style")?.contains("top: 33.3") == true
  expect tab.attribute(css(".head"), "transform") == "translate(402 241.3)"
  expect tab.attribute(css(".sharp .back .pace-grows"), "d")?.starts_with("M 402,636 ") == true
  expect tab.attribute(css(".sharp .back .pace-shrinks"), "d")?.starts_with("M 402,241.3 ") == true
}

// What's written beside the first two turns of the spiral, for a series that doubles once.
fn marks_beside_turns(heading: Str, first: Str, second: Str) -> List<Text> {
  tab = open_tab("/")
  paste(tab, "{heading}\tCells\n{first}\t1\n{second}\t2")
  tab.type("Moment", "1000")
  tab.texts(css(".reached .when"))
}

test "a bell's time keeps all of its digits" {
  expect marks_beside_turns("Generation", "1000", "50000")
    == ["generation 1000", "generation 50000"]
}

test "a bell's time is whole, or else shows where it was cut" {
  set_time_limit(120s)
  label = each("Jan", "21 November 2021", "Сентябрь 2021 года", "Wednesday 21 November 2021")
  marks = marks_beside_turns("When", label, label)
  expect marks.size == 2
  for mark in marks {
    expect if label.char_count() <= 20 {
      mark == label
    } else {
      mark.strip_suffix("…") is some(kept) and kept.size > 14 and label.starts_with(kept)
    }
  }
}
