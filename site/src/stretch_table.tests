import test_tabs { css, open_tab, wait }
import ./ear { Ear, bells_heard, is_silent }
import ./helpers { paste, set_end, stretch_cells }
import ./speaker { Speaker }

with test_tabs, Speaker = Ear {}

test "each stretch has its period, pace, rate and values" {
  tab = open_tab("/")
  tab.type("Listen to", "Rice on a chessboard")
  tab.type("Compare with", "Savings at 5% a year")
  expect stretch_cells(tab) == [
    "1 to 64", "Grows", "+100% per square", "doubles every square", "1 → 9.223 × 10¹⁸",
    "1800 to 2020", "Grows", "+5.0% per year", "doubles every 14.2 years", "100 → 4,588,236",
  ]
}

test "no tolerance lets a stretch cross the town's missing years" {
  tab = open_tab("/")
  tab.type("How steady", "Values within {each(2, 50)}% of steady")
  periods = tab.texts(css(".hear")).join(", ")
  expect periods.contains("to 1914, 1924 to")
}

test "a looser tolerance gives fewer stretches" {
  tab = open_tab("/")
  tab.type("Listen to", "The price of bread")
  usual = tab.count(css(".hear"))
  tab.type("How steady", "Values within 50% of steady")
  expect 1 < tab.count(css(".hear")) < usual
}

test "each percentage on offer allows a value that's just within it, and no more" {
  percent = each(2, 5, 10, 25, 50)
  tab = open_tab("/")

  // Steady growth from 1,000 to 16,000 in four years is at 2,000 after one.
  var text = "Year\tSize"
  (inside, outside) = (1.0 + (F64(percent) - 0.01) / 100.0, 1.0 + (F64(percent) + 0.01) / 100.0)
  for decade, off in [inside, 1.0 / inside, outside, 1.0 / outside] {
    year = 1900 + 10 * decade
    text.add("\n{year}\t1000\n{year + 1}\t{2000.0 * off}\n{year + 4}\t16000\n{year + 5}\t0")
  }

  paste(tab, text)
  tab.type("Compare with", "Size")
  tab.type("How steady", "Values within {percent}% of steady")
  periods: List<Text> = [
    "1900 to 1904", "1910 to 1914", "1920 to 1921", "1921 to 1924", "1930 to 1931", "1931 to 1934",
  ]
  expect tab.texts(css(".hear")) == periods + periods
}

test "one stretch can be heard, and Play then goes on past it" {
  tab = open_tab("/")
  tab.set_frame_rate(10)
  tab.click("Hear 1850 to 1884")
  wait(1s)
  expect tab.texts(css(".hear[aria-current=true]")) == ["1850 to 1884"]
  wait(6s)

  // The boom goes from just over 4 times the start to nearly 200.
  expect tab.texts(css(".readout .when")) == ["year 1884"] and bells_heard() == 5 and is_silent()
  tab.click("Play")
  wait(3s)
  expect bells_heard() == 6
}

test "only the first series' stretches can become the period, and within a period too" {
  tab = open_tab("/")
  tab.type("Compare with", "Savings at 5% a year")
  expect tab.count(css(".hear")) == 7 and tab.count(css(".choose")) == 6
  set_end(tab, "From", "1924")
  tab.click("Use as the period: 1976 to 2020")
  expect tab.texts(css(".hear")) == ["1976 to 2020", "1976 to 2020"]
}

test "a stretch becomes the period, though earlier rows have its labels" {
  tab = open_tab("/")
  paste(tab, "Season, Sales\nWet, 1\nDry, 0\nWet, 10\nDry, 20\nEnd, 0")
  tab.click("Use as the period: Wet to Dry")
  expect tab.texts(css(".value")) == ["10"] and tab.has_text(css(".kept"), "2 of 5")
  set_end(tab, "To", "End")
  expect tab.texts(css(".value")) == ["10"] and tab.has_text(css(".kept"), "3 of 5")
}

test "a stretch on a later page of the table is still listed once it's the period" {
  tab = open_tab("/")
  paste(tab, List.filled_by(40, row => "{1 + row % 2}").join("\n"))
  tab.click("Next page")
  tab.click("Use as the period: 30 to 31")
  expect tab.texts(css(".hear")) == ["30 to 31"]
}

test "the box that a lit row fills is no wider than the table's lines" {
  tab = open_tab("/")
  for width in [1280, 390] {
    tab.resize(width, 800)
    (box, table) = (tab.bounding_box(css(".stretches")), tab.bounding_box(css(".stretches table")))
    expect box.x == table.x and box.width == table.width
  }
}

test "a short stretch at 4% a year grows" {
  tab = open_tab("/")
  paste(tab, "Year,Savings\n2000,100\n2001,104\n2002,\n2003,112.5\n2004,117")
  expect stretch_cells(tab) == [
    "2000 to 2001", "Grows", "+4.0% per year", "doubles every 17.7 years", "100 → 104",
    "2003 to 2004", "Grows", "+4.0% per year", "doubles every 17.7 years", "112.5 → 117",
  ]

  paste(tab, "Year,Savings\n2000,100\n2001,97")
  expect stretch_cells(tab)[1..4] == ["Shrinks", "−3.0% per year", "halves every 22.8 years"]
  paste(tab, "Year,People\n1800,1000\n1900,1020")
  expect stretch_cells(tab)[1..4] == ["Holds level", "+0.020% per year", "hardly changes"]
}
