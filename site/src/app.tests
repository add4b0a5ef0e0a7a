import test_tabs { css, open_tab, wait }
import ./ear { Ear }

with test_tabs, Speaker = Ear {}

test "playing climbs the spiral, pausing holds it, and the end offers another listen" {
  tab = open_tab("/")
  tab.set_frame_rate(10)
  tab.type("Listen to", "Savings at 5% a year")
  tab.type("Length", "10 s")
  tab.click("Play")
  wait(1.7s)
  tab.click("Pause")
  wait(5s)

  // At 5%, doubling takes 14.2 years, and the rows are two years apart.
  expect tab.texts(css(".reached text")) == ["×1 1800", "×2 1816", "×4 1830"]
  tab.click("Play")
  wait(9s)
  expect tab.count(css(".reached")) == 16
  tab.click("Play again")
  expect tab.count(css(".reached")) == 1 and tab.is_visible("Pause")
}

test "choosing another series stops, and goes back to the start" {
  tab = open_tab("/")
  tab.set_frame_rate(10)
  tab.click("Play")
  wait(5s)
  tab.type("Listen to", "Rice on a chessboard")
  wait(2s)
  expect tab.texts(css(".reached text")) == ["×1 1"] and tab.is_visible("Play")
}

test "a comparison fits a phone, with Play on the first screen" {
  tab = open_tab("/")
  tab.resize(360, 640)
  tab.type("Compare with", "Steady addition, at the first step’s pace")
  tab.type("Moment", "1000")
  expect not tab.overflows_horizontally(css("html")) and tab.bounding_box("Play again").y < 500.0
}

test "pressing on the chart goes to the moment under the pointer" {
  tab = open_tab("/")
  tab.resize(1300, 900)
  tab.point_at(css(".plot"), tab.bounding_box(css(".plot")).width * 0.1, 20.0)
  tab.pointer_down()
  tab.pointer_up()
  expect tab.texts(css(".readout .when")) == ["year 1822"]
}
