import test_tabs { css, open_tab, wait }
import ./ear { Ear, bells_heard, is_silent }
import ./speaker { Speaker }

with test_tabs, Speaker = Ear {}

test "dragging pauses, sounds the tone briefly and rings nothing" {
  tab = open_tab("/")
  tab.click("Play")
  for moment in ["400", "100", "500"] { tab.type("Moment", moment) }
  expect tab.texts(css(".readout .when")) == ["year 1910"] and not is_silent()
  wait(1s)
  expect is_silent() and bells_heard() == 0

  // Eight of the town's ten bells are before 1910.
  tab.set_frame_rate(10)
  tab.click("Play")
  wait(16s)
  expect bells_heard() == 2
}

test "playing straight after a drag isn't cut off" {
  tab = open_tab("/")
  tab.type("Moment", "100")
  tab.click("Play")
  wait(1s)
  expect Speaker.play.calls.all(call => call.args.cues.size == 1)
}

test "the arrow keys go a row at a time, and each silence is explained" {
  tab = open_tab("/")
  tab.type("Moment", "540")
  expect tab.is_visible("Silent: this value is missing.") and is_silent()
  tab.type("Listen to", "A start-up’s profits")
  expect tab.is_visible("Silent: this value is negative.") and tab.is_visible("−2,700")
  for key in ["right", "right", "right", "right", "left"] { tab.press_in("Moment", key) }
  expect tab.texts(css(".readout .when")) == ["month 4"]
  expect tab.is_visible("Silent: no amount of halving reaches zero.") and is_silent()
}

test "the chart's scale can be changed" {
  tab = open_tab("/")
  expect tab.texts(css(".gridline span")) == ["×1", "×8", "×64", "×512"]
  expect tab.texts(css(".ends span")) == ["year 1800", "year 2020"]
  tab.click("Ordinary scale")
  expect tab.texts(css(".gridline span")) == ["×512", "×1,024", "×2,048"]
}
