import test_tabs { css, open_tab, wait }
import ./ear { Ear, bells_heard, is_silent }
import ./helpers { paste }
import ./speaker { Speaker }

with test_tabs, Speaker = Ear {}

test "dragging pauses, sounds the tone briefly and rings nothing" {
  tab = open_tab("/")
  tab.click("Play")
  for moment in ["400", "100", "500"] { tab.type("Moment", moment) }
  expect tab.texts(css(".readout .when")) == ["year 1910"] and not is_silent()
  wait(1s)
  expect is_silent() and bells_heard() == 0

  // Eight of the town's ten bells are before 1910.
  tab.set_frame_rate(10)
  tab.click("Play")
  wait(16s)
  expect bells_heard() == 2
}

test "playing straight after a drag isn't cut off" {
  tab = open_tab("/")
  tab.type("Moment", "100")
  tab.click("Play")
  wait(1s)
  expect Speaker.play.calls.all(call => call.args.cues.size == 1)
}

test "the arrow keys go a row at a time, and each silence is explained" {
  tab = open_tab("/")
  tab.type("Moment", "540")
  expect tab.is_visible("Silent: this value is missing.") and is_silent()
  tab.type("Listen to", "A start-up’s profits")
  expect tab.is_visible("Silent: this value is negative.") and tab.is_visible("−2,700")
  for key in ["right", "right", "right", "right", "left"] { tab.press_in("Moment", key) }
  expect tab.texts(css(".readout .when")) == ["month 4"]
  expect tab.is_visible("Silent: no amount of halving reaches zero.") and is_silent()
}

test "the chart's scale can be changed" {
  tab = open_tab("/")
  expect tab.texts(css(".gridline span")) == ["×1", "×8", "×64", "×512"]
  expect tab.texts(css(".ends span")) == ["year 1800", "year 2020"]
  tab.click("Ordinary scale")
  expect tab.texts(css(".gridline span")) == ["×512", "×1,024", "×2,048"]
}

test "the chart's times are whole, apart and inside it, on a phone too" {
  set_time_limit(120s)
  tab = open_tab("/")
  for (first, last, wide, narrow) in [
    ("-10000", "2023", "-8000 -6000 -4000 -2000 0", "-5000 0"),
    ("2020-02-10", "2020-03-31", "2020-02-15 2020-03-01 2020-03-15", "2020-03"),
  ] {
    paste(tab, "Year, People\n{first}, 1\n{last}, 2")
    for (width, times) in [(1280, wide), (320, narrow)] {
      tab.resize(width, 800)
      expect tab.texts(css(".marks span")).join(" ") == times
      for text in times.words() {
        expect not tab.overflows_horizontally(css(".marks span", text: text))
      }

      (boxes, plot) = (tab.bounding_boxes(css(".marks span")), tab.bounding_box(css(".plot")))
      for at in 1..boxes.size { expect boxes[at - 1].x + boxes[at - 1].width <= boxes[at].x }
      expect boxes.all(box => box.y + box.height <= tab.bounding_box(css(".ends")).y + 0.1)
      for moment in ["0", "1000"] {
        tab.type("Moment", moment)
        now = tab.bounding_box(css(".now"))
        expect plot.x <= now.x + 0.1 and now.x + now.width <= plot.x + plot.width + 0.1
      }
    }
  }
}

test "the marks follow the period" {
  tab = open_tab("/")
  tab.click("Use as the period: 1850 to 1884")
  expect tab.texts(css(".marks span")) == ["1855", "1860", "1865", "1870", "1875", "1880"]
}
