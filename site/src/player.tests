import test_tabs { css, open_tab, wait }
import ./ear { Ear, bells_heard, heights_heard, is_silent }
import ./helpers { paste }

with test_tabs, Speaker = Ear {}

test "a listen rings each bell once, at any frame rate and through any pauses" {
  set_time_limit(120s)
  tab = open_tab("/")
  tab.set_frame_rate(each(10, 37))
  tab.type("Length", "10 s")
  for _ in 0..4 {
    tab.click("Play")
    wait(1.3s)
    expect not is_silent()
    tab.click("Pause")
    expect is_silent()
  }

  tab.click("Play")
  wait(8s)

  // The town ends at about 1,900 times its size, and passes 512 times on the way up twice.
  expect bells_heard() == 10 and is_silent()
}

test "a series inside a longer one rings each bell once, whatever is changed during the listen" {
  set_time_limit(120s)
  tab = open_tab("/")
  tab.set_frame_rate(10)
  paste(tab, "Year, Voles\n1850, 5\n1851, 20\n1900, 0\n1940, 10\n1951, 160")
  tab.type("Compare with", "Savings at 5% a year")
  expect tab.has_text(css(".story"), "share a clock")
  tab.type("Length", "20 s")
  tab.click("Play")

  // The clock is then at 1844.
  wait(4s)
  expect bells_heard() == 0 and bells_heard(voice: 1) == 3
  for (control, choice) in [
    ("Length", "10 s"),
    ("Multiply by", "3"),
    ("How steady", "Values within 2% of steady"),
  ] {
    tab.type(control, choice)
    wait(1s)
  }

  expect bells_heard() == 2
  wait(6s)
  expect bells_heard() == 5 and bells_heard(voice: 1) == 15 and is_silent()
}

test "the tone breaks once for the town's missing records" {
  tab = open_tab("/")
  tab.set_frame_rate(10)
  tab.type("Length", "10 s")
  tab.click("Play")
  wait(9s)
  heights = heights_heard()
  changes =
    List.filled_by(heights.size - 1, at => (heights[at] is none) != (heights[at + 1] is none))
  expect heights[0] is not none and changes.count(changed => changed) == 2
}

test "hiding the tab pauses" {
  tab = open_tab("/")
  tab.click("Play")
  wait(200ms)
  tab.hide()
  expect is_silent()
  tab.show()
  expect tab.is_visible("Play")
}
