import test_tabs { open_tab, wait }
import ./ear { Ear, bells_heard, heights_heard, is_silent }

with test_tabs, Speaker = Ear {}

test "a listen rings each bell once, at any frame rate and through any pauses" {
  set_time_limit(120s)
  tab = open_tab("/")
  tab.set_frame_rate(each(10, 37))
  tab.type("Length", "10 s")
  for _ in 0..4 {
    tab.click("Play")
    wait(1.3s)
    expect not is_silent()
    tab.click("Pause")
    expect is_silent()
  }

  tab.click("Play")
  wait(8s)

  // The town ends at about 1,900 times its size, and passes 512 times on the way up twice.
  expect bells_heard() == 10 and is_silent()
}

test "the tone breaks once for the town's missing records" {
  tab = open_tab("/")
  tab.set_frame_rate(10)
  tab.type("Length", "10 s")
  tab.click("Play")
  wait(9s)
  heights = heights_heard()
  changes =
    List.filled_by(heights.size - 1, at => (heights[at] is none) != (heights[at + 1] is none))
  expect heights[0] is not none and changes.count(changed => changed) == 2
}

test "hiding the tab pauses" {
  tab = open_tab("/")
  tab.click("Play")
  wait(200ms)
  tab.hide()
  expect is_silent()
  tab.show()
  expect tab.is_visible("Play")
}
