import test_tabs { css, open_tab }
import ./ear { Ear }
import ./speaker { Speaker }

with test_tabs, Speaker = Ear {}

test "the keys play, step and rewind" {
  tab = open_tab("/")
  tab.press("p")
  expect tab.is_visible("Pause")
  for key in ["0", "n", "n", "n", "b"] { tab.press(key) }
  expect tab.is_visible("Play") and tab.texts(css(".readout .when")) == ["year 1804"]
}

test "buttons and fields keep their own keys" {
  tab = open_tab("/")
  tab.press_in("Multiply by", "n")
  tab.press_in("Ordinary scale", "space")
  expect tab.attribute("Ordinary scale", "aria-pressed") == "true"
  expect tab.is_visible("Play") and tab.texts(css(".readout .when")) == ["year 1800"]
}
