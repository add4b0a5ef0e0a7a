import test_tabs { css, open_tab, wait }
import ./ear { Ear }

with test_tabs, Speaker = Ear {}

test "playing climbs the spiral, pausing holds it, and the end offers another listen" {
  tab = open_tab("/")
  tab.set_frame_rate(10)
  tab.type("Listen to", "Savings at 5% a year")
  tab.type("Length", "10 s")
  tab.click("Play")
  wait(1.7s)
  tab.click("Pause")
  wait(5s)

  // At 5%, doubling takes 14.2 years, and the rows are two years apart.
  expect tab.texts(css(".reached text")) == ["×1 1800", "×2 1816", "×4 1830"]
  tab.click("Play")
  wait(9s)
  expect tab.count(css(".reached")) == 16
  tab.click("Play again")
  expect tab.count(css(".reached")) == 1 and tab.is_visible("Pause")
}

test "choosing another series stops, and goes back to the start" {
  tab = open_tab("/")
  tab.set_frame_rate(10)
  tab.click("Play")
  wait(5s)
  tab.type("Listen to", "Rice on a chessboard")
  wait(2s)
  expect tab.texts(css(".reached text")) == ["×1 1"] and tab.is_visible("Play")
}
