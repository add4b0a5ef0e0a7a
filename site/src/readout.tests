import test_tabs { css, open_tab, wait }
import ./ear { Ear }
import ./speaker { Speaker }

with test_tabs, Speaker = Ear {}

test "the figures follow the listen from its start to its end" {
  tab = open_tab("/")
  tab.set_frame_rate(10)
  tab.type("Listen to", "Savings at 5% a year")
  trend = "Grows +5.0% per year, so it doubles every 14.2 years"
  figures = css(".readout :is(.when, .value, .bells, .ratio, .trend)")
  expect tab.texts(figures) == ["year 1800", "100", "0 of 15 bells", "1 × the start", trend]
  tab.click("Play")
  wait(31s)

  // 1.05 to the power 220 is 45,882.36.
  expect tab.texts(figures)
    == ["year 2020", "4,588,236", "15 of 15 bells", "45,882 × the start", trend]
}
