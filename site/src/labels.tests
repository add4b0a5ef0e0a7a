// Series whose labels aren't times, from the text to what's shown and can be typed.
import test_tabs { css, open_tab }
import ./helpers { paste, set_end }

test "blank labels are shown as their rows, and From and To take those" with test_tabs {
  set_time_limit(120s)
  tab = open_tab("/")
  rows = List.filled_by(199, row => "\t{100 * (row + 2)}")
  paste(tab, "Town\tPeople\nBellwether\t100\n{rows.join("\n")}")
  expect tab.is_visible("0 of 7 bells") and tab.texts(css(".hear"))[0] == "Bellwether to row 2"
  expect tab.texts(css(".wide-marks span")) == ["row 50", "row 100", "row 150"]

  set_end(tab, "From", "row 4")
  set_end(tab, "To", "row 16")
  expect tab.texts(css(".kept")) == ["Playing 13 of 200 rows, row 4 to row 16."]
  expect tab.texts(css(".readout :is(.when, .value, .bells)")) == ["row 4", "400", "0 of 2 bells"]
  tab.type("Moment", "1000")
  expect tab.texts(css(".readout :is(.when, .value)")) == ["row 16", "1,600"]
}

test "numbers that aren't times are listed as typed, but a single column has steps" with test_tabs {
  tab = open_tab("/")
  tab.click("Paste a series")
  tab.type("Values", "Year,People\n1800,40\n1850,170\n1850,180\n1950,12500")
  expect tab.has_text(css(".preview"), "evenly spaced")
  expect tab.texts(css(".rows td:first-child")) == ["1800", "1850", "1850", "1950"]
  tab.type("Values", "10\n20\n40")
  expect tab.texts(css(".rows td:first-child")) == ["step 1", "step 2", "step 3"]
}
