// Tables with ditto marks or quoted cells, from the text to what's shown. sheet.tests has more.
import test_tabs { css }
import ./helpers { open_dialog, track_of }

test "ditto marks under a quoted cell lose no row" with test_tabs {
  text = each(
    "Year\tPeople\tSource\n1800\t100\t\"Census\"\n1850\t200\t\"\n1900\t0\t\"\n1950\t400\t\"\n2000\t800\t\"",
    "Year, People, Source\n1800, 100, \"Census, 1801\"\n1850, 200, \"\n1900, 0, \"\n1950, 400, \"\n2000, 800, \"",
  )
  tab = open_dialog(text)
  expect tab.texts(css(".preview p"))
    == ["5 rows, from 100 (year 1800) to 800 (year 2000). 1 of them will be silent."]
  tab.click("Use this series")
  expect tab.is_visible("0 of 3 bells")
  expect tab.texts(css(".hear")) == ["1800 to 1850", "1950 to 2000"]
}

test "a quoted cell may run over several lines" {
  text = "Year,People,Note\n1800,100,\"first\ncount\"\n1850,200,x\n1900,400,y"
  expect track_of(text).series.labels == ["1800", "1850", "1900"]
}
