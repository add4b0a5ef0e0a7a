// Tables of school or financial years, from the text to what's heard and shown.
import test_tabs { css, open_tab }
import ./helpers { bell_seconds, paste, sound_of }

test "pupils that double each school year grow by 100% per year" with test_tabs {
  tab = open_tab("/")
  tab.click("Paste a series")
  tab.type("Values", "School year, Pupils\n2007-08, 100\n2008-09, 200\n2009-10, 400\n2010-11, 800")
  expect tab.texts(css(".preview p")) == [
    "4 rows, from 100 (2007-08) to 800 (2010-11).",
    "The labels are taken as school or financial years.",
  ]

  tab.click("Use this series")
  expect tab.texts(css("tbody td"))
    == ["2007-08 to 2010-11", "Grows", "+100% per year", "doubles every year", "100 → 800"]
  expect tab.is_visible("0 of 3 bells")
}

test "a gap between school years is played at its length" with test_tabs {
  pupils = "Year, Pupils\n2010/11, 100\n2011/12, 200\n2012/13, 400\n2015/16, 800"
  expect bell_seconds(pupils) == [6.0, 12.0, 30.0]
  for mark in ["-", "–", "-20"] {
    expect sound_of(pupils.replace("/", mark)) == sound_of(pupils)
  }

  tab = open_tab("/")
  paste(tab, pupils)
  expect tab.texts(css("tbody td")) == [
    "2010/11 to 2012/13", "Grows", "+100% per year", "doubles every year", "100 → 400",
    "2012/13 to 2015/16", "Grows slower", "+26.0% per year", "doubles every 3.0 years", "400 → 800",
  ]
}

test "months that look like school years are still months" with test_tabs {
  tab = open_tab("/")
  paste(tab, "Month, Users\n2008-09, 100\n2009-10, 200")
  expect tab.is_visible("doubles every 13.0 months")
  paste(tab, "Year, Users\n2008-09, 100\n2009-09, 200\n2010-09, 400")
  expect tab.is_visible("doubles every 12.0 months")
}
