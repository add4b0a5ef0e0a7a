// Limits that README.md gives. Each may surprise someone, but the owner has left it as it is.
import test_tabs { css, open_tab }
import ./helpers { addition_to, open_dialog, series_labeled, track_of, values_shown }

test "units that the page doesn't know share a clock" {
  (hours, minutes) = (series_labeled("Time (h)|0|2"), series_labeled("Time (min)|0|120"))
  expect hours.timeline.span_with(minutes.timeline) is not none
}

test "steady addition to the same end goes on past it, if the last rows aren't above zero" {
  line = addition_to("2020,100\n2021,200\n2022,400\n2023,\n2024,0", :same_end)
  expect values_shown(line.series) == ["100", "250", "400", "550", "700"]
}

test "202012 is a plain number, and times from 1000 to 3000 are years under an unknown unit" {
  expect series_labeled("Month|202012|202101").timeline.units_between(0, 1) == 89.0
  expect series_labeled("Time (s)|1200|1800").timeline.unit() == "year"
  expect series_labeled("Time (seconds)|1200|1800").timeline.unit() == "second"
}

test "a last row of Total makes the times into labels, and is played" {
  series = track_of("Year,People\n1900,200\n1800,100\nTotal,300").series
  expect series.timeline.kind == :names and values_shown(series) == ["200", "100", "300"]
}

test "a chosen column is kept by its place, and a name doesn't follow it" with test_tabs {
  tab = open_dialog("Year,People,Cars\n1900,1,2\n1950,3,4")
  tab.type("Column to play", "Cars")
  tab.click("Use this series")
  tab.click("Edit this one")
  tab.type("Values", "Year,People,Horses,Cars\n1900,1,7,2\n1950,3,8,4")
  expect tab.value("Name") == "Cars" and tab.texts(css(".rows td:nth-child(2)")) == ["7", "8"]
}
