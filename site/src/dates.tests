// Tables whose dates have other columns around them.
import test_tabs { css, open_tab }
import ./helpers { bell_seconds, set_end, track_of }

const with_weekdays =
  "Date,Day,Cases\n2020-03-09,Mon,80\n2020-03-04,Wed,40\n2020-03-03,Tue,20\n2020-03-02,Mon,10"

test "dates in the first column are the times, though a day or a month follows" with test_tabs {
  expect bell_seconds(with_weekdays) == [4.3, 8.6, 30.0]
  sales = "Date,Month,Sales\n2020-01-15,1,100\n2021-02-15,2,200\n2024-03-15,3,400"
  expect track_of(sales).series.name == "Sales" and bell_seconds(sales) == [7.8, 30.0]

  tab = open_tab("/")
  tab.click("Paste a series")
  tab.type("Values", with_weekdays)
  expect tab.texts(css("dialog option")) == ["Day", "Cases"] and tab.value("Column to play") == "2"
  tab.click("Use this series")
  set_end(tab, "From", "2020-03-03")
  expect tab.texts(css(".kept")) == ["Playing 3 of 4 rows, 2020-03-03 to 2020-03-09."]
}

test "dates that repeat give way to their hours" {
  cells = "Date,Hour,Cells\n2020-03-01,0,10\n2020-03-01,3,20\n2020-03-01,12,40"
  expect bell_seconds(cells) == [7.5, 30.0]
}

test "dates are the times after a place's name or a row's number" with test_tabs {
  text = each(
    "Country,Date,Cases\nPeru,2020-03-09,80\nPeru,2020-03-02,20\nPeru,2020-03-01,10",
    ",Date,Cases\n0,2020-03-09,80\n1,2020-03-02,20\n2,2020-03-01,10",
  )
  tab = open_tab("/")
  tab.click("Paste a series")
  tab.type("Values", text)
  expect tab.texts(css(".preview p")) == [
    "3 rows, from 10 (2020-03-01) to 80 (2020-03-09).",
    "The times are read from column 2, and not the first.",
    "The newest row came first, so the order was reversed.",
  ]

  expect track_of(text).series.name == "Cases" and bell_seconds(text) == [3.8, 16.9, 30.0]
}
