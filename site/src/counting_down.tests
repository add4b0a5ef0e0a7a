// Tables whose times count down, from the text to what's heard and shown.
import test_tabs { becomes_true, css, open_tab }
import ./helpers { addition_to, bell_seconds, paste, track_of }

const people = "Years ago, People\n3000, 100\n2000, 200\n1000, 400\n0, 1600"
const others = "Year, Others\n-2000, 10\n1000, 80"

test "years ago are played from the largest, and shown as the table has them" with test_tabs {
  expect bell_seconds(people) == [10.0, 20.0, 25.0, 30.0]
  tab = open_tab("/")
  tab.click("Paste a series")
  tab.type("Values", people)
  expect tab.texts(css(".preview p")) == [
    "4 rows, from 100 (3000 years ago) to 1,600 (0 years ago).",
    "The times count down, so the largest is the earliest.",
  ]

  tab.click("Use this series")
  expect tab.texts(css(".readout :is(.when, .value)")) == ["3000 years ago", "100"]
  expect tab.texts(css(".ends span")) == ["3000 years ago", "0 years ago"]
  expect tab.texts(css("tbody td")) == [
    "3000 years ago to 1000 years ago", "Grows", "+0.069% per year", "doubles every 1,000 years",
    "100 → 400",
    "1000 years ago to 0 years ago", "Grows faster", "+0.14% per year", "doubles every 500 years",
    "400 → 1,600",
  ]
}

test "the saved sound is the same either way up, under BP and in plain years" with test_tabs {
  set_time_limit(120s)
  tab = open_tab("/")
  for text in [
    people,
    "Years ago, People\n0, 1600\n1000, 400\n2000, 200\n3000, 100",
    "Years BP, People\n3000, 100\n2000, 200\n1000, 400\n0, 1600",
    "Year, People\n-3000, 100\n-2000, 200\n-1000, 400\n0, 1600",
  ] {
    paste(tab, text)
    tab.click("Save the sound")
    expect becomes_true(5s, () => tab.attribute("Save the sound", "aria-busy") != "true")
  }

  saved = tab.downloads()
  expect saved.size == 4 and saved.all(file => file.body == saved[3].body)
}

test "steady addition's bells are marked in years ago" with test_tabs {
  expect bell_seconds(people, second: addition_to(people, :same_end).series, voice: 1)
    == [2.0, 6.0, 14.0, 30.0]
  tab = open_tab("/")
  paste(tab, people)
  tab.type("Compare with", "Steady addition, to the same end")
  tab.type("Moment", "1000")
  expect tab.texts(css(".voice-1 .trend")) == ["Grows as it adds 0.5 per year"]
  expect tab.texts(css(".voice-1 .reached .when"))
    == ["3000 years ago", "2800 years ago", "2400 years ago", "1600 years ago", "0 years ago"]
}

test "years BC share a clock with other years, and years ago don't" {
  (ancient, second) =
    ("Year (BC), People\n3000, 100\n2000, 200\n1000, 400", track_of(others).series)
  expect bell_seconds(ancient, second: second) == [7.5, 15.0]
  expect bell_seconds(ancient, second: second, voice: 1) == [15.0, 22.5, 30.0]
  expect bell_seconds(people, second: second) == [10.0, 20.0, 25.0, 30.0]
  expect bell_seconds(people, second: second, voice: 1) == [10.0, 20.0, 30.0]
}

test "a heading that only looks like a countdown isn't one" with test_tabs {
  tab = open_tab("/")
  tab.click("Paste a series")
  tab.type("Values", "Year in Chicago, People\n1900, 400\n1850, 200\n1800, 100")
  expect tab.texts(css(".preview .warning"))
    == ["The newest row came first, so the order was reversed."]
  tab.click("Use this series")
  expect tab.is_visible("doubles every 50.0 years")
  paste(tab, "Year (negative is BC), People\n-1000, 100\n1000, 400")
  expect tab.is_visible("doubles every 1,000 years") and tab.is_visible("-1000 to 1000")
}
