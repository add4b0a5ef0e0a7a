import test_tabs { BrowserTab, css, open_tab, wait }
import ./ear { Ear, is_silent, listen_through }
import ./helpers { open_comparison, paste, rings_at, save_sound, set_end }
import ./speaker { Speaker }

with test_tabs, Speaker = Ear {}

const since_1800 = "1800, 1000\n1900, 2000\n1950, 4000\n2000, 16000"
const people = "Year, People\n-8000, 5\n1000, 300\n{since_1800}"
const bells_since_1800 = [15.0, 22.5, 26.25, 30.0]

fn set_ends(tab: BrowserTab, from: Str, to: Str) {
  set_end(tab, "From", from)
  set_end(tab, "To", to)
}

fn open_period(text: Str, from: Str, to: Str = "") -> BrowserTab {
  tab = open_tab("/")
  paste(tab, text)
  set_ends(tab, from, to)
  tab
}

fn fields(tab: BrowserTab) -> List<Text> { [tab.value("From"), tab.value("To")] }

test "a period fills the listen, from its own starting value" {
  set_time_limit(120s)
  tab = open_period(people, "1800")
  expect tab.texts(css(".period p")) == ["Playing 4 of 6 rows, 1800 to 2000."]
  expect tab.texts(css(".readout :is(.when, .value, .ratio)"))
    == ["year 1800", "1,000", "1 × the start"]
  expect tab.texts(css("tbody td:nth-child(4)"))
    == ["100", "50.0", "25.0"].map(years => "doubles every {years} years")
  expect tab.texts(css(".ends span")) == ["year 1800", "year 2000"]
  expect tab.attribute(css(".line.pace-grows"), "d") == "M 0,1000 500,750"
  tab.type("Moment", "250")
  expect tab.texts(css(".now")) == ["year 1850"]
    and tab.attribute("Moment", "aria-valuetext") == "year 1850"
  expect rings_at(listen_through(tab)[0], bells_since_1800)
  expect tab.texts(css(".reached text"))
    == ["×1 year 1800", "×2 year 1900", "×4 year 1950", "×8 year 2000", "×16 year 2000"]

  tab.click("Whole series")
  expect tab.is_visible("0 of 11 bells") and fields(tab) == ["", ""]
}

test "a period is saved with the same bytes as its rows alone" {
  set_time_limit(240s)
  tab = open_period(people, "1800")
  save_sound(tab)
  set_end(tab, "From", "1750")
  set_end(tab, "To", "2100")
  save_sound(tab)
  tab.type("Multiply by", "7")
  save_sound(tab)
  paste(tab, "Year, People\n{since_1800}")
  save_sound(tab)
  saved = tab.downloads()
  expect saved.size == 4 and saved.all(file => file.body == saved[3].body)
}

test "steady addition goes through the period's rows" {
  set_time_limit(120s)
  tab = open_period(people, "1800")
  tab.type("Compare with", "Steady addition, to the same end")
  expect tab.texts(css(".voice-1 .trend")) == ["Grows as it adds 75 per year"]
  expect rings_at(listen_through(tab)[1], [2.0, 6.0, 14.0, 30.0])
  tab.type("Compare with", "Steady addition, at the first step’s pace")
  expect tab.texts(css(".voice-1 .trend")) == ["Grows as it adds 10 per year"]
  expect rings_at(listen_through(tab)[1], [15.0])
}

test "a period may begin in silence, and keeps its breaks" {
  set_time_limit(120s)
  profit =
    "Year, Profit\n2000, 10\n2001, 0\n2002, 30\n2003, 60\n2004,\n2005, 50\n2006, 120\n2007, 900"
  tab = open_period(profit, "2001", to: "2006")
  expect tab.texts(css(".hear")) == ["2002 to 2003", "2005 to 2006"]
  cues = listen_through(tab)[0]
  expect rings_at(cues, [12.0, 30.0])
  expect [0, 59, 179].map(frame => cues[frame].height is none) == [true, false, true]
  tab.type("Moment", "200")
  expect tab.texts(css(".readout :is(.value, .ratio)")) == ["30", "1 × the start"]
}

test "each kind of time is typed as it's shown" {
  set_time_limit(120s)
  (text, from, to, bells, doubling): (Str, Str, Str, List<F64>, Str) = each(
    (
      "Years ago, People\n3000, 100\n2000, 200\n1000, 400\n0, 1600",
      "2000",
      "0",
      [15.0, 22.5, 30.0],
      "1,000 years",
    ),
    (
      "Year, Pupils\n2010/11, 100\n2011/12, 200\n2012/13, 400\n2015/16, 800",
      "2011/12",
      "",
      [7.5, 30.0],
      "3.0 years",
    ),
    (
      "Date, Cases\n2015-01-01, 5\n2020-03-01, 100\n2020-03-04, 200\n2020-03-10, 800\n2020-04-01, 900",
      "2020",
      "2020-03",
      [10.0, 20.0, 30.0],
      "3.0 days",
    ),
    (
      "Month, Sales\nJan, 10\nFeb, 30\nMar, 60\nApr, 120\nMay, 130",
      "Feb",
      "Apr",
      [15.0, 30.0],
      "step",
    ),
  )
  tab = open_period(text, from, to: to)
  expect tab.has_text(css(".kept"), "Playing 3 of") and tab.is_visible("doubles every {doubling}")
  expect rings_at(listen_through(tab)[0], bells)
}

test "each refusal has its own reason, and the listen goes on as it was" {
  set_time_limit(120s)
  tab = open_period(people, "1800")
  tab.set_frame_rate(10)
  tab.click("Play")
  for (to, reason) in [
    ("soon", "To can’t be read. Type a time, such as “1000”."),
    ("1700", "From is later than To. Nothing has changed."),
    ("1850", "That period has fewer than two rows. Nothing has changed."),
  ] {
    set_end(tab, "To", to)
    expect tab.texts(css(".period p")) == ["{reason} Playing 4 of 6 rows, 1800 to 2000."]
    expect tab.is_visible("Pause") and fields(tab) == ["1800", to]
  }

  expect rings_at(listen_through(tab)[0], bells_since_1800)

  // The refused end is still there, so both can be moved, one after the other.
  set_end(tab, "From", "1000")
  expect tab.texts(css(".period p")) == ["Playing 2 of 6 rows, 1000 to 1800."]
}

test "a period needs a value above zero, and years ago begin with the largest" {
  tab = open_period("Year, Profit\n2000, 0\n2001, -5\n2002, 30", "", to: "2001")
  expect tab.has_text(css(".refusal"), "no value above zero")
    and tab.has_text(css(".kept"), "3 of 3")
  paste(tab, "Years ago, People\n3000, 100\n2000, 200\n1000, 400\n0, 1600")
  expect tab.count(css(".refusal")) == 0
  set_end(tab, "From", "0")
  set_end(tab, "To", "2000")
  expect tab.texts(css(".refusal"))
    == ["From is later than To. These times count down, so From is the larger."]
}

test "a change of period stops the listen and goes back, but not until it has been typed" {
  tab = open_tab("/")
  tab.set_frame_rate(10)
  tab.click("Play")
  wait(1s)
  tab.type("From", "1900")
  expect not is_silent() and tab.has_text(css(".kept"), "111 of 111")
  tab.press_in("From", "enter")
  wait(1s)
  expect is_silent() and tab.value("Moment") == "0" and tab.has_text(css(".kept"), "61 of 111")
  tab.click("Play")
  wait(1s)
  tab.click("Whole series")
  expect is_silent() and tab.value("Moment") == "0" and tab.has_text(css(".kept"), "111 of 111")
}

test "only another series or other text clears the period" {
  set_time_limit(120s)
  tab = open_period(people, "1800")
  tab.type("Compare with", "Rice on a chessboard")
  tab.type("Multiply by", "7")
  tab.type("Length", "10 s")
  tab.type("How steady", "Values within 2% of steady")
  tab.click("Edit this one")
  expect tab.value("Values") == people
  tab.type("Name", "World")
  tab.click("Use this series")
  expect fields(tab) == ["1800", ""] and tab.has_text(css(".kept"), "4 of 6")

  tab.click("Edit this one")
  tab.type("Values", people.replace("300", "301"))
  tab.click("Use this series")
  expect fields(tab) == ["", ""] and tab.has_text(css(".kept"), "6 of 6")

  set_end(tab, "From", "1800")
  tab.type("Listen to", "The town of Bellwether")
  tab.type("Listen to", "World")
  expect fields(tab) == ["", ""] and tab.has_text(css(".kept"), "6 of 6")
}

test "a change in another tab clears the period, even while it plays" {
  set_time_limit(120s)
  tab = open_period(people, "1950")
  tab.set_frame_rate(10)
  tab.click("Play")
  other = open_tab("/")
  other.type("Listen to", "People")
  other.click("Edit this one")
  other.type("Values", "Year, People\n1, 1\n2, 2")
  other.click("Use this series")
  wait(200ms)
  expect fields(tab) == ["", ""] and tab.has_text(css(".kept"), "2 of 2")
}

const others = "Year, Others\n1700, 1\n1850, 10\n1950, 40\n2100, 50"

test "a second series on the same clock is cut to the same period" {
  set_time_limit(120s)
  tab = open_comparison(people, "Others", pasted: others)
  set_ends(tab, "1800", "2000")
  expect tab.texts(css(".partner")) == ["Others has 2 rows in this period."]
  both = listen_through(tab)
  expect rings_at(both[0], bells_since_1800) and rings_at(both[1], [15.0, 22.5])
  tab.type("Moment", "250")
  expect tab.texts(css(".voice-1 :is(.value, .ratio)")) == ["10", "1 × the start"]

  set_end(tab, "To", "")
  longer = listen_through(tab)
  expect rings_at(longer[0], [10.0, 15.0, 17.5, 20.0]) and rings_at(longer[1], [10.0, 15.0])
}

test "the first plays alone if the second has too few rows, even if it was muted" {
  set_time_limit(120s)
  tab = open_comparison(people, "Others", pasted: others)
  set_ends(tab, "1800", "2000")
  tab.click("Mute the left voice")
  set_end(tab, "From", "1900")
  expect tab.texts(css(".partner"))
    == ["Others has too few rows in this period, so the first series plays alone."]
  expect tab.has_text(css(".story"), "only the first can be played")
  alone = listen_through(tab)
  expect alone.size == 1 and rings_at(alone[0], [15.0, 22.5, 30.0])
  tab.click("Whole series")
  expect tab.count(css(".readout")) == 2 and tab.count(css(".partner")) == 0
}

test "a second series with nothing above zero in the period is left out, and doesn't lengthen it" {
  tab = open_comparison(people, "Debt", pasted: "Year, Debt\n1700, 1\n1850, 0\n2100, -4")
  set_ends(tab, "1800", "2000")
  set_end(tab, "To", "")
  expect tab.has_text(css(".partner"), "Debt has no value above zero in this period")
  expect tab.texts(css(".ends span")) == ["year 1800", "year 2000"]
}

test "a second series on another clock is played whole" {
  set_time_limit(120s)
  tab = open_period(people, "1900", to: "2000")
  tab.type("Compare with", "Rice on a chessboard")
  expect tab.texts(css(".partner"))
    == ["Rice on a chessboard doesn’t share this clock, so it’s played whole."]
  both = listen_through(tab)
  expect rings_at(both[0], [15.0, 22.5, 30.0]) and both[1].sum(cue => cue.bells) == 63
}

test "two series go on sharing a clock, though their kept rows don't overlap" {
  set_time_limit(120s)
  early = "Year, Early\n1800, 10\n1850, 20\n2100, 30"
  tab = open_comparison(early, "Late", pasted: "Year, Late\n1700, 5\n1950, 10\n2000, 20")
  set_ends(tab, "1800", "2000")
  both = listen_through(tab)
  expect rings_at(both[0], [7.5]) and rings_at(both[1], [30.0])
  expect both.all(cues => cues[149].height is none)
    and tab.has_text(css(".story"), "share a clock.")
}

test "a stretch's button makes it the period, and the kept series stays whole" {
  set_time_limit(120s)
  tab = open_period(people, "")
  tab.set_frame_rate(10)
  tab.click("Play")
  wait(1s)
  expect not is_silent()
  tab.click("Use as the period: 1950 to 2000")
  wait(1s)
  expect is_silent() and tab.value("Moment") == "0" and fields(tab) == ["1950", "2000"]
  expect tab.is_focused(css(".period"))
  expect rings_at(listen_through(tab)[0], [15.0, 30.0])
  tab.click("Edit this one")
  expect tab.value("Values") == people
  tab.click("Cancel")
  tab.type("Listen to", "The town of Bellwether")
  expect fields(tab) == ["", ""] and tab.has_text(css(".kept"), "111 of 111")
}

test "another column is another series, so it clears the period" {
  set_time_limit(120s)
  tab = open_period("Year, Hares, Lynx\n1800, 1, 5\n1900, 2, 0\n2000, 4, 0", "1900")
  expect tab.has_text(css(".kept"), "2 of 3")
  tab.click("Edit this one")
  tab.type("Column to play", "Lynx")
  tab.click("Use this series")
  expect fields(tab) == ["", ""] and tab.texts(css(".value")) == ["5"]
}
