// The "Average over" menu, and what's then heard and shown.
import test_tabs { BrowserTab, css, open_tab, wait }
import ./ear { Ear, is_silent, listen_through }
import ./helpers { open_comparison, paste, rings_at, save_sound, set_end }
import ./speaker { Speaker }

with test_tabs, Speaker = Ear {}

const people = "Year, People\n1800, 100\n1900, 300\n1950, 500\n2000, 1100"
const jumpy = [10, 30, 20, 70, 30, 140, 70]

fn by_day(values: [Int]) -> Text {
  var text = "Day, Cases"
  for row, value in values { text.add("\n{row + 1}, {value}") }
  text
}

fn open_averaged(text: Str, rows: Int) -> BrowserTab {
  tab = open_tab("/")
  paste(tab, text)
  tab.type("Average over", "{rows} rows")
  tab
}

// What a voice's readout shows at the start, and after each step to another row.
fn figures(tab: BrowserTab, count: Size, voice: Int = 0) -> Text {
  tab.click("Back to the start")
  var shown = List<Text>()
  for _ in 0..count {
    shown.extend(tab.texts(css(".voice-{voice} .value")))
    tab.press_in("Moment", "right")
  }

  shown.join(" ")
}

fn notes(tab: BrowserTab) -> List<Text> { tab.texts(css(".readout .averages")) }

fn is_off(tab: BrowserTab) -> Bool { tab.value("Average over") == "1" }

test "the menu begins at Off" {
  tab = open_tab("/")
  expect is_off(tab)
    and tab.texts(css(".adjustments option"))
      == ["Off", "2 rows", "3 rows", "4 rows", "5 rows", "7 rows", "12 rows"]
}

test "the averages are played, and Off brings back the values" {
  set_time_limit(120s)
  tab = open_averaged(by_day(jumpy), 3)
  expect figures(tab, 7) == "10 20 20 40 40 80 80"
  expect rings_at(listen_through(tab)[0], [5.0, 15.0, 25.0])
  tab.type("Average over", "Off")
  expect rings_at(listen_through(tab)[0], [3.2, 12.8, 23.2])
}

test "the averages are drawn and saved just as if they had been pasted, in any units" {
  set_time_limit(240s)
  tab = open_averaged(by_day(jumpy), 3)
  (curve, table) = (tab.attribute(css(".dots"), "d"), tab.texts(css("td")))
  save_sound(tab)
  tab.type("Multiply by", "0.7")
  save_sound(tab)
  paste(tab, by_day([10, 20, 20, 40, 40, 80, 80]))
  expect is_off(tab) and tab.attribute(css(".dots"), "d") == curve and tab.texts(css("td")) == table
  save_sound(tab)
  saved = tab.downloads()
  expect saved.size == 3 and saved.all(file => file.body == saved[2].body)
}

test "a spike rings less once it's averaged" {
  set_time_limit(120s)
  tab = open_averaged(by_day([10, 10, 10, 50, 10, 10, 10]), 3)
  expect rings_at(listen_through(tab)[0], [14.1])
  tab.type("Average over", "7 rows")
  expect rings_at(listen_through(tab)[0], [15.0]) and figures(tab, 5) == "10 10 10 20 18"
  expect notes(tab) == ["Averages over 7 rows"]
  tab.type("Average over", "Off")
  expect tab.is_visible("0 of 2 bells") and notes(tab).is_empty()
}

test "a weekly dip is gone over 7 rows" {
  set_time_limit(120s)
  tab = open_averaged(by_day(List.filled_by(28, day => if day % 7 < 5 { 100 } else { 30 })), 7)
  expect figures(tab, 28) == "100 100 100 100 100 88.33{" 80".repeat(22)}"
  cues = listen_through(tab)[0]

  // Day 7 comes after 6.67 s, and 80 is 0.321928 of an octave below 100.
  expect rings_at(cues, []) and cues[66..].all(cue => cue.height == -321_928)
}

test "rows count equally however far apart they are, and a period is averaged too" {
  set_time_limit(120s)
  tab = open_averaged(people, 2)
  expect figures(tab, 4) == "100 200 400 800"
  expect rings_at(listen_through(tab)[0], [15.0, 22.5, 30.0])
  expect tab.texts(css("tbody td:nth-child(4)"))
    == ["doubles every 100 years", "doubles every 50.0 years"]
  set_end(tab, "To", "1950")
  expect rings_at(listen_through(tab)[0], [20.0, 30.0])
}

test "steady addition goes through the averages, and isn't averaged itself" {
  set_time_limit(120s)
  tab = open_averaged(people, 2)
  tab.type("Compare with", "Steady addition, to the same end")
  expect tab.texts(css(".voice-1 .trend")) == ["Grows as it adds 3.5 per year"]
  expect figures(tab, 4, voice: 1) == "100 450 625 800"
  expect notes(tab) == ["Averages over 2 rows", "Through the averages"]
  expect rings_at(listen_through(tab)[1], [4.3, 12.9, 30.0])
  tab.type("Compare with", "Steady addition, at the first step’s pace")
  expect tab.texts(css(".voice-1 .trend")) == ["Grows as it adds 1 per year"]
  expect rings_at(listen_through(tab)[1], [15.0])
}

test "a second series is averaged over its own rows" {
  set_time_limit(120s)
  tab = open_comparison(people, "Others", pasted: "Year, Others\n1800, 10\n1850, 30\n2000, 50")
  tab.type("Average over", "2 rows")
  both = listen_through(tab)
  expect rings_at(both[0], [15.0, 22.5, 30.0]) and rings_at(both[1], [7.5, 30.0])

  // The steps are to 1850, 1900, 1950 and 2000.
  expect figures(tab, 5, voice: 1) == "10 20 20 40 40"

  // Rice is on another clock. Its last average is 1.5 times 2⁶², so one bell is lost.
  tab.type("Compare with", "Rice on a chessboard")
  expect tab.texts(css(".voice-1 .bells")) == ["0 of 62 bells"]
}

test "a series may have fewer rows than are asked for" {
  set_time_limit(120s)
  tab = open_averaged(people, 12)
  expect figures(tab, 4) == "100 200 300 500" and rings_at(listen_through(tab)[0], [15.0, 26.7])
}

test "a change stops the listen and goes back, and leaves the kept series as it was typed" {
  set_time_limit(120s)
  tab = open_tab("/")
  paste(tab, people)
  kept = tab.stored(:local, "series")
  tab.set_frame_rate(10)
  tab.click("Play")
  wait(1s)
  expect not is_silent()
  tab.type("Average over", "2 rows")
  wait(1s)
  expect is_silent() and tab.value("Moment") == "0" and tab.is_visible("Play")
  expect kept is not none and tab.stored(:local, "series") == kept
  tab.click("Edit this one")
  expect tab.value("Values") == people
  expect tab.texts(css(".rows td:nth-child(2)")) == ["100", "300", "500", "1,100"]
  tab.click("Cancel")
  tab.type("Listen to", "The town of Bellwether")
  expect is_off(tab)
}

test "only another series turns it off" {
  set_time_limit(120s)
  tab = open_averaged(people, 2)
  tab.type("Compare with", "Rice on a chessboard")
  tab.click("Mute the right voice")
  tab.type("Multiply by", "7")
  tab.type("Length", "10 s")
  tab.type("How steady", "Values within 2% of steady")
  tab.click("Use as the period: 1800 to 1900")
  tab.click("Whole series")
  tab.click("Edit this one")
  tab.type("Values", people.replace("300", "500"))
  tab.click("Use this series")
  tab.type("Compare with", "Nothing")
  expect tab.value("Average over") == "2" and figures(tab, 2) == "700 2,100"

  tab.click("Edit this one")
  tab.click("Delete")
  tab.click("Yes, delete it")
  expect is_off(tab) and tab.value("Listen to") == "town"
}

test "a zero, negative or missing value still breaks the tone and ends a stretch" {
  set_time_limit(120s)
  value = each("0", "-1", "")
  tab = open_averaged("Day, Cases\n1, 10\n2, 30\n3, {value}\n4, 50\n5, 70", 3)
  expect tab.texts(css(".hear")) == ["1 to 2", "4 to 5"]
  cues = listen_through(tab)[0]
  expect [74, 149, 224].map(frame => cues[frame].height is none) == [false, true, false]
}

test "no value from before a period gets into either series' averages" {
  set_time_limit(120s)
  tab = open_comparison(
    people,
    "Others",
    pasted: "Year, Others\n1800, 9000\n1900, 10\n1950, 30\n2000, 50",
  )
  tab.type("Average over", "2 rows")
  set_end(tab, "From", "1900")
  expect figures(tab, 3) == "300 400 800" and figures(tab, 3, voice: 1) == "10 20 40"
}

test "a series with no average above zero is played as typed, and its readout says so" {
  set_time_limit(120s)
  tab = open_comparison(people, "Others", pasted: "Year, Others\n1800, -100\n1900, 1\n2000, 2")
  tab.type("Average over", "2 rows")
  as_typed = "As typed: no average is above zero"
  tab.type("Average over", "3 rows")
  expect notes(tab) == ["Averages over 3 rows", as_typed]
  expect tab.texts(css(".voice-1 .bells")) == ["0 of 1 bell"]

  tab.type("Listen to", "Others")
  tab.type("Compare with", "Steady addition, to the same end")
  tab.type("Average over", "3 rows")
  expect notes(tab) == [as_typed, "Through the values as typed"] and figures(tab, 3) == "−100 1 2"
  set_end(tab, "From", "1900")
  expect notes(tab)[0] == "Averages over 3 rows" and figures(tab, 2) == "1 1.5"
}
