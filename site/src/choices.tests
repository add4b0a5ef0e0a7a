import random
import test_tabs { BrowserTab, css, open_tab, wait }
import ./ear { Ear, bells_heard, cues_heard, is_silent, listen_through }
import ./helpers { bell_seconds, open_comparison, paste }
import ./score { Cue }
import ./speaker { Speaker }

with test_tabs, Speaker = Ear {}

test "steady addition is halfway to the end at half time" {
  tab = open_tab("/")
  tab.type("Listen to", "Savings at 5% a year")
  tab.type("Compare with", "Steady addition, to the same end")
  tab.type("Moment", "500")
  expect tab.texts(css(".value")) == ["21,420", "2,294,168"]
  expect tab.texts(css(".bells")) == ["7 of 15 bells", "14 of 15 bells"]

  // The first two years add 10.25.
  tab.type("Compare with", "Steady addition, at the first step’s pace")
  tab.type("Moment", "1000")
  expect tab.texts(css(".value")) == ["4,588,236", "1,227"]
  expect tab.texts(css(".voice-1 .reached text"))
    == ["×1 year 1800", "×2 year 1819.5", "×4 year 1858.5", "×8 year 1936.6"]
}

test "steady addition rings and marks each bell when its line gets there" {
  set_time_limit(120s)
  tab = open_comparison(
    "Year, People\n1800, 100\n{each("", "1875, 400\n")}1950, 1600",
    Addition.same_end.title,
  )
  expect bell_seconds(listen_through(tab)[1]) == [2.0, 6.0, 14.0, 30.0]
  expect tab.texts(css(".voice-1 .reached text"))
    == ["×1 year 1800", "×2 year 1810", "×4 year 1830", "×8 year 1870", "×16 year 1950"]
  expect tab.texts(css(".trend"))
    == ["Grows +1.9% per year, so it doubles every 37.5 years", "Grows as it adds 10 per year"]
  expect tab.count(css("table")) == 1

  // In 1870 the line is three of the four turns up.
  tab.type("Moment", "467")
  expect tab.attribute(css(".voice-1 .head"), "transform") == "translate(202 191.5)"
  expect tab.attribute(css(".marker.voice-1"), "style")?.contains("top: 24.98") == true
  tab.type("Multiply by", "0.37")
  expect tab.texts(css(".voice-1 .trend")) == ["Grows as it adds 3.7 per year"]
  expect tab.has_text(css("h3.voice-1 + p"), "It adds 3.7 per year.")
}

test "a falling line says what it takes away, and is silent from when it reaches zero" {
  tab = open_comparison("Year, People\n1800, 100\n1810, 80\n1900, 400", Addition.first_pace.title)
  tab.type("Moment", "499")
  expect tab.texts(css(".voice-1 .trend")) == ["Shrinks as it takes away 2 per year"]
  tab.type("Moment", "500")
  expect tab.texts(css(".voice-1 :is(.bells, .trend)"))
    == ["0 of 0 bells", "Silent: it takes away 2 per year, and reached zero at year 1850."]
  expect cues_heard(voice: 1).map(cue => cue.height) == [-8_965_784, none]
  expect tab.attribute(css(".voice-1 .head.silent"), "transform") == "translate(202 636)"
}

test "steady addition waits for the starting value, and may add nothing" {
  tab = open_comparison("0\n5\n5", Addition.same_end.title)
  tab.type("Moment", "499")
  expect tab.texts(css(".voice-1 .trend")) == ["It hasn’t begun yet. Then it adds 0 per step."]
  tab.type("Moment", "500")
  expect tab.texts(css(".voice-1 .trend")) == ["Holds level as it adds 0 per step"]
}

test "two series each ring their own bells" {
  tab = open_tab("/")
  tab.set_frame_rate(10)
  tab.type("Compare with", "Savings at 5% a year")
  expect tab.has_text(css(".story"), "share a clock")
  tab.type("Compare with", "Rice on a chessboard")
  expect tab.has_text(css(".story"), "timed differently")
  expect tab.texts(css(".ends span")) == ["year 1800 / square 1", "year 2020 / square 64"]
  tab.type("Length", "10 s")
  tab.click("Play")
  wait(11s)
  expect bells_heard() == 10 and bells_heard(voice: 1) == 63
}

test "a muted voice is silent, and comes back when the comparison ends" {
  tab = open_tab("/")
  tab.set_frame_rate(10)
  tab.type("Compare with", "Rice on a chessboard")
  tab.click("Mute the left voice")
  tab.click("Play")
  wait(8s)
  expect bells_heard() == 0 and bells_heard(voice: 1) == 16
  tab.type("Compare with", "Nothing")
  tab.click("Play")
  wait(1s)
  expect not is_silent()
}

test "multiplying changes the figures, and not one cue" {
  tab = open_tab("/")
  tab.set_frame_rate(10)
  tab.type("Length", "10 s")
  tab.type("Compare with", "Steady addition, to the same end")
  tab.click("Play")
  wait(11s)
  plain = Speaker.play.calls.map(call => call.args.cues).filter(cues => cues.size == 2)

  tab.click("Back to the start")
  tab.type("Multiply by", "0.37")
  expect tab.texts(css(".value")) == ["14.8", "14.8"]
  tab.click("Play")
  wait(11s)
  both = Speaker.play.calls.map(call => call.args.cues).filter(cues => cues.size == 2)
  expect plain.size >= 100 and both == plain + plain
}

// A table, and the same one in other units. Its rows are unevenly spaced, some are silent, and they
// aren't all written with the same number of places.
fn drawn_tables(seed: u64, name: Str, first_day: Int) -> (Text, Text) {
  var dice = random.new(seed)
  var plain = "Day\t{name}", scaled = "Day\tScaled {name}", day = first_day
  (factor, exponent) = (dice.below(1_000_000) + 2, dice.below(201) - 100)
  for row in 0..8 {
    plain.add("\n{day}\t")
    scaled.add("\n{day}\t")
    day += 1 + dice.below(30)
    is_positive = row is 2 | 6  // Steady addition needs two.
    if not is_positive and dice.below(6) == 0 { continue }
    value = if is_positive { 1 + dice.below(4 << row) } else { (dice.below(12) - 3) * (1 << row) }
    plain.add("{value}")
    scaled.add("{value * factor}.{"0".repeat(row % 3)}e{exponent}")
  }

  (plain, scaled)
}

// Both voices' cues, for each frame of a listen of 10 s.
fn listen(tab: BrowserTab) -> List<List<Cue>> {
  earlier = Speaker.play.calls.size
  tab.click("Play")
  wait(11s)
  Speaker.play.calls[earlier..].map(call => call.args.cues).filter(cues => cues.size == 2)
}

// A run takes seconds, so this has a few seeds. voices.tests draws thousands of cases with no page.
test "two voices sound the same when they're pasted in other units and then multiplied" {
  set_time_limit(120s)
  seed = u64(each(0..6))
  (hares, lynx) = (drawn_tables(2 * seed, "hares", 0), drawn_tables(2 * seed + 1, "lynx", 5))
  addition = Addition.all.get(Int(seed % 3))
  tab = open_tab("/")
  tab.set_frame_rate(10)
  tab.type("Length", "10 s")
  paste(tab, lynx.0)
  paste(tab, hares.0)
  tab.type("Compare with", addition?.title else "lynx")
  plain = listen(tab)
  expect plain.size >= 100 and bells_heard() + bells_heard(voice: 1) > 0

  paste(tab, lynx.1)
  paste(tab, hares.1)
  tab.type("Compare with", addition?.title else "Scaled lynx")
  tab.type(
    "Multiply by",
    ["0.37", "7e300", "1,001", "3e-300", "1.000000000000000001", "9"][Int(seed)],
  )
  expect tab.has_text(css(".story"), "Every value is multiplied") and listen(tab) == plain
}

test "a factor that isn't positive is explained and left out" {
  tab = open_tab("/")
  tab.type("Multiply by", each("0", "-2", "lots"))
  expect tab.texts(css(".value")) == ["40"] and tab.has_text(css(".story"), "above zero")
}

test "a factor doesn't carry over to another series" {
  tab = open_tab("/")
  tab.type("Multiply by", "7")
  tab.type("Listen to", "Savings at 5% a year")
  expect tab.texts(css(".value")) == ["100"] and tab.value("Multiply by") == ""
}

test "the menu has room for all of steady addition's name" {
  tab = open_tab("/")
  tab.type("Compare with", Addition.first_pace.title)

  // The caption has the same name in bold. The menu also needs room for its arrow.
  tab.resize(1920, 800)
  needed = tab.bounding_box(css(".voice-1 .caption strong")).width + 40.0
  for width in [1280, 1265, 1024, 390] {
    tab.resize(width, 800)
    expect tab.bounding_box("Compare with").width >= needed
  }
}
