import test_tabs { css, open_tab, wait }
import ./ear { Ear, bells_heard, is_silent }
import ./speaker { Speaker }

with test_tabs, Speaker = Ear {}

test "steady addition is halfway to the end at half time" {
  tab = open_tab("/")
  tab.type("Listen to", "Savings at 5% a year")
  tab.type("Compare with", "Steady addition, to the same end")
  tab.type("Moment", "500")
  expect tab.texts(css(".value")) == ["21,420", "2,294,168"]
  expect tab.texts(css(".bells")) == ["7 of 15 bells", "14 of 15 bells"]

  // The first two years add 10.25.
  tab.type("Compare with", "Steady addition, at the first step’s pace")
  tab.type("Moment", "1000")
  expect tab.texts(css(".value")) == ["4,588,236", "1,227"]
  expect tab.texts(css(".voice-1 .reached text"))
    == ["×1 year 1800", "×2 year 1820", "×4 year 1860", "×8 year 1938"]
}

test "two series each ring their own bells" {
  tab = open_tab("/")
  tab.set_frame_rate(10)
  tab.type("Compare with", "Savings at 5% a year")
  expect tab.has_text(css(".story"), "share a clock")
  tab.type("Compare with", "Rice on a chessboard")
  expect tab.has_text(css(".story"), "timed differently")
  expect tab.texts(css(".ends span")) == ["year 1800 / square 1", "year 2020 / square 64"]
  tab.type("Length", "10 s")
  tab.click("Play")
  wait(11s)
  expect bells_heard() == 10 and bells_heard(voice: 1) == 63
}

test "a muted voice is silent, and comes back when the comparison ends" {
  tab = open_tab("/")
  tab.set_frame_rate(10)
  tab.type("Compare with", "Rice on a chessboard")
  tab.click("Mute the left voice")
  tab.click("Play")
  wait(8s)
  expect bells_heard() == 0 and bells_heard(voice: 1) == 16
  tab.type("Compare with", "Nothing")
  tab.click("Play")
  wait(1s)
  expect not is_silent()
}

test "multiplying changes the figures, and not one cue" {
  tab = open_tab("/")
  tab.set_frame_rate(10)
  tab.type("Length", "10 s")
  tab.type("Compare with", "Steady addition, to the same end")
  tab.click("Play")
  wait(11s)
  plain = Speaker.play.calls.map(call => call.args.cues).filter(cues => cues.size == 2)

  tab.click("Back to the start")
  tab.type("Multiply by", "0.37")
  expect tab.texts(css(".value")) == ["14.8", "14.8"]
  tab.click("Play")
  wait(11s)
  both = Speaker.play.calls.map(call => call.args.cues).filter(cues => cues.size == 2)
  expect plain.size >= 100 and both == plain + plain
}

test "a factor that isn't positive is explained and left out" {
  tab = open_tab("/")
  tab.type("Multiply by", each("0", "-2", "lots"))
  expect tab.texts(css(".value")) == ["40"] and tab.has_text(css(".story"), "above zero")
}

test "a factor doesn't carry over to another series" {
  tab = open_tab("/")
  tab.type("Multiply by", "7")
  tab.type("Listen to", "Savings at 5% a year")
  expect tab.texts(css(".value")) == ["100"] and tab.value("Multiply by") == ""
}
