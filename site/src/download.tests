import test_tabs { becomes_true, open_tab }
import ./helpers { addition_to, paste, save_sound, track_of }
import ./strikes { recorded }

test "the saved sound is a WAV file, whose bytes don't depend on the units" with test_tabs {
  set_time_limit(120s)
  tab = open_tab("/")
  tab.type("Length", "10 s")
  for text in ["Mice\n3\n7\n0\n48", "Mice\n0.21\n0.49\n0\n3.36", "Mice\n3\n8\n0\n48"] {
    paste(tab, text)
    save_sound(tab)
  }

  [plain, scaled, different] = tab.downloads() else panic("three were saved")
  expect plain.name == "Mice.wav" and plain.body.starts_with("RIFF")

  // There are 13 seconds of 32,000 stereo samples, after a header of 44 bytes.
  expect plain.body.size == 1_664_044 and plain.body.le32(40) == 1_664_000
  expect scaled.body == plain.body and different.body != plain.body
}

test "steady addition is saved the same whatever its rows or its units" with test_tabs {
  set_time_limit(120s)
  tab = open_tab("/")
  tab.type("Length", "10 s")
  tab.type("Compare with", "Steady addition, to the same end")
  middle = "1875, 400\n"
  for (row, factor, is_alone) in [
    ("", "", true),
    (middle, "", true),
    (middle, "", false),
    (middle, "0.37", false),
  ] {
    paste(tab, "Year, People\n1800, 100\n{row}1950, 1600")
    tab.type("Multiply by", factor)
    if is_alone { tab.click("Mute the left voice") }
    save_sound(tab)
  }

  [alone, with_row, plain, scaled] = tab.downloads() else panic("four were saved")
  expect with_row.body == alone.body and scaled.body == plain.body
}

test "the saved sound has one strike for each doubling, in each ear" with test_tabs {
  set_time_limit(120s)
  tab = open_tab("/")
  tab.type("Length", "10 s")

  // It loses ground, leaps during a break, and ends on its twentieth doubling.
  text = "Mice\n3\n13\n2\n20\n0\n50000\n{3 << 20}"
  paste(tab, text)
  tab.type("Compare with", "Steady addition, to the same end")
  save_sound(tab)
  expect tab.downloads().size == 1

  tracks = [track_of(text), addition_to(text, :same_end)]
  script = List.filled_by(
    4_000,
    at => tracks.map(track => track.cue(F64(at) / 4_000.0, F64(at + 1) / 4_000.0)),
  )
  sound = recorded(tab.downloads()[0].body, script)
  for voice in 0..2 {
    times = sound.strikes(voice)
    expect times.size == 20 and times[19] == 9.9975
  }
}
