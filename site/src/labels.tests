// Series whose labels aren't times, from the text to what's shown and can be typed.
import test_tabs { css, open_tab }
import ./ends { End }
import ./helpers { open_dialog, paste, set_end, track_of }
import ./timeline { Period }

test "blank labels are shown as their rows, and From and To take those" with test_tabs {
  set_time_limit(120s)
  tab = open_tab("/")
  rows = List.filled_by(199, row => "\t{100 * (row + 2)}")
  paste(tab, "Town\tPeople\nBellwether\t100\n{rows.join("\n")}")
  expect tab.is_visible("0 of 7 bells") and tab.texts(css(".hear"))[0] == "Bellwether to row 2"
  expect tab.texts(css(".wide-marks span")) == ["row 50", "row 100", "row 150"]

  set_end(tab, "From", "row 4")
  set_end(tab, "To", "row 16")
  expect tab.texts(css(".kept")) == ["Playing 13 of 200 rows, row 4 to row 16."]
  expect tab.texts(css(".readout :is(.when, .value, .bells)")) == ["row 4", "400", "0 of 2 bells"]
  tab.type("Moment", "1000")
  expect tab.texts(css(".readout :is(.when, .value)")) == ["row 16", "1,600"]
}

test "numbers that aren't times are listed as typed, but a single column has steps" with test_tabs {
  tab = open_dialog("Year,People\n1800,40\n1850,170\n1850,180\n1950,12500")
  expect tab.has_text(css(".preview"), "evenly spaced")
  expect tab.texts(css(".rows td:first-child")) == ["1800", "1850", "1850", "1950"]
  tab.type("Values", "10\n20\n40")
  expect tab.texts(css(".rows td:first-child")) == ["step 1", "step 2", "step 3"]
}

const samples: List<Text> = ["", "\u{a0}", "May", "1800", "2", "3", "1,200", "2020-03"]

test "such a label is shown as typed or as its row, in any period, and is read back as shown" (
  picks: List<u8>,
  skipped: u8,
) {
  typed = picks.map(pick => samples[pick % samples.size]).first_items(20).list() + ["June", "July"]
  whole = track_of("Town\tSize\n{typed.map(label => "{label}\t1").join("\n")}").series
  shown = List.filled_by(typed.size, row => if typed[row] is "" | "\u{a0}" {
    "row {row + 1}"
  } else {
    typed[row]
  })

  first = skipped % (typed.size - 1)
  part = whole.during(Period { from: whole.timeline.stamps[first] })
  expect List.filled_by(part.labels.size, row => part.when(row)) == shown[first..]
  expect part.range_text(0, 1) == "{shown[first]} to {shown[first + 1]}"
  expect part.when_after(0, part.timeline.instants_between(0, 1) / 4) == "{shown[first]} +0.25"
  expect End.read(shown[first], whole) == End.at_row(shown.find(shown[first]) else first, whole)
}
