# The Sound of Doubling

A web page that plays a growing quantity as an endlessly rising tone. Each doubling is one octave, one turn of a glowing spiral and one bell, so you can hear growth speed up, settle or reverse. It's written in Stet, whose pages are experimental, and has only been tried in Chromium.

    stet run --watch    # serves it at http://127.0.0.1:8080
    stet release        # writes the site to site/dist. Its sound needs https, or a local address
    stet prove --thorough && stet test --thorough --scripts

## Using it

- **Play** one of seven invented series, or **paste a series** of your own, which stays in your browser.
- **Compare** it with another, one in each ear, or with steady addition: either to the same end, or at the pace of its first step.
- **Choose a period** with From and To, or from a stretch, and it fills the whole listen.
- **Average** a jumpy series over a few rows, to hear its trend.
- **Drag the chart** to hear any moment, or pick a **stretch** from the table to hear just that.
- **Multiply** every value by any positive number, and hear nothing change.
- **Save the sound** as a WAV file.

You can paste one column of values, or a table whose first column has years, school years, numbers that count up or down, or dates such as 2020-03 or 2020-03-01. Rows are placed by their times, so they needn't be evenly spaced, and a year that's left out isn't a missing value. A cell that's blank or can't be read is one, but a wholly blank line in a table is only spacing. The dialog says what it understood, and lists every row, before you use it. The limits are 5,000 rows, 400 digits and an exponent of ±400, and times are cut to six decimal places.

If the first column has something else, such as a place's name or a row's number, the times may come later, under a heading such as "Year". The dialog says when it has taken them from there. It also warns if a first row that it took as headings may hold a value.

A table that's typed with a comma and a space is read as if it had a tab for each comma that comes before a space or ends a line. Text can't always settle what's meant, so there are limits:

- It counts as such a table if most of its lines have such a comma after their label, or if the first has one and a later line has a number after one. One line alone never counts, and nor does text whose commas only end its lines.
- Every such comma separates, so a label such as `"May 1, 2020"` needs its quotes. A space alone separates nothing there.
- A row that's left short by a forgotten space, as in `1850,170`, is cut at every comma. A lone `4,100` stays one number, unless another row plainly lacks its space.

In a table with only spaces, a space can't also group digits. If its labels are words, each line's last word is its value, unless the whole line is like another's label, as `Day 3` is beside `Day 4 80`, or `Feb 2020` beside `Jan 2020 10`. Then its value is missing.

The rules for counting down and for school years are [below](#the-rules), and have these limits:

- Only the heading's last word counts. "B.C.", "Years before present" and "Years ago (approx.)" count up, and labels such as "3000 BC" aren't times. "Year (negative is BC)" counts down if no year is negative.
- BC and BP mean years unless the heading names another unit. No year 0 is skipped, and BP isn't moved to 1950, so it shares a clock with "Years ago".
- A unit that the page doesn't know is shown in the heading's words, as in "3 centuries ago" or "21 ka BP". Its rate is per step, or per year if every number is from 1000 to 3000, and it shares a clock only with the same words. Under BC, such as "Century BC", it's taken as years.
- A thousand, million or billion has to come just before its unit. "Years (millions)" is years, and "Tens of millions of years" is millions.
- Times that are out of order or repeated are only labels, and are played as typed and evenly spaced, with a warning. A column of row numbers doesn't give way to a later "Years ago".
- A school year has four digits, and then two or four, with no spaces. Between rows, steady addition's bells and the playhead are marked as in "year 2008.5".
- In a table with only spaces, the times' heading is one word unless it's like "Years ago", "Year (BC)" or "Millions of years BP", since "Year BC population" may be about Canada. School years count as words there, so they can have only one column of values.

## The rules

Values are kept as exact decimals, so no rounding decides a rule. The *starting value* is the first one above zero. A series' *score* has the height of each row's tone and the moment of each bell, and the synthesizer is told nothing else about the values. A *cue* is what one voice does during one frame.

The proofs begin with the numbers and times that have been read, and end with the cues. They cover calls that return, and hold on a series' own clock or a shared one. A voice that's muted is cued no tone and no bells.

| Rule | Proved | Only tested |
|-|-|-|
| Multiplying every value by the same positive amount never changes the sound. | Each voice has the same cue in each frame, whichever positive fraction its numbers have been multiplied by, and whichever positive number is in "Multiply by". That goes for steady addition too. | Reading the numbers from text. That the page passes on what you chose, and saves the same WAV bytes. |
| A bell rings exactly once for each new doubling of the starting value. | A whole listen cues one bell for each of 2, 4, 8… times the start that's reached, and no others. Each is cued on the way into the first row to reach it. However a listen is cut into frames, none is lost, repeated or taken back. In the score, none is in a silence, or before the tone gets there. | That each frame begins where the last one ended, through pauses too. That the samples have one strike for each bell, on its own voice, in long and quick rolls and in the saved file. |
| Zero, negative and missing values break the tone. | In the score, a row is silent just when its value is one of those. A frame that passes such a row is marked as broken, unless the frame before it ended in silence. A frame that passes any other row has a tone. | That the synthesizer falls silent for each break and sounds between them, even when either is shorter than a frame. |
| No growth stretch crosses them. | No stretch has such a row in it. Stretches are in order and don't overlap, and each step between two neighboring positive values is in one. | That each stretch is as steady as you asked, to within 0.0003 of a percentage point, and its rate and name. |
| Counting down, or writing school years, never changes the sound of a series played alone. It's that of the same values at the same intervals in plain years. | On its own clock, a series has the same cue in each frame as any other with its values at its intervals, whatever their times' unit, direction or beginning. | Reading those intervals from the labels and their heading. That steady addition sounds the same too, and that the saved bytes do. |
| A period keeps just its rows, and without one nothing changes. | The rows that are kept are just those between its ends, with their own labels, times and values. With no ends, that's all of them. Cutting fails just when it would leave fewer than two rows, or none above zero. | Reading the ends, the other refusals, the units, and that the page plays, keeps and clears the period that you chose. |
| Played alone, a period sounds like a series that has only its rows. No value outside it affects the sound. | It has the same cue in each frame as any series with just those values, in any units, at those intervals. If two series at the same times differ only outside it, their periods have the same cues, and so does their steady addition. | That its steady addition and its saved bytes are those of its rows pasted alone. |
| A second series that shares the clock is cut to the same period. | If it's played, it's cut when the whole series share a clock, and is whole otherwise. Cutting never changes whether they share one. | That the clock runs from the earliest row kept to the latest, and when the first plays alone. |
| An average is never above the largest, or below the smallest, of the values that it's made from. | That holds for each row. If the row's value is above zero, its average is exactly the mean of the values in it and the rows just before it, leaving out any that are missing. Each row keeps its label and time. | That the page averages both series over the rows that you chose, draws steady addition through the averages, and shows and saves them. |
| Averaging never changes the kept series, and with it off everything sounds as it did. | With it off, the series that's played is the very one that it was given. | That what's kept and what the dialog lists stay as typed, and when the menu goes back to Off. |
| Averaging keeps the rules for breaks, multiplying and periods. | A zero, negative or missing value stays silent, and any other is only silenced if a negative value is in its mean. Something is always left to hear. Series that are in proportion, and have the same rows missing, have averages in proportion, and so the same cues. That goes for their periods too, whatever is outside them. | That the page cuts a series before it averages it. |

A period is itself a series, and so are its averages. So all that's proved of multiplying, bells, breaks and stretches holds for each, from its own values and its own starting value.

Steady addition has no score. It's played from a *line*, which has two ends and a length but no rows. These are proved of it:

- Its rows' values lie on the straight line through the starting value and the last positive one, or the next. It's only missing if there aren't two.
- At any instant, the line is silent just when it hasn't begun, or its value is zero or less. A frame has a tone if any instant in it does. Its bells for 2, 4, 8… times the start have rung just when it has reached those values.
- A whole listen cues a bell for each doubling up to its last row's value, and no others. However that's cut into frames, none is lost, repeated or taken back.

It's proved that times read as "ago" or BP never share a clock with any that aren't. That they do share one just when their units match is only tested. So is that the dialog lists the rows that are played, and a script times that list with 5,000 rows.

It's proved that the places given to the chart's marks never overlap. That each has the right time, is drawn in its place and fits there is only tested, and so is the playhead's time.

It's also proved that the speaker is only given silence, or cues just as voices.stet made them, which rests on Stet's experimental model of a page. In the synthesizer, it's proved that a cue's bells join their own voice's queue, and that the step that takes one off strikes it. That the queue empties is only tested.

That the clock moves evenly between rows is only tested, and so is that the rows along steady addition's way don't change it. So are cutting text into cells, which pitch is cued, that a tone isn't marked as broken without cause, the fading layers, and all that's drawn or written on the page. In a real browser, a script checks that sound starts and stops, but it doesn't count the bells. The sound has been measured, but nobody has judged it by ear.

These are checked at run time: a series has at least two rows, a time and a label for each, and a value above zero.

The owner settled these:

- **Times count down** if they're numbers, none is negative, and their heading's last word is "ago", "BP", "BC" or "BCE", in any case, with or without brackets. The largest is then the earliest, whichever way up the table is, and the dialog says so.
  - Under BC or BCE, 3000 is the year -3000, just as if that had been typed.
  - Under "ago" or BP, a time is shown as the table has it, such as "3000 years ago", and never as negative. Such a series shares a clock only with another that counts back in the same unit.
  - In a heading such as "Million years" or "Thousands of years", the thousand, million or billion is part of the unit.
- **School years.** If every label is a year and then the next, as in 2008-09, 2008/09, 2008–09, 2008-2009 or 1999-00, each is a year, placed at the first of its two. It's shown as typed, may share a clock with calendar years, and the dialog says that it took them as school or financial years. That doesn't apply if their heading has the word "month" or "months".
- **The dialog lists exactly the rows that are played,** before any period or averaging, in their order, each with its time or label and its value. A silent row says so, and one that couldn't be read shows what was typed. The list scrolls, and follows each change within a second.
- **A period** is set by From and To, or by a stretch of the first series, and "Whole series" clears it. Both ends are included, an empty one is no limit, and neither need be a row's time or lie within the series.
  - An end is a time as the page shows it, and From is the earlier. For dates or months, a year or a month stands for all of it. If the labels aren't times, an end is the first row with that label.
  - It's refused if an end can't be read, if From is later than To, or if it leaves the first series with fewer than two rows or no value above zero. The page says which, and what was chosen before stays.
  - A series keeps just its rows in the period, with their labels, intervals and unit, and they fill the listen. A short period of dates or months has its rates per day or month. All that's heard and shown comes from those rows, and from the first of them that's above zero.
  - A second series that shares the clock is cut to the same period, and goes on sharing it, even if the kept rows don't overlap. If it's left with fewer than two rows or no value above zero, the first plays alone. One that doesn't share the clock is played whole. The page says so in both cases.
  - A change of period stops the listen and goes back to the start. Listening to another series, or changing this one's text, clears it, and the other choices keep it. It never changes the kept series.
- **"Average over"** has Off, where it begins, and 2, 3, 4, 5, 7 and 12 rows. With 7, a row is played as the ordinary mean of its own value and those of the six rows before it, or of as many as there are.
  - Rows count equally, however far apart they are, and each keeps its label and time. An average is never above the largest, or below the smallest, of the values that it's made from.
  - All that's heard, shown and saved comes from the averages, and the readout says so. The kept series never changes, and the dialog lists its values as they were typed.
  - A second series is averaged over its own rows. Steady addition is drawn through the first series' averages, and isn't averaged itself.
  - Changing it stops the listen and goes back to the start. Listening to another series turns it off, and the other choices keep it.
- **The chart marks times** between its ends, round ones where it can, which never overlap. The playhead shows its own time, between rows too. If the clock isn't shared, these are the first series' times.
- Two series whose labels aren't times share a clock, row for row.
- Escape discards what was typed in the dialog, as Cancel does.

Averaging gives way to three older rules, where they clash:

- **A zero, negative or missing value still breaks the tone,** so its own row isn't averaged, and shows what was typed. In the means of the rows after it, a zero or a negative value counts like any other. A missing one is left out, and no earlier row takes its place. A mean that's zero or less is silent too.
- **No value outside a period affects the sound,** so a series is cut first and then averaged. A period's first row stays as it is, and a stretch that's made the period begins with other averages than it had.
- **A series has a value above zero.** If none of its averages would be, it's played as typed, and its readout says so.

Where the brief was silent, these were decided:

- Winning back lost ground rings nothing. Doublings that happen during a break ring as a quick roll when the tone returns. A steep line's first bells are a quicker roll, which is over in 0.4 s for up to 66 doublings in 30 s. A bell that falls due during a roll waits its turn.
- A note or a break lasts at least 0.04 s, so that it can be heard. Those that come faster run together into a flutter, which may trail the picture by a tenth of a second.
- "Once" means once in each listen. Dragging rings nothing, and playing a part again rings its bells again.
- A series' tone glides between rows. Steady addition's follows its line at every moment, from the starting value until the line reaches zero. For both, the figures are those of the nearest row. Long values are cut and not rounded, so that 1.9999 never shows as 2.
- Steady addition says what it adds or takes away, and has no stretches. Its bells are marked with the time that the line gets there, such as "year 1819.5", or "May +0.25" if the labels aren't times.
- A line that falls to zero halves without end. The spiral and the chart make room for ten halvings, which is all but a thousandth of its way, and show the rest at their bottom.
- Two series share a clock if they count time alike and overlap, before any period is cut. Otherwise each fills the whole listen.
- From and To are read when you press Enter or leave the field. What's refused stays there, so that both ends can be moved, one after the other.
  - An end may have its unit, as in "year 1800", or a time of day, as the playhead shows it. Under BC it's negative, as on the chart, and under "ago" or BP it can't be.
  - Among school years, 2011 means 2011/12. A month's row is at its first day, so From 2020-03-15 leaves March out.
  - A label's capitals only matter if they tell two labels apart. A stretch's button takes the stretch's own rows, even if earlier ones have the same labels.
  - Renaming a series keeps the period. Choosing another column or decimal mark clears it, and so does a reload.
- Editing a pasted series keeps "Average over", since it's the same series. Saving a copy of an example turns it off, and so does a reload.
- The chart's marks have no unit, since its ends give that. If there's no round time between the ends, it marks the middle. A label that's over 21 characters long may be cut there. A time between rows has the table's decimal mark.
- A kept series is read afresh from its text. If that's refused, choosing it opens the dialog, to mend or delete it.
- A listen pauses when its tab is hidden.

## The code

It's all in site/src, and the first three groups have no vars or views.

| Job | Files |
|-|-|
| The rules | height, melody, bells, corners, stretches, average, addition, score, line, and track and voices, which state the main claims |
| Reading and describing a series | number, sheet, heading, timeline (with lemmas in proofs/), source, series, ends, examples, wording |
| Sound and geometry | tone, chime, synth, recording, helix, chart_layout, chart_times |
| State | library, program, player, speaker |
| Views | app, and the rest |

Of Stet's own parts, the page uses the look, icons, dialog, shortcuts, uploads and extra/data_table. It leaves out menus and combobox, since its choices are short lists of plain text that suit a `<select>`. It leaves out extra/zoomable, since dragging the chart moves the playhead, and the spiral scrolls by itself. It leaves out range_slider, since a period's ends are typed, and needn't lie within the series. It leaves out toasts, since each message belongs beside its field for as long as it's true.
