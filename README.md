# The Sound of Doubling

A web page that plays a growing quantity as an endlessly rising tone. Each doubling is one octave, one turn of a glowing spiral and one bell, so you can hear growth speed up, settle or reverse. It's written in Stet, whose pages are experimental, and has only been tried in Chromium.

    stet run --watch    # serves it at http://127.0.0.1:8080
    stet release        # writes the site to site/dist. Its sound needs https, or a local address
    stet prove --thorough && stet test --thorough --scripts

## Using it

- **Play** one of seven invented series, or **paste a series** of your own, which stays in your browser.
- **Compare** it with another, one in each ear, or with steady addition: either to the same end, or at the pace of its first step.
- **Choose a period** with From and To, or from a stretch, and it fills the whole listen.
- **Average** a jumpy series over a few rows, to hear its trend.
- **Drag the chart** to hear any moment, or pick a **stretch** from the table to hear just that.
- **Multiply** every value by any positive number, and hear nothing change.
- **Save the sound** as a WAV file.

You can paste one column of values, or a table whose first column has years, school years, numbers that count up or down, or dates such as 2020-03 or 2020-03-01. Rows are placed by their times, so they needn't be evenly spaced, and a year that's left out isn't a missing value. A cell that's blank or can't be read is one, but a wholly blank line in a table is only spacing. The dialog says what it understood, and lists every row, before you use it. The limits are 5,000 rows, 400 digits and an exponent of ±400, and times are cut to six decimal places.

Dates that are in order, either way up, are the times if they're in the first column, even when "Year" follows. If the first column has something else, such as a place's name or a row's number, the times may come later: dates in order under "Date", or else a column under a heading such as "Year". The dialog says when it has taken them from there. "Date" isn't used if it's the last column, if values come between it and the first column, or if the first column is times in order under a heading such as "Day".

Until you choose a column, the first one after the times is played. Any that's headed just "Day", "Month", "Date", "Time (hours)" or the like is passed over, unless there's no other.

Text can't always settle whether the first row is headings, so there are limits. It is if its first cell is blank and the next row's isn't, or if its label names a time, as "Year" does. So `Second, 1` above `Minute, 60` is taken as headings, and so is `Day 1,100`, and such a table needs a line of headings above it. Whenever the played column's heading is a number, the dialog says that it took the first row as headings.

A table that's typed with a comma and a space is read as if it had a tab for each comma that comes before a space or ends a line. Text can't always settle what's meant, so there are limits:

- It counts as such a table if most of its lines have such a comma after their label, or if the first has one and a later line has a number after one. One line alone never counts, and nor does text whose commas only end its lines.
- Every such comma separates, so a label such as `"May 1, 2020"` needs its quotes. A space alone separates nothing there.
- A row that's left short by a forgotten space, as in `1850,170`, is cut at every comma. A lone `4,100` stays one number, unless another row plainly lacks its space.

A number with a footnote or such marks, as in `9,600[1]`, `2,400*` or `($3,100)`, is a missing value, and its thousands commas don't become separators. A line such as `Q1,100` or `1*,100` may be a label and a value, so the text is cut at its commas if those outnumber the other lines that have a number. A mark on a time makes it only a label.

A quoted cell may run over several lines. A quote that's alone in its cell is a ditto mark, which never joins lines, and can't be read as a value. Any other quote that's out of place is only text in its own cell. The one exception is a quote that begins a line, or is on a line too short to be a row: that still closes a cell that an earlier line left open.

In a table with only spaces, a space can't also group digits. If its labels are words, each line's last word is its value, unless the whole line is like another's label, as `Day 3` is beside `Day 4 80`, or `Feb 2020` beside `Jan 2020 10`. Then its value is missing. Dates count as words there, unless they're in order and each column has a heading of one word.

The rules for counting down and for school years are [below](#the-rules), and have these limits:

- Only the heading's last word counts. "B.C.", "Years before present" and "Years ago (approx.)" count up, and labels such as "3000 BC" aren't times. "Year (negative is BC)" counts down if no year is negative.
- BC and BP mean years unless the heading names another unit. No year 0 is skipped, and BP isn't moved to 1950, so it shares a clock with "Years ago".
- A unit that the page doesn't know is shown in the heading's words, as in "3 centuries ago" or "21 ka BP". Its rate is per step, or per year if every number is from 1000 to 3000, and it shares a clock only with the same words. Under BC, such as "Century BC", it's taken as years.
- A thousand, million or billion has to come just before its unit. "Years (millions)" is years, and "Tens of millions of years" is millions.
- Times that are out of order or repeated are only labels, and are played as typed and evenly spaced, with a warning. A column of row numbers doesn't give way to a later "Years ago".
- A school year has four digits, and then two or four, with no spaces. Between rows, steady addition's bells and the playhead are marked as in "year 2008.5".
- In a table with only spaces, the times' heading is one word unless it's like "Years ago", "Year (BC)" or "Millions of years BP", since "Year BC population" may be about Canada. School years count as words there, so they can have only one column of values.

## The rules

Values are kept as exact decimals, so no rounding decides a rule. The *starting value* is the first one above zero. The page plays a listen in short *frames*, and gives the synthesizer a *cue* for each series in each frame: its pitch, any break, and how many bells to ring.

The proofs begin with the numbers and times that have been read, and end with the cues. So where the table says that two things sound the same, it's proved that their cues are the same. **These are only tested, for every rule:**

- Reading the pasted text, its times and headings, and From and To.
- That the page plays what you chose, keeps and clears your choices when it should, and begins each frame where the last one ended.
- That the pitch rises an octave for each doubling, and that time moves evenly between rows.
- The sound itself, live or saved: its fading layers, one strike for each bell, and a silence for each break, however short.
- All that's drawn or written on the page, including its figures.
- That the page answers promptly. No proof rules out a freeze or a crash.

| Rule | Proved | Also only tested |
|-|-|-|
| Multiplying every value by the same positive amount never changes the sound. | The sound is the same whether you paste multiplied values or use "Multiply by". That goes for steady addition too. | |
| A bell rings exactly once for each new doubling of the starting value. | A whole listen has one bell for each of 2, 4, 8… times the start that's reached, and no others. Each comes on the way into the first row to reach it, and not in a silence or before the tone gets there. None is lost or repeated between frames. | |
| Zero, negative and missing values break the tone. | Those rows are silent, and every other row has a tone. However brief a row is, the frame that passes it has that break, or a tone. | That the tone is never cut without cause. |
| No growth stretch crosses them. | No stretch has such a row in it. Stretches are in order and don't overlap, and each step between two neighboring positive values is in one. | That each stretch is as steady as you asked, to within 0.0003 of a percentage point, and its rate and name. |
| Counting down, or writing school years, never changes the sound of a series played alone. | It sounds like the same values at the same intervals in plain years, whatever its times' unit, direction or beginning. | That their steady addition does too. |
| A period keeps just its rows, and without one nothing changes. | It keeps just the rows between its ends, with their labels, times and values. With no ends, that's all of them. Cutting fails just when it would leave fewer than two rows, or none above zero. | The other reasons for refusing a period, and its unit of time. |
| Played alone, a period sounds like a series that has only its rows. No value outside it affects the sound. | Both parts. Values outside it don't affect its steady addition either. | That its steady addition sounds like that of its rows pasted alone. |
| A second series that shares the clock is cut to the same period. | If it's played, it's cut when the two share a clock, and is whole otherwise. Cutting never changes whether they share one. Times read as "ago" or BP never share one with times that aren't. | Which other series share a clock, where that clock begins and ends, and when the first plays alone. |
| An average is never above the largest, or below the smallest, of the values that it's made from. | That holds for each row. A row above zero gets the exact mean of its value and those of the rows just before it, leaving out any that are missing. Each row keeps its label and time. | That both series are averaged, and that steady addition is drawn through the averages. |
| Averaging never changes the kept series, and with it off everything sounds as it did. | Averaging over one row, which is what Off means, changes nothing. | That the kept series stays as it was typed. |
| Averaging keeps the rules for breaks, multiplying and periods. | A zero, negative or missing value stays silent. Any other is only silenced if a negative value is in its mean. Multiplying doesn't change the averages' sound, and nor does a value outside the period, if the series is cut first. | That the page does cut it first. |

What's proved of multiplying, bells, breaks and stretches also holds for a period and for averages, each from its own starting value.

Steady addition is played from a straight line, and not from rows. It's proved that:

- The line goes through the starting value and the last positive one, or the next positive one at the first step's pace. It's only missing if there aren't two.
- A whole listen has one bell for each doubling up to the line's last value, and no others. None is lost or repeated between frames.
- At each point along it, the line has a tone just when it's above zero, and has rung a bell for each doubling that it has reached.

That a listen plays the line's tone, and gets to each point at the right moment, is only tested. So is that the rows along its way don't change it.

A few smaller things are proved too:

- While two series are compared, a muted one is cued no tone and no bells.
- The speaker is only given silence, or cues that the rules made, unchanged. That rests on Stet's experimental model of a page, and doesn't say that it's given every cue.
- In the synthesizer, each bell joins its own series' queue, and only leaves it by being struck. That the queue empties is only tested.
- The places given to the chart's marks never overlap. That their text fits there is only tested.

Two things are checked each time, as the page runs. A series has to have at least two rows, a time and a label for each, and a value above zero. And if no average is above zero, the series is played as typed, which is why averaging always leaves something to hear.

In a real browser, a script checks that sound starts and stops, and times the dialog's list of 5,000 rows, and series whose labels are blank or long. It doesn't count the bells. The sound has been measured, but nobody has judged it by ear.

The owner settled these:

- **Times count down** if they're numbers, none is negative, and their heading's last word is "ago", "BP", "BC" or "BCE", in any case, with or without brackets. The largest is then the earliest, whichever way up the table is, and the dialog says so.
  - Under BC or BCE, 3000 is the year -3000, just as if that had been typed.
  - Under "ago" or BP, a time is shown as the table has it, such as "3000 years ago", and never as negative. Such a series shares a clock only with another that counts back in the same unit.
  - In a heading such as "Million years" or "Thousands of years", the thousand, million or billion is part of the unit.
- **School years.** If every label is a year and then the next, as in 2008-09, 2008/09, 2008–09, 2008-2009 or 1999-00, each is a year, placed at the first of its two. It's shown as typed, may share a clock with calendar years, and the dialog says that it took them as school or financial years. That doesn't apply if their heading has the word "month" or "months".
- **The dialog lists exactly the rows that are played,** before any period or averaging, in their order, each with its time or label and its value. A silent row says so, and one that couldn't be read shows what was typed. The list scrolls, and follows each change within a second.
- **A period** is set by From and To, or by a stretch of the first series, and "Whole series" clears it. Both ends are included, an empty one is no limit, and neither need be a row's time or lie within the series.
  - An end is a time as the page shows it, and From is the earlier. For dates or months, a year or a month stands for all of it. If the labels aren't times, an end is the first row with that label.
  - It's refused if an end can't be read, if From is later than To, or if it leaves the first series with fewer than two rows or no value above zero. The page says which, and what was chosen before stays.
  - A series keeps just its rows in the period, with their labels, intervals and unit, and they fill the listen. A short period of dates or months has its rates per day or month. All that's heard and shown comes from those rows, and from the first of them that's above zero.
  - A second series that shares the clock is cut to the same period, and goes on sharing it, even if the kept rows don't overlap. If it's left with fewer than two rows or no value above zero, the first plays alone. One that doesn't share the clock is played whole. The page says so in both cases.
  - A change of period stops the listen and goes back to the start. Listening to another series, or changing this one's text, clears it, and the other choices keep it. It never changes the kept series.
- **"Average over"** has Off, where it begins, and 2, 3, 4, 5, 7 and 12 rows. With 7, a row is played as the ordinary mean of its own value and those of the six rows before it, or of as many as there are.
  - Rows count equally, however far apart they are, and each keeps its label and time. An average is never above the largest, or below the smallest, of the values that it's made from.
  - All that's heard, shown and saved comes from the averages, and the readout says so. The kept series never changes, and the dialog lists its values as they were typed.
  - A second series is averaged over its own rows. Steady addition is drawn through the first series' averages, and isn't averaged itself.
  - Changing it stops the listen and goes back to the start. Listening to another series turns it off, and the other choices keep it.
- **The chart marks times** between its ends, round ones where it can, which never overlap. The playhead shows its own time, between rows too. If the clock isn't shared, these are the first series' times.
- **Labels that aren't times** are shown as typed, even if they're numbers. A blank one is "row 2", by its place in the whole series, and From and To take that too.
- Two series whose labels aren't times share a clock, row for row.
- **A stretch at 1% or more per unit of time,** up or down, is said to grow or shrink. A gentler one holds level if it changes by less than 5% in all, or 2% when values have to be within 2% of steady.
- Escape discards what was typed in the dialog, as Cancel does.

Averaging gives way to three older rules, where they clash:

- **A zero, negative or missing value still breaks the tone,** so its own row isn't averaged, and shows what was typed. In the means of the rows after it, a zero or a negative value counts like any other. A missing one is left out, and no earlier row takes its place. A mean that's zero or less is silent too.
- **No value outside a period affects the sound,** so a series is cut first and then averaged. A period's first row stays as it is, and a stretch that's made the period begins with other averages than it had.
- **A series has a value above zero.** If none of its averages would be, it's played as typed, and its readout says so.

Where the brief was silent, these were decided:

- Winning back lost ground rings nothing. Doublings that happen during a break ring as a quick roll when the tone returns. A steep line's first bells are a quicker roll, which is over in 0.4 s for up to 66 doublings in 30 s. A bell that falls due during a roll waits its turn.
- A note or a break lasts at least 0.04 s, so that it can be heard. Those that come faster run together into a flutter, which may trail the picture by a tenth of a second.
- "Once" means once in each listen. Dragging rings nothing, and playing a part again rings its bells again.
- A series' tone glides between rows. Steady addition's follows its line at every moment, from the starting value until the line reaches zero. For both, the figures are those of the nearest row. Long values are cut and not rounded, so that 1.9999 never shows as 2.
- Growth is only called faster or slower than growth that runs straight into it, and that rises by 5% or more in all (2% at the strictest steadiness).
- Steady addition says what it adds or takes away, and has no stretches. Its bells are marked with the time that the line gets there, such as "year 1819.5", or "May +0.25" if the labels aren't times.
- A line that falls to zero halves without end. The spiral and the chart make room for ten halvings, which is all but a thousandth of its way, and show the rest at their bottom.
- Two series share a clock if they count time alike and overlap, before any period is cut. Otherwise each fills the whole listen.
- From and To are read when you press Enter or leave the field. What's refused stays there, so that both ends can be moved, one after the other.
  - An end may have its unit, as in "year 1800", or a time of day, as the playhead shows it. Under BC it's negative, as on the chart, and under "ago" or BP it can't be.
  - Among school years, 2011 means 2011/12. A month's row is at its first day, so From 2020-03-15 leaves March out.
  - A label's capitals only matter if they tell two labels apart. A stretch's button takes the stretch's own rows, even if earlier ones have the same labels.
  - Renaming a series keeps the period. Choosing another column or decimal mark clears it, and so does a reload.
- Editing a pasted series keeps "Average over", since it's the same series. Saving a copy of an example turns it off, and so does a reload.
- The chart's marks have no unit, since its ends give that. If there's no round time between the ends, it marks the middle. A label that's over 21 characters long may be cut there. A time between rows has the table's decimal mark.
- A kept series is read afresh from its text. If that's refused, choosing it opens the dialog, to mend or delete it.
- A listen pauses when its tab is hidden.

## The code

It's all in site/src, and the first three groups have no vars or views.

| Job | Files |
|-|-|
| The rules | height, melody, bells, corners, stretches, average, addition, score, line, and track and voices, which state the main claims |
| Reading and describing a series | number, sheet, heading, timeline (with lemmas in proofs/), source, series, ends, examples, wording |
| Sound and geometry | tone, chime, synth, recording, helix, chart_layout, chart_times |
| State | library, program, player, speaker |
| Views | app, and the rest |

Of Stet's own parts, the page uses the look, icons, dialog, shortcuts, uploads and extra/data_table. It leaves out menus and combobox, since its choices are short lists of plain text that suit a `<select>`. It leaves out extra/zoomable, since dragging the chart moves the playhead, and the spiral scrolls by itself. It leaves out range_slider, since a period's ends are typed, and needn't lie within the series. It leaves out toasts, since each message belongs beside its field for as long as it's true.
