# The Sound of Doubling

This web page lets a class hear a quantity grow. You paste a series, such as a town's population, and the page plays it as an endlessly rising tone. Each doubling is one octave, one turn of a glowing spiral and one bell, so you can hear growth speed up, settle or reverse.

## Start it, and play a series

The page is written in Stet, whose pages are experimental, and has only been tried in Chromium. Run this in the project's folder, and open http://127.0.0.1:8080.

```sh
stet run --watch
```

Press **Paste a series**, and paste this:

```text
Year, People
1800, 100
1850, 200
1900, 1600
```

The dialog says "3 rows, from 100 (year 1800) to 1,600 (year 1900)." Press **Use this series**, and then **Play**. The listen lasts 30 s, and bells ring at 15, 20, 25 and 30 s, as the town reaches 200, 400, 800 and 1,600 people. The page finds two stretches of steady growth. From 1800 to 1850 the town "Grows", and doubles every 50.0 years. From 1850 to 1900 it "Grows faster", and doubles every 16.7 years.

The page also has seven invented series. Drag the chart to hear any moment, or press a stretch to hear just that. "Save the sound" makes a WAV file.

To publish the page, run `stet release`, which writes it to site/dist. Its sound needs https, or a local address.

## What's proved, and what's only tested

A proof covers every input, while a test only tries some. `stet prove --thorough && stet test --thorough --scripts` checks both.

In each short *frame* of a listen, the synthesizer gets a *cue* for each series: its pitch, any break, and how many bells to ring. The proofs begin with the numbers and times that have been read, and end with the cues, so "the same sound" means the same cues. Values are kept as exact decimals, so no rounding decides a rule.

These main rules are proved:

- **Multiplying every value by the same positive amount never changes the sound.** That holds for pasted values, for "Multiply by" and for steady addition.
- **A bell rings exactly once for each new doubling of the starting value,** which is the first value above zero. A whole listen has no other bells. Each comes on the way into the first row to reach its doubling, and not in a silence or before the tone gets there. None is lost or repeated between frames.
- **Zero, negative and missing values break the tone.** Every other row has a tone. However brief a row is, the frame that passes it has its break or its tone. That the tone is never cut without cause is only tested.
- **No stretch crosses such a row.** Stretches are in order and don't overlap, and each step between two neighboring positive values is in one. Their rates, names and steadiness are only tested.
- **Counting down, or writing school years, never changes the sound of a series played alone.** It sounds like its values in plain years at the same intervals. That its steady addition does too is only tested.
- **A period keeps just the rows between its ends,** or all of them if it has none, with their labels, times and values. Cutting fails just when it would leave fewer than two rows, or none above zero. The other reasons for refusing a period, and its unit of time, are only tested.
- **Played alone, a period sounds like a series that has only its rows.** No value outside it affects its sound, or its steady addition's. That this addition sounds like that of its rows pasted alone is only tested.
- **A second series that's played is cut to the period if it shares the clock, and is whole otherwise.** Cutting never changes whether two series share one, and times read as "ago" or BP never share one with times that aren't. Which other series share a clock, where it begins and ends, and when the first plays alone are only tested.
- **An average is never above the largest, or below the smallest, of the values that it's made from.** A row above zero gets their exact mean, and each row keeps its label and time. Off changes nothing. Which series are averaged, and that the kept one stays as typed, are only tested.
- **Averaging keeps the other rules.** A silent row stays silent, and any other is only silenced if a negative value is in its mean. Multiplying doesn't change the averages' sound. Nor does a value outside the period, if the series is cut first, though it's only tested that the page does cut it first.
- **Steady addition is a straight line** from the starting value, either "to the same end", through the last positive value, or "at the first step's pace", through the next one. It's only missing if there aren't two. At each point it has a tone just when it's above zero, and has rung a bell for each doubling that it has reached. A whole listen has just the bells up to its last value, and none is lost or repeated between frames. It's only tested that a listen plays its tone, gets to each point at the right moment, and isn't changed by the rows along its way.

What's proved of multiplying, bells, breaks and stretches also holds for a period and for averages, each from its own starting value. A few smaller things are proved too:

- While two series are compared, a muted one is cued no tone and no bells.
- The speaker is only given silence, or cues that the rules made, unchanged. That rests on Stet's experimental model of a page, and doesn't say that it's given every cue.
- In the synthesizer, each bell joins its own series' queue, and only leaves it by being struck. That the queue empties is only tested.
- The places given to the chart's marks never overlap. That their text fits there is only tested.

Each time it runs, the page checks that a series has at least two rows, a time and a label for each, and a value above zero, even once it's averaged.

**Everything else is only tested.** That includes reading the text, its times and headings, and From and To. It includes playing what you chose, keeping and clearing your choices, and beginning each frame where the last one ended. It also includes the octave for each doubling, the even passing of time, the sound itself with its layers, strikes and silences, and all that's drawn or written. No proof rules out a freeze or a crash.

In a real browser, a script checks that sound starts and stops, the stretch table's colors, and the speed of long series. It doesn't count the bells. The sound has been measured, but nobody has judged it by ear.

## The rules, by topic

### Pasting and keeping a series

- You can paste one column of values or a table, or open a file of up to 2 MB. Only UTF-8 files open. A series may have up to 5,000 rows.
- The dialog says what it understood, and lists exactly the rows that are played, with their times and values, in order and before any period or averaging. A silent row says so, and one that couldn't be read shows what was typed. The list scrolls, and follows each change within a second.
- Escape discards what was typed, as Cancel does.
- A series is kept in your browser, and is read afresh from its text. If that's refused, choosing it opens the dialog, to mend or delete it.

### How text is cut into cells

The first of these layouts that fits is used.

1. **Tabs** separate the cells if any line has one.
2. **Semicolons** do if most lines have one, even in quotes.
3. **A comma and a space** are read as a tab, and so is a comma that ends a line.
   - This fits if most lines have such a comma after their label, or if the first has one and a later line has a number after one. One line alone never fits, and nor does text whose commas only end its lines.
   - Every such comma separates, so a label such as `"May 1, 2020"` needs its quotes, on one line. A space alone separates nothing.
   - A row that's left short by a forgotten space, as in `1850,170`, is cut at every comma. A lone `4,100` stays one number, unless another row plainly lacks its space.
4. **Commas** separate if one can't be part of a number or its footnote. A line such as `Q1,100` or `1*,100` may be a label and a value, so this also fits if those outnumber the other lines that have a number. With "Decimal commas" ticked, it only fits if a cell is quoted.
5. **A quoted column** is any other text that has a quoted cell.
6. **Spaces** separate in the rest, and then can't also group digits.
   - If the labels are words, each line's last word is its value. But a line's value is missing if the whole line is like another's label, as `Day 3` is beside `Day 4 80`, or `Feb 2020` beside `Jan 2020 10`.
   - School years count as words, so they can have only one column of values. So do dates, unless they're in order and each column has a heading of one word.
   - The times' heading is one word unless it's like "Years ago", "Year (BC)" or "Millions of years BP", since "Year BC population" may be about Canada.

A quoted cell may run over several lines. A quote that's alone in its cell is a ditto mark, which never joins lines, and can't be read as a value. Any other quote that's out of place is only text in its own cell. The one exception is a quote that begins a line, or is on a line too short to be a row: that still closes a cell that an earlier line left open.

### Headings and columns

The times are in the first of these columns that there is, and the dialog says when that isn't column 1. They're never in the last column.

1. The first column, if it has dates in order, either way up, even when "Year" follows.
2. A later column of dates in order under "Date". It isn't used if values come between it and the first column, or if the first column is times in order under a heading such as "Day".
3. The first column whose heading names a unit, such as "Year". If column 1 is times in order, such as row numbers, or is headed "Date" or "Time", it gives way to "Year", but not to "Steps" or "Years ago".
4. The first column, whatever it has.

The first row is headings in any of these cases:

1. In a table, its first cell is blank and the next row's isn't.
2. Its label names a time, as "Year" does.
3. Its label is neither blank nor a time, and the next row's is a time. Above school years, a label with a figure in it is taken for a mistyped one.
4. It has no time, and its value can't be read. A blank, or a word such as "n/a", doesn't count.

So `Second, 1` above `Minute, 60` is taken as headings, as is `Day 1,100`, and such a table needs a line of real ones. Whenever the played column's heading is a number, the dialog says that it took the first row as headings, even if it then refuses the table.

Until you choose a column, the first one after the times is played. Any that's headed just "Day", "Month", "Date", "Time (hours)" or the like is passed over, unless there's no other. A chosen column is kept by its place, and a name that came from a heading doesn't follow a change of column.

### Values

- A value may have 400 digits, and an exponent of ±400.
- A cell that's blank or can't be read is a missing value, but a wholly blank line in a table is only spacing.
- A number with a footnote or the like, as in `9,600[1]`, `2,400*` or `($3,100)`, is a missing value, and its thousands commas don't become separators.
- Long values are shown cut and not rounded, so that 1.9999 never shows as 2.

### Times

Times may be numbers, school years, or dates such as 2020-03 or 2020-03-01. They're cut to six decimal places, and 202012 is a plain number. Rows are placed by their times, so they needn't be evenly spaced, and a year that's left out isn't a missing value. A table whose newest row comes first is turned over.

**Units.** The page knows years, quarters, months, weeks, days, hours, minutes, seconds, generations, rounds, squares, folds and steps.

- If the heading names none of those, numbers that are all from 1000 to 3000 are years, even under "Time (s)". Any others are steps.
- In a heading such as "Million years" or "Thousands of years", the thousand, million or billion is part of the unit. It has to come just before the unit, so "Years (millions)" is years, and "Tens of millions of years" is millions.

**Times count down** if they're numbers, none is negative, and their heading's last word is "ago", "BP", "BC" or "BCE", in any case, with or without brackets. The largest is then the earliest, whichever way up the table is, and the dialog says so.

- Only the last word counts. "B.C.", "Years before present" and "Years ago (approx.)" count up, and labels such as "3000 BC" aren't times. "Year (negative is BC)" counts down if no year is negative.
- Under BC or BCE, 3000 is the year -3000, just as if that had been typed. No year 0 is skipped.
- Under "ago" or BP, a time is shown as the table has it, such as "3000 years ago", and never as negative. A unit that the page doesn't know is shown in the heading's words, as in "3 centuries ago" or "21 ka BP", though its rate is per step or year.
- BC and BP mean years unless the heading names another unit. Under BC, one that the page doesn't know is taken as years, as in "Century BC".

**School or financial years** are labels that are each a year and then the next, as in 2008-09, 2008/09, 2008–09, 2008-2009 or 1999-00. They have four digits and then two or four, with no spaces. Each is placed at the first of its two years and shown as typed, and the dialog says how it took them. That doesn't apply if their heading has the word "month" or "months".

**Labels that aren't times** are played in the order typed and evenly spaced, with a warning. They're shown as typed, even if they're numbers, and a blank one is "row 2", by its place in the whole series. Times are only labels if they're out of order or repeated, or if one has a footnote. A last row of "Total" also makes them labels, and is played.

### The sound

- The tone glides between rows, and the figures are those of the nearest row.
- A bell rings once in each listen, so playing a part again rings its bells again. Dragging rings nothing, and nor does winning back lost ground.
- Doublings that happen during a break ring as a quick roll when the tone returns. A bell that falls due during a roll waits its turn.
- A note or a break lasts at least 0.04 s, so that it can be heard. Those that come faster run together into a flutter, which may trail the picture by a tenth of a second.
- A listen pauses when its tab is hidden.

### Stretches

- Each stretch is as steady as you asked, to within 0.0003 of a percentage point.
- A stretch at 1% or more per unit of time, up or down, is said to grow or shrink. A gentler one holds level if it changes by less than 5% in all, or 2% when values have to be within 2% of steady.
- Growth is only called faster or slower than growth that runs straight into it, and that rises by at least that 5% or 2% in all.

### The chart

- The chart marks times between its ends, round ones where it can. If there's no round time, it marks the middle. The marks have no unit, since the ends give that, and a label of over 21 characters may be cut.
- The playhead shows its own time, between rows too. If two series don't share a clock, the marks and the playhead show the first one's times.
- A time between rows has the table's decimal mark. Between school years it's like "year 2008.5", and between labels that aren't times it's like "May +0.25". There the playhead rounds up to "June", where steady addition's bell says "May +1.00".

### Comparing two series

"Compare with" puts one series in each ear. They share a clock if they count time alike and overlap, before any period is cut. Otherwise each fills the whole listen.

- School years and years BC may share a clock with calendar years.
- A series under "ago" or BP only shares one with another that counts back in the same unit, or in the same words if the page doesn't know them. BP isn't moved to 1950, so it shares a clock with "Years ago".
- Other units that the page doesn't know share a clock, as "Time (h)" and "Time (min)" do.
- Two series whose labels aren't times share a clock, row for row.

### Steady addition

- Steady addition "to the same end" goes on past that end if the last rows aren't above zero.
- Its tone follows its line at every moment, from the starting value until the line reaches zero.
- It says what it adds or takes away, and has no stretches. Its bells are marked with the time that the line gets there, such as "year 1819.5".
- A steep line's first bells are a quicker roll, which is over in 0.4 s for up to 66 doublings in 30 s.
- A line that falls to zero halves without end. The spiral and the chart make room for ten halvings, which is all but a thousandth of its way, and show the rest at their bottom.

### Periods

A period is set by From and To, or by a stretch of the first series, and "Whole series" clears it. Both ends are included, an empty one is no limit, and neither need be a row's time or lie within the series.

- An end is a time as the page shows it, and From is the earlier. It may have its unit, as in "year 1800", or a time of day. Under BC it's negative, and under "ago" or BP it can't be. Among school years, 2011 means 2011/12.
- For dates or months, a year or a month stands for all of it. A month's row is at its first day, so From 2020-03-15 leaves March out.
- If the labels aren't times, an end is the first row with that label, which may be "row 2". Capitals only matter if they tell two labels apart. A stretch's button takes the stretch's own rows, even if earlier ones have the same labels.
- From and To are read when you press Enter or leave the field. They're refused if an end can't be read, if From is later than To, or if the first series can't be cut to them. The page says why, and the period stays as it was. What's refused stays in its field, so that both ends can be moved, one after the other.
- The period's rows fill the listen, and all that's heard and shown comes from them. They keep their unit, except that a short period of dates or months has its rates per day or month.
- If a second series on the same clock can't be cut to the period, the first plays alone. The page says when that happens, or when the second is played whole.

### Averages

"Average over" has Off, where it begins, and 2, 3, 4, 5, 7 and 12 rows. With 7, a row is played as the ordinary mean of its own value and those of the six rows before it, or of as many as there are. Rows count equally, however far apart they are.

- All that's heard, shown and saved comes from the averages, and the readout says so.
- A silent row isn't averaged, and shows what was typed. In later rows' means, a zero or a negative value counts like any other. A missing one is left out, and no earlier row takes its place. A mean that's zero or less is silent too.
- If no average would be above zero, the series is played as typed, and its readout says so.
- A series is cut before it's averaged. So a period's first row stays as it is, and a stretch that's made the period begins with other averages than it had.
- A second series is averaged over its own rows. Steady addition goes through the first series' averages, and isn't averaged itself.

### What a choice changes

- Changing the period or "Average over" stops the listen and goes back to the start. Neither changes the kept series.
- Both are cleared by a reload, or by listening to another series, such as a newly saved copy of an example.
- Changing a pasted series' text, column or decimal mark clears just the period. Renaming it keeps both, and so do the other choices.

## The code

Each name below is a .stet file in site/src. The first five groups have no vars or views.

| Job | Files |
|-|-|
| The rules | height, melody, bells, corners, stretches, average, addition, score, line, series, and track and voices, which state the main claims |
| Cutting text into cells | sheet, which lists the layouts, and cells, quotes, commas, typed_table, spaced_table |
| Reading a series or a period | source, columns, heading, labels, school_year, number, ends, examples |
| Time, and words | time_kind, timeline (with its proofs in proofs/timeline), time_words, wording |
| Sound and geometry | tone, chime, synth, recording, helix, chart_layout, chart_times |
| State | library, program, player, speaker |
| Views | app, choices, transport, stage, spiral, readout, chart, period_fields, stretch_table, editor, preview, row_list, download, guide, keys |

The .tests files beside them share helpers.tests, ear.tests and strikes.tests, and worked_examples.tests runs the example above. test/real_browser.mjs runs the checks in test/real_browser/.

Of Stet's own parts, the page uses the look, icons, dialog, shortcuts, uploads and extra/data_table. It leaves out menus and combobox, since its short lists of plain text suit a `<select>`. It leaves out extra/zoomable, since dragging the chart moves the playhead, and the spiral scrolls by itself. It leaves out range_slider, since a period's ends are typed, and needn't lie within the series. It leaves out toasts, since each message belongs beside its field for as long as it's true.
