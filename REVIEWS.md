# Reviews

## 2027-01-08, at fb7c758

I read all the code, and tried the built page in Chromium. In what follows, ` / ` stands for a new line and `⇥` for a tab.

- **Compared with a separate model:** 400 random pairs of series, with gaps, zeros and negatives, in years, dates, months, school years, BC and "ago", under averaging, periods, multiplying and steady addition. Every value and count of bells agreed.
- **Measured the bells in saved files** for the ticket's cases 1, 4 and 7. They were on time, and multiplying left the bytes as they were.
- **Tried the limits:** 5,000 and 5,001 rows, values from 1e-400 to 1e400, the years 0000 to 9999, and times a millionth apart. Nothing failed, or took over 5 s.
- **Tried** about 40 oddly written tables, editing and deleting in two tabs, filling the browser's storage (the page says so, and loses nothing older), and typing while it plays. Nobody listened.

### Bugs, worst first

**1. A table with mostly blank labels freezes the page, and 200 rows crash the tab.**

- Input: paste `Town⇥People / Bellwether⇥100 / ⇥200 / ⇥300` and so on, with the name in the first row alone, as a spreadsheet copies a merged cell. Press "Use this series".
- Right answer: it's ready at once, as the dialog accepts it and it's far below 5,000 rows. With the name in every row, 200 rows take 0.3 s.
- What happened: the page froze for 10 s with 10 rows, 22 s with 20 and 58 s with 50. With 20 rows, typing a digit in "Multiply by" or changing "Average over" froze it for another 18 s. With 200 rows the tab crashed after 73 s. The series had been kept, and choosing it crashed the tab again, so its Delete button can't be reached.
- Short tables with every label filled in also stall: 1 s for `May, 100 / June, 300`, and 2 s for four rows with labels such as "Before the railway was built".

**2. One unreadable cell in a column of numbers with commas changes all the other values.**

- Input: `1,200 / 2,400 / 4,800 / 9,600[1] / 19,200`. An accountant's `($3,100)` among `$1,200 / $2,400` does the same, and so does `2,400*`.
- Right answer: 1,200, 2,400, 4,800, a missing value and 19,200, with four bells. README.md says that a cell that can't be read is a missing value, and the same column without its commas is played that way.
- What happened: it played 200, 400, 800, a missing value and 200, at steps 1, 2, 4, 9 and 19, with two bells. The dialog lists those rows, but its only warning is that "600[1]" couldn't be read.

**3. Dates in the first column are thrown away if a "Day" or "Month" column follows, so growth can play as decline.**

- Input: `Date,Day,Cases / 2020-03-09,Mon,80 / 2020-03-04,Wed,40 / 2020-03-03,Tue,20 / 2020-03-02,Mon,10`.
- Right answer: it rises from 10 to 80 by its dates, with three bells, as it does without the Day column. README.md says that rows are placed by a first column of dates, and that the times come later only "if the first column has something else".
- What happened: it fell from 80 to 10 with no bell, as "Mon to Mon, Shrinks, −50.0% per step", and From refused a date. The dialog says that it took the times from column 2 and that they aren't times, but has no way to choose the dates.
- Likewise, `Date,Month,Sales / 2020-01-15,1,100 / 2021-02-15,2,200 / 2024-03-15,3,400` "doubles every month", though it doubles twice in over four years. A test expects `Date,Year,Hares` to use its years, so that case is deliberate, though README.md doesn't give it.

### For the owner to decide

README.md names the first four. Each could give a class the wrong idea.

- **Should an average fill a weekend of zeros?** Four weeks of 100, 100, 100, 100, 100, 0, 0, over 7 rows, still break every weekend, and have four stretches. The ticket's "ordinary mean" would give one level tone from day 7, but SPEC.md says that a zero breaks the tone.
- **Should a period keep the averages that it had?** In the ticket's case 3, days 7 to 28 hold level at 80. Press that stretch's "Use as the period", and it starts at 30, "Grows +117% per day", and rings a bell.
- **Should an average start afresh after a loss?** `-100 / 101 / 101 / 101` has no bell. Over 2 rows it starts at 0.5, and rings seven.
- **Should "B.C." and "Years ago (approx.)" count down?** `Year (B.C.),People / 3000,100 / 2000,200 / 1000,400` is turned over and plays as a decline. The dialog says only that the newest row came first.
- **Should a name that came from a heading follow the column?** Paste `Year, People, Cars` with no name, edit it and choose Cars. The cars are then played under the name "People".

## 2027-01-08, a second review, at d539d10

I read the code, and tried the built page in Chromium where the review above didn't. The code is the same, so its three bugs are still open, and none is repeated here.

- **Recorded the live sound,** and counted its bells. Averaging's cases 1 and 5 rang within 0.1 s of their times. No bell was lost or repeated in the rice's 63, across 20 pauses, or when Length, "Multiply by" and steadiness changed during a listen. A stretch rang only its own, and dragging rang none. One bad row in 5,000 broke the tone. Nobody listened.
- **Made 5,000 random moves** among series of ten kinds: comparing, averaging, cutting, dragging, muting and playing. Nothing panicked.
- **Tried** real keys and clicks, Escape while deleting, the stretch table's pages, a phone's width, and changing the series while a 120 s sound is saved. I found no bug there.
- **Tried** files in three encodings, a table of 1.5 MB, 120,000 rows (refused in 6 s), and about 70 more oddly written tables. All the bugs below are in how a table is read.

### Bugs, worst first

**1. Ditto marks lose rows without a warning, if another cell is in quotes.**

- Input: `Year⇥People⇥Source / 1800⇥100⇥"Census" / 1850⇥200⇥" / 1900⇥0⇥" / 1950⇥400⇥" / 2000⇥800⇥"`. A typed table does the same with `1800, 100, "Census, 1801"`, where README.md asks for the quotes.
- Right answer: five rows, a break at 1900 and three bells, as it gives with no quotes around Census. SPEC.md says that a zero breaks the tone, and that no stretch crosses it.
- What happened: the dialog said "3 rows", with no warning, and 1900 and 2000 were gone. There were two bells, and one stretch, "1850 to 1950, Grows slower", ran across the zero.

**2. Dates are ignored after a row's number or a place's name, if their heading is "Date". Growth can then play as decline.**

- Input: `,Date,Cases / 0,2020-03-09,80 / 1,2020-03-02,20 / 2,2020-03-01,10`. It's first refused as having "nothing to hear", so choose Cases under "Column to play". Or begin each row with a country, under `Country,Date,Cases`.
- Right answer: it rises from 10 to 80 by its dates, with three bells, as it does under `Country,Day,Cases`. README.md says that the times may come after a place's name or a row's number, "under a heading such as 'Year'".
- What happened: it fell from 80 to 10, evenly spaced, with no bell. With row numbers there was no warning. With a country it said that the labels aren't times. The dates can't be chosen as the times.

**3. Minutes and hours are played on one clock, as if they were the same unit.**

- Input: listen to `Time (h),Slow / 0,10 / 1,20 / 2,40`, and compare it with `Time (min),Fast / 0,10 / 60,40 / 120,160`. Both last two hours.
- Right answer: each fills the listen, as they do under "Time (hours)" and "Time (minutes)". README.md says that two series share a clock only if they count time alike.
- What happened: the page said "These two share a clock". Slow rang both its bells and ended in the first 0.5 s of 30, at "+100% per step" beside Fast's "+2.3% per step". So the slower one sounds 30 times as fast. "Decade" and "Century" share a clock too.

**4. The first row is taken for the wrong thing, which changes the starting value.** In each of these, the only warning is that the labels aren't times.

- Input: `⇥2019⇥2020 / Jan⇥10⇥15 / Feb⇥20⇥30 / Mar⇥40⇥60`, a spreadsheet with an empty corner cell. It should play 10, 20 and 40 with two bells, as it does with "Month" in the corner. It started at a value of 2,019, fell by 99.5%, and rang none.
- Input: `Second, 1 / Minute, 60 / Hour, 3600 / Day, 86400`. It should have four rows and 16 bells, or else say that it dropped one, since README.md says that it "warns if a first row that it took as headings may hold a value". It started at 60, and had 10 bells.
- Input: `Day 1,100 / Day 2,200 / Day 3,400 / Day 4,800`, a CSV file with no headings. It should play 100 to 800 with three bells, and it's read that way if the last value is 1600. It dropped the first row, and played 2,200, 3,400 and 4,800, with one bell.

**5. In a table with only spaces, dates can't have two columns of values.**

- Input: `Date Cases Deaths / 2020-03-09 80 8 / 2020-03-02 20 2 / 2020-03-01 10 1`.
- Right answer: Cases rises by its dates with three bells, as it does without the Deaths column. README.md gives this limit only for labels that are words or school years.
- What happened: it played Deaths, falling from 8 to 1, under labels such as "2020-03-09 80". It warned that the labels aren't times, and offered no choice of column.

### For the owner to decide

- **Should steady addition "to the same end" stop there?** With `Year,Sales / 2020,100 / 2021,200 / 2022,400` and blank values for 2023 to 2026, it goes on to 1,000, and rings three bells to the series' two. The page still says that it "goes from the same start to the same end".
- **Should 202012 and 20200301 be read as a month and a date?** They're plain numbers, with no warning. `Month,Sales / 202011,100 / 202012,200 / 202101,400` says that the second doubling took 89 months.
- **Should a unit be guessed against its heading?** `Time (s),Cells / 1200,10 / 1800,20 / 2400,40` "doubles every 600 years". Under "Hundreds of years", 1, 2 and 3 are single years.
- **Should a last row such as "Total" cost a table its times?** `Year,People / 2000,400 / 1900,200 / 1800,100 / Total,700` plays backwards, and then plays the total. It does warn that the labels aren't times.
- **Should a CSV file in Windows' own encoding open?** One with a "£" or "São Paulo" in it gets "That file isn't text. Save it as CSV", though it is one. So does a UTF-16 text file.
- **Should a short stretch of real growth be called level?** In `Year,Savings / 2000,100 / 2001,104 / 2002, / 2003,112.5 / 2004,117`, both stretches read "Holds level, +4.0% per year, hardly changes".
- **Should the chosen column follow its heading?** Keep the Cars of `Year,People,Cars`, and then paste in its place `Year,People,Horses,Cars`. The dialog moves to Horses, and keeps the name "Cars".
