# Reviews

## 2027-01-08, at fb7c758

I read all the code, and tried the built page in Chromium. In what follows, ` / ` stands for a new line and `⇥` for a tab.

- **Compared with a separate model:** 400 random pairs of series, with gaps, zeros and negatives, in years, dates, months, school years, BC and "ago", under averaging, periods, multiplying and steady addition. Every value and count of bells agreed.
- **Measured the bells in saved files** for the ticket's cases 1, 4 and 7. They were on time, and multiplying left the bytes as they were.
- **Tried the limits:** 5,000 and 5,001 rows, values from 1e-400 to 1e400, the years 0000 to 9999, and times a millionth apart. Nothing failed, or took over 5 s.
- **Tried** about 40 oddly written tables, editing and deleting in two tabs, filling the browser's storage (the page says so, and loses nothing older), and typing while it plays. Nobody listened.

### Bugs, worst first

**1. A table with mostly blank labels freezes the page, and 200 rows crash the tab.**

- Input: paste `Town⇥People / Bellwether⇥100 / ⇥200 / ⇥300` and so on, with the name in the first row alone, as a spreadsheet copies a merged cell. Press "Use this series".
- Right answer: it's ready at once, as the dialog accepts it and it's far below 5,000 rows. With the name in every row, 200 rows take 0.3 s.
- What happened: the page froze for 10 s with 10 rows, 22 s with 20 and 58 s with 50. With 20 rows, typing a digit in "Multiply by" or changing "Average over" froze it for another 18 s. With 200 rows the tab crashed after 73 s. The series had been kept, and choosing it crashed the tab again, so its Delete button can't be reached.
- Short tables with every label filled in also stall: 1 s for `May, 100 / June, 300`, and 2 s for four rows with labels such as "Before the railway was built".

**2. One unreadable cell in a column of numbers with commas changes all the other values.**

- Input: `1,200 / 2,400 / 4,800 / 9,600[1] / 19,200`. An accountant's `($3,100)` among `$1,200 / $2,400` does the same, and so does `2,400*`.
- Right answer: 1,200, 2,400, 4,800, a missing value and 19,200, with four bells. README.md says that a cell that can't be read is a missing value, and the same column without its commas is played that way.
- What happened: it played 200, 400, 800, a missing value and 200, at steps 1, 2, 4, 9 and 19, with two bells. The dialog lists those rows, but its only warning is that "600[1]" couldn't be read.

**3. Dates in the first column are thrown away if a "Day" or "Month" column follows, so growth can play as decline.**

- Input: `Date,Day,Cases / 2020-03-09,Mon,80 / 2020-03-04,Wed,40 / 2020-03-03,Tue,20 / 2020-03-02,Mon,10`.
- Right answer: it rises from 10 to 80 by its dates, with three bells, as it does without the Day column. README.md says that rows are placed by a first column of dates, and that the times come later only "if the first column has something else".
- What happened: it fell from 80 to 10 with no bell, as "Mon to Mon, Shrinks, −50.0% per step", and From refused a date. The dialog says that it took the times from column 2 and that they aren't times, but has no way to choose the dates.
- Likewise, `Date,Month,Sales / 2020-01-15,1,100 / 2021-02-15,2,200 / 2024-03-15,3,400` "doubles every month", though it doubles twice in over four years. A test expects `Date,Year,Hares` to use its years, so that case is deliberate, though README.md doesn't give it.

### For the owner to decide

README.md names the first four. Each could give a class the wrong idea.

- **Should an average fill a weekend of zeros?** Four weeks of 100, 100, 100, 100, 100, 0, 0, over 7 rows, still break every weekend, and have four stretches. The ticket's "ordinary mean" would give one level tone from day 7, but SPEC.md says that a zero breaks the tone.
- **Should a period keep the averages that it had?** In the ticket's case 3, days 7 to 28 hold level at 80. Press that stretch's "Use as the period", and it starts at 30, "Grows +117% per day", and rings a bell.
- **Should an average start afresh after a loss?** `-100 / 101 / 101 / 101` has no bell. Over 2 rows it starts at 0.5, and rings seven.
- **Should "B.C." and "Years ago (approx.)" count down?** `Year (B.C.),People / 3000,100 / 2000,200 / 1000,400` is turned over and plays as a decline. The dialog says only that the newest row came first.
- **Should a name that came from a heading follow the column?** Paste `Year, People, Cars` with no name, edit it and choose Cars. The cars are then played under the name "People".
