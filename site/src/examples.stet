// The series that come with the page. All are invented, and each is text, as if it had been pasted.
import big { Integer }
import ./source { Source }

pub table Example | title: Str                 | story: Str {
  town            | "The town of Bellwether"   | "An invented town. The railway comes in 1850, a fire takes the records, the mill closes, and then people come back."
  rice            | "Rice on a chessboard"     | "One grain, then two, then four. The tone seems to climb 63 octaves, and ends on the very sound that it began with."
  bread           | "The price of bread"       | "An invented hyperinflation. The doublings come closer and closer, until a reform stops them."
  yeast           | "Yeast in a jar"           | "An invented culture doubles like clockwork, and then settles as the sugar runs out."
  outbreak        | "An outbreak in two waves" | "An invented fever. The second wave rings no bell until it reaches a doubling that the first one didn’t."
  profits         | "A start-up’s profits"     | "An invented firm. A loss or a zero has no place on the spiral, so the tone breaks until the profits return."
  savings         | "Savings at 5% a year"     | "A forgotten deposit of 100, made in 1800. Steady percentage growth rings its bells evenly, about 14 years apart."
}

pub fn Example.source(self) -> Source {
  text = match self {
    :town => tabulate("Year\tPeople", 1800, 2020, town, every_nth: 2)
    :rice => tabulate("Square\tGrains", 1, 64, square => "{Integer.from_int(2).pow(square - 1)}")
    :bread => tabulate("Week\tPrice", 0, 104, bread)
    :yeast => tabulate("Hour\tCells", 0, 48, yeast)
    :outbreak => tabulate("Day\tNew cases", 0, 150, outbreak)
    :profits => tabulate("Month\tProfit", 1, 72, profit)
    :savings => tabulate("Year\tBalance", 1800, 2020, savings, every_nth: 2)
  }

  Source { name: @title, text }
}

fn tabulate(
  headings: Str,
  first: Int,
  last: Int,
  value: fn(Int) -> Text,
  every_nth: Int = 1,
) -> Text {
  var text = Text(headings)
  for time in first..=last by every_nth { text.add("\n{time}\t{value(time)}") }
  text
}

// Each era is the times at which it begins and ends, and its percentage growth per unit of time.
fn grown(start: F64, eras: [(Int, Int, F64)], time: Int) -> F64 {
  var value = start
  for (from, to, percent) in eras {
    value *= (1.0 + percent / 100.0).powi(time.clamp(from, to) - from)
  }

  // Real counts are never quite smooth.
  age = F64(time - eras[0].0)
  value * (1.0 + 0.012 * (age * 0.41).sin() + 0.006 * (age * 0.93).sin())
}

const town_eras: List<(Int, Int, F64)> = [
  (1800, 1850, 2.9), (1850, 1884, 12.0), (1884, 1920, 3.0), (1950, 1976, -5.0), (1976, 2020, 6.0),
]

fn town(year: Int) -> Text {
  if 1914 < year < 1924 { "" } else { grown(40.0, town_eras, year).to_fixed(0) }
}

fn bread(week: Int) -> Text {
  (2.0 * (F64(min(week, 92)) / 27.0).expm1().exp2()).to_fixed(2)
}

fn yeast(hour: Int) -> Text {
  (600_000.0 / (1.0 + 2_999.0 * (-F64(hour) / 2.5).exp2())).to_fixed(0)
}

fn outbreak(day: Int) -> Text {
  grown(20.0, [(0, 35, 14.0), (45, 80, -8.0), (80, 120, 13.0), (126, 150, -12.0)], day).to_fixed(0)
}

fn profit(month: Int) -> Text {
  if month < 5 { return "{(month - 4) * 900}" }
  if 33 <= month <= 40 { return "{(month - 33) * (month - 40) * 1_500}" }
  grown(250.0, [(5, 26, 22.0), (26, 33, -25.0), (40, 58, 26.0), (58, 72, 5.0)], month).to_fixed(0)
}

fn savings(year: Int) -> Text { (100.0 * (1.05).powi(year - 1800)).to_fixed(2) }
