// A school or financial year, such as 2008-09, 2008/09, 2008–2009 or 1999-00.
import ./heading { mentions_months }

// It's placed at the `first` of its two years. It's short if the second has only two digits.
pub data SchoolYear { first: Int, dash: Text, is_short: Bool }

pub fn SchoolYear.read(label: Str) -> SchoolYear? {
  plain = label.replace("/", "-").replace("–", "-")
  (start, some(end)) = plain.cut('-') else return none
  if start.size != 4 { return none }
  (first, is_short) = (try start.parse_digits(10), end.size == 2)
  if end != year_after(first, is_short) { return none }
  SchoolYear { first, dash: label.bytes[4..label.size - end.size].utf8_lossy(), is_short }
}

fn year_after(year: Int, is_short: Bool) -> Text {
  if is_short { ((year + 1) % 100).zero_pad(2) } else { (year + 1).zero_pad(4) }
}

// The school year that begins in `year`, written as this one is.
pub fn SchoolYear.label_for(self, year: Int) -> Text {
  "{year.zero_pad(4)}{@dash}{year_after(year, @is_short)}"
}

// One label can't settle this, since 2008-09 is also a month.
pub fn are_school_years(labels: [Text], heading: Str) -> Bool {
  labels.all(label => SchoolYear.read(label) is not none) and not mentions_months(heading)
}
