// Reads a column of labels, as times if it can.
import ./columns { is_blank }
import ./number { DecimalMark }
import ./timeline { Timeline }

// The labels as they're shown, and their times. Both are in the order of play, which is the reverse
// of the table's if its newest row came first.
pub data Labels { shown: List<Text>, timeline: Timeline, is_reversed: Bool = false }

pub fn Labels.read(typed: [Text], heading: Str, mark: DecimalMark) -> Labels {
  as_typed = Timeline.read(typed, heading, mark)
  in_order = if as_typed is none { typed.reversed() } else { typed.list() }
  timeline = as_typed else Timeline.read(in_order, heading, mark) else return names(typed)
  shown = in_order.map(label => timeline.label_for(label, mark))
  Labels { shown, timeline, is_reversed: as_typed is none }
}

fn names(typed: [Text]) -> Labels {
  shown = List.filled_by(typed.size, row => if is_blank(typed[row]) {
    "row {row + 1}"
  } else {
    typed[row]
  })

  Labels { shown, timeline: Timeline.even(typed.size, :names) }
}

// A single column's rows are numbered steps.
pub fn Labels.numbered(rows: Size) -> Labels {
  Labels { shown: List.filled_by(rows, row => "{row + 1}"), timeline: Timeline.even(rows, :times) }
}
