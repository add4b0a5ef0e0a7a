// The fields that choose a period, and what came of them.
import ./ends { End, Ends, Refusal }
import ./player
import ./program
import ./series { Series }
import ./timeline { Period }
import ./voices { Partner }

fn choose(new_ends: Ends) {
  before = program.period
  program.set_ends(new_ends)
  if program.period != before { player.rewind() }
}

// These are rows of the first series, as it's being played. The button that was pressed may go
// with its row, so the focus moves to the period.
pub fn choose_rows(first: Size, last: Size) {
  series = program.tracks[0].series
  choose(Ends { from: End.at_row(first, series), to: End.at_row(last, series) })
  Window.focus("period")
}

pub view PeriodFields() {
  live (typed, whole) = (program.typed_ends, program.whole_lead)

  // An end is only read once it's finished, since 1, 18 and 180 are on the way to 1800.
  <div id="period" class="period" role="group" aria-label="Period" tabindex="-1">
    <div class="fields">
      <EndField
        label="From"
        text={@typed.from.text}
        on.finish={choose(Ends { ..program.typed_ends, from: End.read(value, @whole) })}
      />
      <EndField
        label="To"
        text={@typed.to.text}
        on.finish={choose(Ends { ..program.typed_ends, to: End.read(value, @whole) })}
      />
      <button on.click={choose(Ends {})}>"Whole series"</button>
    </div>
    <p role="status">
      if program.refusal is some(refusal) {
        <span class="refusal warning">"{refusal.message()} {advice(refusal, @whole)}"</span>
        " "
      }
      <span class="kept muted">{rows_kept(program.tracks[0].series, @whole)}</span>
      if program.period != Period {} and program.partner is some(partner) {
        " "
        <PartnerNote partner={partner}/>
      }
    </p>
  </div>
}

view EndField(label: Str, text: Str, on.finish: Text) {
  <label>
    {label}
    <input
      autocomplete="off"
      spellcheck="false"
      enterkeyhint="done"
      value={text}
      on.change={on.finish(value)}
    />
  </label>
}

view PartnerNote(partner: Partner) {
  match partner {
    :cut(series) => <span class="partner muted">
      "{series.name} has {series.labels.size.with_commas()} rows in this period."
    </span>
    :whole(series) => <span class="partner muted">
      "{series.name} doesn’t share this clock, so it’s played whole."
    </span>
    :left_out(name, shortfall) => <span class="partner warning">
      "{name} has {shortfall.lack} in this period, so the first series plays alone."
    </span>
  }
}

fn advice(refusal: Refusal, series: Series) -> Text {
  kind = if series.timeline.kind == :names { "a row’s label" } else { "a time" }
  match refusal {
    :unreadable_from | :unreadable_to => "Type {kind}, such as “{series.labels[1]}”."
    :backwards if series.timeline.kind.counts_back() =>
      "These times count down, so From is the larger."
    else => "Nothing has changed."
  }
}

fn rows_kept(kept: Series, whole: Series) -> Text {
  rows = kept.labels.size
  "Playing {rows.with_commas()} of {whole.labels.size.with_commas()} rows, {kept.range_text(0, rows - 1)}."
}
