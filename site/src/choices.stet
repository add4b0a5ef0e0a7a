// The menus of what to hear.
import ./average { Rows }
import ./editor
import ./examples { Example }
import ./library
import ./player
import ./program { Choice }
import ./series { Addition }

data Entry { key id: Text, title: Text, choice: Choice }

const example_entries =
  Example.all.map(it => Entry { id: it.name, title: it.title, choice: :example(it) })

const addition_entries =
  Addition.all.map(it => Entry { id: it.name, title: it.title, choice: :addition(it) })

const rows_on_offer = [2, 3, 4, 5, 7, 12]

live own_entries =
  library.all.map(it => Entry { id: it.id, title: it.source.name, choice: :own(it.id) })

live entries = example_entries + addition_entries + @own_entries

fn id_of(choice: Choice) -> Text { @entries.first_where(it => it.choice == choice)?.id else "" }

fn choice_of(id: Str) -> Choice {
  @entries.first_where(it => it.id == id)?.choice else :nothing
}

pub fn start_over(lead: Choice, second: Choice) {
  player.rewind()
  program.choose(lead, second)
}

fn pick_lead(id: Str) {
  if not editor.open_if_refused(id) { start_over(choice_of(id), program.second) }
}

fn pick_second(id: Str) {
  if not editor.open_if_refused(id) { start_over(program.lead, choice_of(id)) }
}

fn pick_average(rows: Rows) {
  player.rewind()
  program.set_averaged_rows(rows)
}

pub view Choices() {
  <div class="menus">
    <label>
      "Listen to"
      <select value={id_of(program.lead)} on.change={pick_lead(value)}>
        <Options label="Yours" items={@own_entries}/>
        <Options label="Examples" items={example_entries}/>
      </select>
    </label>
    <label>
      "Compare with"
      <select value={id_of(program.second)} on.change={pick_second(value)}>
        <option value="">"Nothing"</option>
        <Options label="What if it only added?" items={addition_entries}/>
        <Options label="Yours" items={@own_entries}/>
        <Options label="Examples" items={example_entries}/>
      </select>
    </label>
    <div class="adjustments">
      <label>
        "Average over"
        <select value={program.averaged_rows} on.change={pick_average(value)}>
          <option value="1">"Off"</option>
          for rows in rows_on_offer { <option value="{rows}">"{rows} rows"</option> }
        </select>
      </label>
      <label>
        "Multiply by"
        <input
          placeholder="1"
          maxlength="20"
          autocomplete="off"
          value={program.factor_text}
          on.input={program.set_factor(value)}
        />
      </label>
      <p class="story muted">{story()} " " <FactorNote/></p>
    </div>
  </div>
}

view FactorNote() {
  <span role="status">
    if program.factor is some(factor) {
      <span class="success">
        "Every value is multiplied by {factor.shown()}, and the sound is the same."
      </span>
    } else if not program.factor_text.is_blank() {
      <span class="warning">"To multiply, type a number above zero, such as 1000 or 0.3."</span>
    }
  </span>
}

view Options(label: Str, items: [Entry]) {
  if not items.is_empty() {
    <optgroup label={label}>
      for entry in items { <option value={entry.id}>{entry.title}</option> }
    </optgroup>
  }
}

fn story() -> Text {
  match program.second {
    :nothing => if program.lead is :example(example) {
      example.story
    } else {
      "Your series never leaves this browser."
    }
    :addition(_) if program.tracks.size < 2 => "Steady addition needs two values above zero."
    :addition(:same_end) =>
      "The second voice goes from the same start to the same end by adding at a steady rate."
    :addition(:first_pace) =>
      "The second voice takes the same first step, and then keeps adding at that rate."
    _ if program.tracks.size < 2 =>
      "These two share a clock, but only the first can be played in the period that’s chosen."
    _ if program.shared_span is none =>
      "These two are timed differently, so each is stretched to fill the listen."
    else => "These two share a clock. Each counts doublings from its own starting value."
  }
}
