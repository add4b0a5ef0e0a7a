// The dialog in which a series is pasted or changed.
import icons { Icon }
import page
import uploads
import widgets/dialog
import ./choices
import ./library
import ./player
import ./preview { Preview }
import ./program
import ./row_list { RowList }
import ./source { Source }

const largest_file_bytes = 2_000_000

var is_open = false
var draft = Source {}
var saved_id: Text? = none
var file_problem: Text? = none

live outcome = preview.try_reading(@draft)
live table = @draft.table()

fn open(source: Source, id: Text?) {
  player.pause()
  (@draft, @saved_id, @file_problem, @is_open) = (source, id, none, true)
}

// An example is never changed. Saving it makes a copy.
fn open_current() {
  source = program.source_for(program.lead) else return
  if program.lead is :own(id) {
    open(source, id)
  } else {
    open(Source { ..source, name: "{source.name} (my copy)" }, none)
  }
}

// A kept series is read afresh from its text, which an earlier page may have read less strictly. If
// it's refused now, this opens it to be mended or deleted, and returns true.
pub fn open_if_refused(id: Text) -> Bool {
  source = library.find(id) else return false
  is_refused = preview.try_reading(source) is :refused(_)
  if is_refused { open(source, id) }
  is_refused
}

fn save() {
  :read(reading) = @outcome else return
  id = @saved_id else page.uuid()
  library.save(id, Source { ..@draft, name: reading.series.name })
  choices.start_over(:own(id), program.second)
  @is_open = false
}

fn delete(id: Text) {
  if not await dialog.confirm(
    "Delete this series?",
    accept: "Yes, delete it",
    is_destructive: true,
  ) {
    return
  }

  player.rewind()
  library.remove(id)
  @is_open = false
}

action read_file(files: List<File>) {
  restart if running

  file = files.first() else return
  @file_problem = none
  if Files.size(file) > largest_file_bytes {
    @file_problem = "That file is over 2 MB. Paste just the columns that you need."
  } else if await Files.read_text(file) is some(text) {
    @draft.text = text
  } else {
    @file_problem = "That file isn’t text. Save it as CSV, or copy and paste its cells."
  }
}

pub view EditorButtons() {
  <button on.click={open(Source {}, none)}>
    <Icon name={icons.clipboard_paste}/>"Paste a series"
  </button>
  <button class="ghost" on.click={open_current()}>
    <Icon name={icons.pencil}/>"Edit this one"
  </button>
  if @is_open { <Editor/> }
  <dialog.ConfirmDialog/>
}

// An AlertDialog ignores a click outside, which would otherwise lose what was typed.
view Editor() {
  <dialog.AlertDialog class="editor" aria-label="Your series" on.close={@is_open = false}>
    <form on.submit={save()}>
      <h2>"Your series"</h2>
      <div class="halves">
        <div class="stack"><Values/><ColumnChoice/></div>
        <div class="stack">
          <div class="preview" role="status">
            if @file_problem is some(problem) { <p class="danger">{problem}</p> }
            if not @draft.text.is_blank() { <Preview outcome={@outcome}/> }
          </div>
          if @outcome is :read(reading) {
            <RowList reading={reading}/>
          } else if @draft.text.is_blank() {
            <p class="muted wide-only">"Each row will be listed here, as it’ll be played."</p>
          }
        </div>
      </div>
      <label>"Name" <input maxlength="60" placeholder="Optional" value={edit @draft.name}/></label>
      <footer>
        if @saved_id is some(id) {
          <button type="button" class="ghost danger delete" on.click={await delete(id)}>
            "Delete"
          </button>
        }
        <button type="button" on.click={@is_open = false}>"Cancel"</button>
        <button class="primary" disabled={@outcome is :refused(_)}>"Use this series"</button>
      </footer>
    </form>
  </dialog.AlertDialog>
}

view Values() {
  <uploads.DropZone class="drop" on.files={read_file(value)}>
    <p class="muted">
      "Paste a column of values, or a column of years or dates and then the values."
    </p>
    // A spreadsheet may copy a picture along with its cells, so pastes are kept from the drop zone.
    <textarea
      aria-label="Values"
      autofocus
      spellcheck="false"
      placeholder={"Year, People\n1800, 40\n1850, 170\n1900, 12500"}
      value={edit @draft.text}
      on.input={@file_problem = none}
      on.paste={event.stop_propagation()}
    ></textarea>
    <div class="row">
      <uploads.FileButton
        class="small"
        accept=".csv,.tsv,.txt"
        multiple={false}
        on.files={read_file(value)}
      >
        "Open a CSV file"
      </uploads.FileButton>
      <label class="end">
        <input type="checkbox" checked={edit @draft.has_decimal_comma}/>"Decimal commas, as in 1,5"
      </label>
    </div>
  </uploads.DropZone>
}

view ColumnChoice() {
  if @table.headings.size - @table.first_playable > 1 {
    <label>
      "Column to play"
      <select value={@table.value_column} on.change={@draft.column = value}>
        for column in @table.first_playable..@table.headings.size {
          heading = @table.headings[column]
          <option value="{column}">
            {if heading == "" { "Column {column + 1}" } else { heading }}
          </option>
        }
      </select>
    </label>
  }
}
