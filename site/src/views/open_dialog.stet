// Takes a table, and shows how it was read before it replaces the one that's open.
import csv
import uploads
import widgets/dialog
import ../commands { Start }
import ../reading/pasted { Pasted }
import ../rules/cell { Cell }
import ../rules/report { Report }
import ../rules/sheet { Refusal, Sheet, max_cells }
import ../work

const max_file_bytes = 5_000_000
const preview_rows = 7
const preview_columns = 7

type Outcome = waiting | ready(Report) | refused(Text)

// The dialog is open while there's something here.
var incoming: Pasted? = none
var file_problem: Text? = none

pub fn offer(pasted: Pasted) {
  @incoming = pasted
  @file_problem = none
}

pub action offer_file(file: File) {
  restart if running

  name = Files.name(file)
  text: Text? = if Files.size(file) <= max_file_bytes { await Files.read_text(file) } else { none }
  offer(Pasted { text: text else "", title: name.cut_last('.').0 })
  if text is none {
    @file_problem =
      "{name} isn’t UTF-8 text of up to 5 MB. Open it in a spreadsheet, and copy its cells."
  }
}

fn close() {
  offer_file.stop()
  @incoming = none
}

fn read(pasted: Pasted) -> Outcome {
  report = pasted.report() catch problem {
    return match problem {
      Refusal(:empty) => :waiting
      Refusal(:too_large) =>
        :refused("That’s more than {max_cells.with_commas()} cells. Paste a part at a time.")
      csv.ParseError(error) => :refused("Line {error.line} can’t be read: {error.kind.message()}.")
    }
  }

  :ready(report)
}

pub view OpenDialog() {
  live outcome: Outcome = match @file_problem {
    some(problem) => :refused(problem)
    none => read(@incoming else Pasted {})
  }

  live text = @incoming?.editable_text() else ""

  pasted = @incoming else return

  <dialog.Dialog class="open" aria-label="Paste a table" on.close={close()}>
    <div class="stack">
      <h2>"Paste a table"</h2>
      <textarea
        aria-label="Your table’s text"
        placeholder="Copy cells from a spreadsheet or a web page, with their footnotes, and paste them here."
        wrap="off"
        spellcheck="false"
        autofocus
        value={@text}
        on.input={offer(Pasted { text: value, title: pasted.title })}
        on.paste={paste_in_field(event, @text, pasted.title)}
      ></textarea>
      if pasted.has_nested_tables() {
        <p class="alert warning" role="alert">
          "One table is inside another, so only their plain text was read. In it, 120¹ becomes 1201, and indents may be lost. If you can, copy just the inner table."
        </p>
      }
      match @outcome {
        :waiting => <p class="muted">"It stays in this browser. Nothing is sent anywhere."</p>
        :ready(report) => <Preview sheet={report.sheet}/>
        :refused(why) => <p class="alert danger" role="alert">{why}</p>
      }
      <div class="row">
        <uploads.FileButton
          accept=".csv,.tsv,.txt"
          multiple={false}
          on.files={for file in value { offer_file(file) }}
        >
          "Open a CSV file"
        </uploads.FileButton>
        <button class="ghost end" on.click={close()}>"Cancel"</button>
        if @outcome is :ready(report) { <StartButtons report={report}/> }
      </div>
    </div>
  </dialog.Dialog>
}

// A table's HTML is read wherever it lands. Any other paste into the text is an ordinary edit.
fn paste_in_field(event: TextEvent, before: Str, title: Str) {
  piece = Pasted { text: event.text, html: event.html }
  (from, to) = event.selection else (before.size, before.size)
  if (from, to) == (0, before.size) {
    event.prevent_default()
    offer(piece)
  } else if piece.is_read_as_html() {
    event.prevent_default()
    offer(Pasted { text: before[..from] + piece.editable_text() + before[to..], title })
  }
}

view StartButtons(report: Report) {
  fn begin(start: Start) {
    commands.begin(report, start)
    close()
  }

  if report.sheet.whole() == work.report.sheet.whole() and not work.tidy.records.is_empty() {
    <button data-tip="It’s the same size as the table that’s open" on.click={begin(:same_marks)}>
      "Keep my marks"
    </button>
  }
  <button on.click={begin(:unmarked)}>"Mark it myself"</button>
  <button class="primary" on.click={begin(:drafted)}>"Start with a draft"</button>
}

view Preview(sheet: Sheet) {
  <table id="preview">
    <caption>
      "{sheet.height().with_noun("row", "rows")} by {sheet.width().with_noun("column", "columns")}"
    </caption>
    <tbody>
      for row in 0..min(sheet.height(), preview_rows) {
        <tr>
          for column in 0..min(sheet.width(), preview_columns) {
            <td>{sheet.text_at(Cell { row, column })}</td>
          }
        </tr>
      }
    </tbody>
  </table>
}
