// Says what the selected cells are, and what follows from that.
import ../rules/cell { Cell }
import ../rules/mark { Role }
import ../selected
import ../work
import ./accept_buttons { AcceptButtons }
import ./check_card { CheckCard }
import ./heading_form { HeadingForm }
import ./of_which_form { OfWhichForm }
import ./record_card { RecordCard }
import ./total_form { TotalForm }
import ./zero_symbols { ReadAsZero }

pub view Inspector() {
  <section id="inspector" aria-label="The selection" tabindex="-1">
    if selected.only_cell is some(cell) {
      <OneCell cell={cell}/>
    } else if selected.blocks.is_empty() {
      <h2>"How to mark a table"</h2>
      <Steps/>
    } else {
      <ManyCells/>
    }
    <ReadAsZero/>
    <AcceptButtons/>
    <Form/>
    <OfWhichForm/>
  </section>
}

// A whole row of totals has its label in it, which doesn't make it a selection of headings.
view Form() {
  live totals = selected.with_role(:total)
  live headings = selected.with_role(:heading)

  if not selected.with_role(:value).is_empty() { return }
  if not @totals.is_empty() {
    <TotalForm cells={@totals}/>
  } else if @headings.any(cell => not work.report.sheet.is_blank(cell)) {
    <HeadingForm cells={@headings}/>
  }
}

view OneCell(cell: Cell) {
  role = work.report.sheet.mark_at(cell).role()

  <h2>"{work.report.address(cell)} · {role.name}"</h2>

  // The sheet cuts a long text short.
  if role is :heading | :unmarked and not work.report.sheet.is_blank(cell) {
    <b>{work.report.sheet.text_at(cell)}</b>
  }
  match role {
    :value => if work.tidy.record_at(cell) is some(record) { <RecordCard record={record}/> }
    :total => if work.checks.first_where(it => it.cell == cell) is some(check) {
      <CheckCard check={check}/>
    }
    :heading if work.report.sheet.is_blank(cell) => <p>
      "It’s blank, so it governs nothing. A heading beside it can spread over it."
    </p>
    :heading => <p>"It governs {selected.lights.size.with_noun("value", "values")}."</p>
    :footnote => <Notes cell={cell}/>
    :unmarked => <Steps/>
  }
}

view Notes(cell: Cell) {
  for i, note in work.tidy.notes.filter(it => it.cell.row == cell.row) key i {
    count = work.tidy.records.count(record => note.is_among(record.markers))
    <p><i>{note.text}</i></p>
    <p class="muted">
      if count == 0 {
        "No value points to it, so it’s exported as a note on the whole table."
      } else {
        "It goes with {count.with_noun("record", "records")}."
      }
    </p>
  }
}

view ManyCells() {
  <h2>"{selected.all_cells.size.with_commas()} cells"</h2>
  if selected.with_role(:unmarked).size == selected.all_cells.size {
    <p>"Say what they are, with a button above the table or its key."</p>
  } else {
    <p>{Role.all.filter_map(count_of).join(", ")}</p>
  }
}

fn count_of(role: Role) -> Text? {
  count = selected.with_role(role).size
  if count == 0 { return none }
  if role == :unmarked { "{count} unmarked" } else { count.with_noun(role.name, "{role.name}s") }
}

view Steps() {
  <ol class="steps">
    <li>"Drag over the figures, and choose " <b>"Values"</b> "."</li>
    <li>"Drag over the " <b>"Headings"</b> ". Stacked rows and indents become levels."</li>
    <li>"Mark the " <b>"Totals"</b> " and " <b>"Footnotes"</b> "."</li>
    <li>"Click any value to see which headings govern it."</li>
  </ol>
}
