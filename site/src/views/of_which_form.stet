// Marks the selected rows or columns as "Of which", and says what a figure in one is inside.
import ../commands
import ../rules/cell { Cell, Index, Lines }
import ../selected
import ../work

pub view OfWhichForm() {
  for lines in Lines.all {
    <LinesBox lines={lines} picked={Set.of(selected.all_cells.map(it => it.line(lines))).keys()}/>
  }
  if selected.only_cell is some(cell) { <Wholes cell={cell}/> }
}

view LinesBox(lines: Lines, picked: List<Index>) {
  // Selecting a whole row isn't a way to mean every column.
  if picked.is_empty() or picked.size == work.report.sheet.count_of(lines) { return }

  name = if picked.size == 1 {
    "{lines.noun} {work.report.line_name(lines, picked[0])}"
  } else {
    "{picked.size.with_commas()} {lines.name}"
  }

  <label data-tip="Its figures are inside those {if lines == :rows { "above" } else { "to its left" }}">
    <input
      type="checkbox"
      checked={picked.all(line => work.report.of_which.has(lines, line))}
      on.change={commands.mark_of_which(lines, picked, checked)}
    />
    <span>"Mark {name} as " <i>"Of which"</i></span>
  </label>
}

view Wholes(cell: Cell) {
  if not work.report.sheet.mark_at(cell).is_figure() { return }

  wholes = work.report.wholes_of(cell).map(whole => work.report.address(whole))

  if not wholes.is_empty() { <small>"It’s inside {wholes.join(" and ")}."</small> }
}
