import ../rules/cell { Cell }
import ../selected
import ../work

// A cell's address, which selects it in the sheet.
pub view CellLink(cell: Cell, ...button) {
  <button
    class="link"
    aria-current={if selected.only_cell == cell { "true" } else { none }}
    on.click={selected.select([cell.block()])}
    ...
  >
    {work.report.address(cell)}
  </button>
}
