// Chooses the symbols that mean zero, and lists those that have been chosen.
import icons { Icon }
import ../rules/cell { Cell }
import ../rules/zeros { read_as_zero, symbol_at }
import ../selected
import ../work
import ./words { some_of }

pub view ReadAsZero() {
  live symbols = unchosen_symbols()
  live cells = selected.all_cells.filter(cell => @symbols.has(cell))

  if @cells.is_empty() { return }

  // A whole table may have a symbol that doesn't mean zero, so they're named before the click.
  names = some_of(Set.of(@cells.map(cell => @symbols[cell])).keys(), it => "“{it}”")

  <button
    on.click={
      (picked, notes) = (copy @cells, copy work.tidy.notes)
      work.change(report => read_as_zero(edit report, picked, notes))
    }
  >
    "Read as zero"
  </button>
  <small>"{names} will mean zero in every value and total."</small>
}

// The records and checks say which figures still have no number, so the rest needn't be read again.
fn unchosen_symbols() -> Map<Cell, Text> {
  unread = work.tidy.records.filter(it => it.reading == :text).map(it => it.cell)
    + work.checks.filter(it => it.stated is none).map(it => it.cell)
  var symbols = Map<Cell, Text>()
  for cell in unread {
    if symbol_at(work.report, cell, work.tidy.notes) is some(symbol) { symbols[cell] = symbol }
  }

  symbols
}

pub view ZeroSymbols() {
  if work.report.zero_symbols.is_empty() { return }

  <div id="zero-symbols" role="group" aria-label="Symbols for zero">
    "Symbols for zero"
    for symbol in work.report.zero_symbols.keys() {
      <button
        class="small"
        aria-label="Stop reading {symbol} as zero"
        data-tip="Remove it"
        on.click={work.change(report => report.zero_symbols.retain(it => it != symbol))}
      >
        <span>{symbol}</span>
        <Icon name={icons.x}/>
      </button>
    }
  </div>
}
