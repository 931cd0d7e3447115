// The questions that To review asks, each of which is answered in one click.
import ../commands
import ../rules/cell { Cell }
import ../rules/figure { Brackets }
import ../rules/number { DecimalMark }
import ../rules/report { RowKind }
import ../rules/review { two_readings }
import ../work
import ./words { explain }

pub view DecimalMarkAnswers(sample: Cell) {
  fn choose(mark: DecimalMark) { work.change(report => report.choose_decimal_mark(mark)) }

  (now, other) = two_readings(work.report, sample, work.tidy.notes) else return
  guess = work.report.decimal_mark
  name = "{work.report.address(sample)}, “{work.report.sheet.text_at(sample)}”,"

  <div class="answers">
    <span>"{name} is read as {now.shortest()}, but could be {other.shortest()}."</span>
    <button class="small" on.click={choose(guess)}>"Keep {guess.sample}"</button>
    <button class="small" on.click={choose(guess.other())}>
      "Switch to {guess.other().sample}"
    </button>
  </div>
}

pub view BracketAnswers() {
  fn choose(brackets: Brackets) { work.change(report => report.brackets = brackets) }

  <div class="answers">
    <span>"One answer covers the whole table."</span>
    <button class="small" on.click={choose(:markers)}>"They’re markers"</button>
    <button class="small" on.click={choose(:numbers)}>"They’re numbers"</button>
  </div>
}

// `children` is the link to the row.
pub view RowAnswers(cell: Cell, kind: RowKind, children: view()) {
  <div class="answers" role="group" aria-label={work.report.address(cell)}>
    children()
    <span class="label">{work.report.sheet.text_at(cell)}</span>
    <button class="small" on.click={work.change(report => report.settled_rows[cell.row] = kind)}>
      "It’s a {kind.name}"
    </button>
    <button class="small" on.click={commands.make_row_of_figures(cell.row)}>
      "It’s a row of figures"
    </button>
  </div>
}

// `children` is the link to a total that's counted twice.
pub view FaultOf(total: Cell, children: view()) {
  check = work.checks.first_where(it => it.cell == total) else return

  <div class="answers">children() <span>{explain(work.report, check)}</span></div>
}
