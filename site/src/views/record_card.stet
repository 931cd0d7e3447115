// The record that one value yields, where rival headings are also decided between.
import ../rules/cell { Cell }
import ../rules/flat { footnotes_of }
import ../rules/headings { Dispute }
import ../rules/records { Record }
import ../work
import ./words { tone }

pub view RecordCard(record: Record) {
  match record.reading {
    :number(number) => {
      <p class="figure">{number.plain()}</p>
      if number.is_exact {
        <p>"It’s written “{work.report.sheet.text_at(record.cell)}”, which you read as zero."</p>
      }
    }
    :blank => {
      <p class="figure muted">"Blank"</p>
      <p>"Its record has no value. It’s never counted as zero."</p>
    }
    :text => {
      <p class="figure muted">{work.report.sheet.text_at(record.cell)}</p>
      <p>"This isn’t a number. Its record keeps the text, and has no value."</p>
    }
  }
  <dl class="facts">
    for i, level in work.tidy.levels {
      <div class="tone-{tone(i)}">
        <dt class="swatch">{level.name}</dt>
        <dd><LevelRuling record={record} level={i}/></dd>
      </div>
    }
  </dl>
  for i, note in footnotes_of(work.tidy, record) key i { <p class="note">{note}</p> }
}

view LevelRuling(record: Record, level: Int) {
  ruling = record.rulings.get(level) else return

  if ruling.heading() is some(heading) {
    <b>{record.headings[level] else ""}</b> " " <small>{work.report.address(heading)}</small>
  }
  match ruling {
    :unclaimed => <i class="muted">"none reaches it"</i>
    :sole(_) => {}
    :decided(_, rivals) => {
      " "
      <button class="link" on.click={reopen(Dispute { cell: record.cell, rivals })}>
        "Decide again"
      </button>
    }
    :disputed(rivals) => <Rivals key={record.cell} dispute={Dispute { cell: record.cell, rivals }}/>
  }
}

view Rivals(dispute: Dispute) {
  var is_for_all = true
  live alike: List<Cell> = work.tidy.disputes().get(dispute.rivals) else []

  fn decide(chosen: Cell) {
    cells: List<Cell> = if @is_for_all { @alike } else { [dispute.cell] }
    work.change(
      report => for cell in cells { report.decisions[Dispute { ..dispute, cell }] = chosen }
    )
  }

  <div class="rivals">
    <b>"Which heading is right?"</b>
    for rival in dispute.rivals key rival {
      <button on.click={decide(rival)}>
        "{work.report.sheet.text_at(rival)} ({work.report.address(rival)})"
      </button>
    }
    if @alike.size > 1 {
      <label>
        <input type="checkbox" checked={edit @is_for_all}/>
        "For all {@alike.size} values they claim"
      </label>
    }
  </div>
}

fn reopen(dispute: Dispute) {
  work.change(report => _ = report.decisions.swap_remove(dispute))
}
