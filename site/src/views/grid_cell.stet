// One cell of the sheet.
import ../rules/cell { Cell, Lines }
import ../rules/mark { Mark }
import ../rules/spotlight { Light }
import ../rules/totals { Verdict }
import ../rules/zeros { is_read_as_zero }
import ../selected
import ../work
import ./geometry { Geometry, blanks_after, indent_width }
import ./words { arrow, tone }

pub fn cell_id(cell: Cell) -> HtmlName { "cell-{cell.row}-{cell.column}" }

pub view GridCell(cell: Cell, geometry: Geometry) {
  live mark = work.report.sheet.mark_at(cell)
  live text: Text = work.report.sheet.text_at(cell)
  live room = geometry.span(cell.column, count: 1 + blanks_after(work.report.sheet, cell))
  live light: Light? = selected.lights.get(cell)
  live is_disputed = work.tidy.record_at(cell)?.is_disputed() else false
  live is_accepted = work.accepted.has(cell)
  live is_zero = is_read_as_zero(work.report, cell, work.tidy.notes)
  live is_of_which = Lines.all.any(lines => work.report.of_which.covers(cell, lines))

  <td
    id={cell_id(cell)}
    role="gridcell"
    aria-selected={selected.has(cell)}
    class="is-{@mark.role().name} tone-{tone(@light?.level else level_of(@mark))}"
    class.lit={@light is not none}
    class.rival={@light?.is_rival == true}
    class.part={@light is some(light) and light.level is none}
    class.subtracted={@light?.is_subtracted == true}
    class.of-which={@is_of_which}
    class.disputed={@is_disputed}
    class.wrong={work.verdicts.get(cell)?.is_wrong() == true and not @is_accepted}
    class.accepted={@is_accepted}
  >
    <div class="content" style.max-width="{@room}px">
      if work.verdicts.get(cell) is some(verdict) { <VerdictSign verdict={verdict}/> }
      if @is_accepted {
        <span class="sign ok" role="img" aria-label="Accepted">"OK"</span>
      }
      if @light?.is_subtracted == true {
        <span class="sign minus" role="img" aria-label="Subtracted">"−"</span>
      }
      if @is_disputed {
        <span class="sign undecided" role="img" aria-label="Undecided">"?"</span>
      }
      if @text.is_empty() and @mark == :value { <i class="blank">"blank"</i> }
      if not @text.is_empty() {
        <span class="text" style.margin-left="{work.report.sheet.indent_at(cell) * indent_width}px">
          {@text}
        </span>
        if @is_zero { <i class="zero">"= 0"</i> }
        if @mark is :heading(_, reach) {
          <span class="arrow" aria-hidden="true">{arrow(reach)}</span>
        }
      }
    </div>
  </td>
}

fn level_of(mark: Mark) -> Int {
  :heading(id, _) = mark else return 0
  work.tidy.levels.find_where(level => level.id == id) else 0
}

pub view VerdictSign(verdict: Verdict) {
  <span class="sign is-{verdict.name}" role="img" aria-label={verdict.label}>
    match verdict {
      :agrees => "✓"
      :within_rounding => "≈"
      :differs => "≠"
      :incomplete | :unstated | :no_parts => "…"
      :counted_twice => "2×"
      :not_a_sum => "○"
    }
  </span>
}
