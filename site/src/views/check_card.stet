// One total, beside the sum of its parts.
import ../rules/totals { Check }
import ../work
import ./words { explain, parts_text, printed }

pub view CheckCard(check: Check) {
  <p
    class="alert"
    class.success={check.verdict.is_good()}
    class.danger={check.verdict.is_wrong() and not work.accepted.has(check.cell)}
  >
    {explain(work.report, check)}
    if work.accepted.has(check.cell) { " You’ve accepted it as printed." }
  </p>
  <dl class="facts">
    <div><dt>"The table says"</dt><dd>{printed(work.report, check.stated)}</dd></div>
    if check.verdict != :not_a_sum {
      <div>
        <dt>"Sum of {(check.parts.size - check.gaps.size).with_noun("part", "parts")}"</dt>
        <dd>{printed(work.report, check.added)}</dd>
      </div>
    }
    if not check.subtracted.is_empty() {
      <div><dt>"Parts"</dt><dd>{parts_text(work.report, check)}</dd></div>
    }
  </dl>
}
