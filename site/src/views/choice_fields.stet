// Picks the rows or the columns that totals add, and those that they subtract.
import unicode
import widgets/combobox { MultiSelect, Option }
import ../rules/cell { Cell, Index, Lines }
import ../rules/mark { Choice }
import ../work

// Any other line of a long table is found by typing.
const most_options = 50

// `total` is one of the totals, which are all in its line.
pub view ChoiceFields(total: Cell, choice: Choice, on.change: Choice) {
  for is_subtracted in [false, true] {
    <LinesField
      key={total}
      label="{if is_subtracted { "Subtract" } else { "Add" }} {choice.lines.name}"
      total={total}
      lines={choice.lines}
      chosen={if is_subtracted { choice.subtracted } else { choice.added }}
      on.change={on.change(choice.with_lines(value, is_subtracted))}
    />
  }
}

view LinesField(
  label: Str,
  total: Cell,
  lines: Lines,
  chosen: List<Index>,
  on.change: List<Index>,
) {
  var query = ""
  live options = matches(total, lines, chosen, @query).map(line => option_for(lines, line))

  <div class="lines">
    <span aria-hidden="true">{label}</span>
    <MultiSelect
      aria-label={label}
      placeholder="Pick or type one"
      no_options="No other {lines.noun} matches."
      chosen={chosen.map(line => option_for(lines, line))}
      options={@options}
      on.search={@query = value}
      on.change={on.change(value.map(line_of).sorted())}
    />
  </div>
}

// A line whose number or letter was typed comes first, and then the nearest that match, in order.
fn matches(total: Cell, lines: Lines, chosen: [Index], query: Str) -> List<Index> {
  (own, wanted) = (total.line(lines), unicode.lower(query.trim()))
  all: List<Index> = List.filled_by(work.report.sheet.count_of(lines), line => line)
  all
    .filter(line => line != own and not chosen.has(line))
    .filter(line => wanted.is_empty() or unicode.lower(label_for(lines, line)).contains(wanted))
    .map(line => (work.report.line_name(lines, line).lower_ascii() != wanted, line))
    .sorted_by(((is_other, line)) => (is_other, (line - own).abs()))
    .first_items(most_options)
    .sorted()
    .map(((_, line)) => line)
}

fn option_for(lines: Lines, line: Index) -> Option {
  Option { value: "{line}", label: label_for(lines, line) }
}

fn line_of(option: Option) -> Index { option.value.to_int() else panic("its value is its line") }

// A line's name and its first headings, such as "4 · Total revenue".
fn label_for(lines: Lines, line: Index) -> Text {
  sheet = work.report.sheet
  headings = sheet.line(lines, line)
    .filter(cell => sheet.mark_at(cell).role() == :heading and not sheet.is_blank(cell))
  texts = headings.first_items(3).map(cell => "{sheet.text_at(cell)}")
  ([work.report.line_name(lines, line)] + texts).join(" · ")
}
