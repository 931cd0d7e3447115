// The levels of headings, and what's known about the table as a whole.
import widgets/toasts
import ../rules/cell { Cell }
import ../rules/headings { Level }
import ../rules/number { DecimalMark }
import ../rules/report { LevelSettings }
import ../selected
import ../work
import ./words { arrow, shared, tone }
import ./zero_symbols { ZeroSymbols }

pub view Levels() {
  if work.tidy.levels.is_empty() { return }

  <section aria-label="Levels">
    <h2>"Levels · one column each"</h2>
    for i, level in work.tidy.levels { <LevelRow level={level} position={i}/> }
  </section>
}

view LevelRow(level: Level, position: Int) {
  fn change(make_change: fn(edit LevelSettings)) {
    work.change(
      report => make_change(edit report.level_settings.get_or_insert(level.id, LevelSettings {}))
    )
  }

  <div class="level swatch tone-{tone(position)}">
    <input
      aria-label="Name of level {position + 1}"
      placeholder={level.name}
      value={work.report.settings_of(level.id).name}
      on.change={change(it => it.name = value.trim())}
    />
    <button
      class="ghost"
      aria-label="Select the headings of {level.name}"
      data-tip="Select them, to change their reach"
      on.click={selected.select_cells(level.headings.map(heading => heading.cell))}
    >
      {level.headings.size.with_noun("heading", "headings")}
      if shared(level.headings.map(heading => heading.reach)) is some(reach) { " {arrow(reach)}" }
    </button>
  </div>
  if work.tidy.levels.first_items(position).any(outer => level.could_be_ended_by(outer)) {
    <label class="nested">
      <input
        type="checkbox"
        checked={level.is_nested}
        on.change={change(it => it.is_nested = checked)}
      />
      "{level.name} ends where an outer group does"
    </label>
  }
}

pub view TableSettings() {
  <section aria-label="This table">
    <h2>"This table"</h2>
    <label class="field">
      "Name"
      <input
        placeholder="For the exported file"
        value={work.report.title}
        on.change={work.change(report => report.title = value.trim())}
      />
    </label>
    <label class="field" data-tip="Where the top left cell was in your spreadsheet">
      "Starts at"
      <input value={work.report.origin.address()} on.change={set_origin(value)}/>
    </label>
    <label class="field">
      "Numbers"
      <select
        value={work.report.decimal_mark}
        on.change={work.change(report => report.choose_decimal_mark(value))}
      >
        for mark in DecimalMark.all { <option value={mark.name}>{mark.sample}</option> }
      </select>
    </label>
    <label>
      <input
        type="checkbox"
        checked={work.report.is_rounded}
        on.change={work.change(report => report.is_rounded = checked)}
      />
      "Allow for rounding in totals"
    </label>
    // To review asks first. The answer outlasts Undo, so it can be changed here.
    if work.report.brackets != :unasked {
      <label>
        <input
          type="checkbox"
          checked={work.report.brackets == :numbers}
          on.change={work.change(
            report => report.brackets = if checked { :numbers } else { :markers }
          )}
        />
        "Read (1) as a number, not a marker"
      </label>
    }
    <ZeroSymbols/>
  </section>
}

fn set_origin(address: Str) {
  match Cell.parse(address) {
    some(origin) => work.change(report => report.origin = origin)
    none => toasts.show("Type a cell’s address, such as B4.", kind: :warning)
  }
}
