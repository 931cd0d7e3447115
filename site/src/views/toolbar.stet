// The buttons that say what the selected cells are.
import icons { Icon }
import widgets/toasts
import ../commands { key_for, run }
import ../rules/mark { Role }
import ../selected
import ../work

pub view Toolbar() {
  <div class="toolbar">
    <RangeField/>
    <div class="roles" role="group" aria-label="Mark as">
      for role in Role.all { <RoleButton role={role}/> }
    </div>
    <div class="history">
      <button class="ghost" data-tip="Replace every mark with a guess" on.click={run(:draft)}>
        <Icon name={icons.wand_sparkles}/> "Draft"
      </button>
      <button class="ghost" data-tip="Take off every mark" on.click={run(:clear)}>"Clear"</button>
      <button
        class="ghost icon"
        aria-label="Undo"
        data-tip="Undo"
        disabled={not work.history.can_undo()}
        on.click={run(:undo)}
      >
        <Icon name={icons.undo_2}/>
      </button>
      <button
        class="ghost icon"
        aria-label="Redo"
        data-tip="Redo"
        disabled={not work.history.can_redo()}
        on.click={run(:redo)}
      >
        <Icon name={icons.redo_2}/>
      </button>
    </div>
  </div>
}

view RoleButton(role: Role) {
  <button
    class="role is-{role.name}"
    aria-label={role.label}
    disabled={selected.blocks.is_empty()}
    on.click={run(:mark(role))}
  >
    {role.label}
    <kbd class="wide-only">{key_for(:mark(role)).upper_ascii()}</kbd>
  </button>
}

// Shows what's selected, and takes a range to select, as a spreadsheet's name box does.
view RangeField() {
  fn select(text: Str) {
    match work.report.blocks_at(text) {
      some(blocks) => {
        selected.select(blocks)
        Window.focus("sheet")
      }
      none => {
        whole = work.report.ranges([work.report.sheet.whole()])
        toasts.show("Type a range within {whole}.", kind: :warning)
      }
    }
  }

  <input
    aria-label="Selected cells"
    placeholder="Select cells"
    autocomplete="off"
    spellcheck="false"
    value={work.report.ranges(selected.blocks)}
    on.change={select(value)}
  />
}
