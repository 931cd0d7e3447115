// The page's name, and the ways to open a table.
import icons { Icon }
import widgets/menus
import ../commands
import ../examples { Example }
import ../reading/pasted { Pasted }
import ../work
import ./export_menu { ExportMenu }
import ./open_dialog { offer }

pub view TopBar() {
  <header>
    <img src="/icon.svg" alt="" width="28" height="28"/>
    <h1>"Mark the Table’s Parts"</h1>
    <p class="muted">"From a table for people to one tidy record per value."</p>
    <div class="actions">
      <BringBack/>
      <ExampleMenu/>
      <button class="primary" on.click={offer(Pasted {})}>
        <Icon name={icons.clipboard_paste}/> "Paste a table"
      </button>
      <ExportMenu/>
    </div>
    if work.is_short_of_room {
      <div class="alert warning" role="alert">
        "This browser has no room for both tables. The open one is saved, but the replaced one will be lost when you reload or close the page."
      </div>
    }
  </header>
}

view BringBack() {
  kept = work.replaced else return
  size = "{kept.sheet.height().with_noun("row", "rows")} by {kept.sheet.width().with_noun("column", "columns")}"

  <button
    data-tip="Swap this table for {if kept.title.is_empty() { "the one of {size}" } else { "“{kept.title}”" }}"
    on.click={commands.bring_back()}
  >
    <Icon name={icons.archive_restore}/> "Bring back the replaced table"
  </button>
}

view ExampleMenu() {
  <menus.Menu>
    view label() { "Examples" <Icon name={icons.chevron_down}/> }
    for example in Example.all {
      <menus.MenuItem aria-label={example.title} on.click={commands.open(example.report())}>
        <span class="example">{example.title}<small class="muted">{example.lesson}</small></span>
      </menus.MenuItem>
    }
  </menus.Menu>
}
