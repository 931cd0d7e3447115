// The page's name, and the ways to open a table.
import icons { Icon }
import widgets/menus
import ../commands
import ../examples { Example }
import ../reading/pasted { Pasted }
import ./export_menu { ExportMenu }
import ./open_dialog { offer }

pub view TopBar() {
  <header>
    <img src="/icon.svg" alt="" width="28" height="28"/>
    <h1>"Mark the Table’s Parts"</h1>
    <p class="muted">"From a table for people to one tidy record per value."</p>
    <div class="actions">
      <ExampleMenu/>
      <button class="primary" on.click={offer(Pasted {})}>
        <Icon name={icons.clipboard_paste}/> "Paste a table"
      </button>
      <ExportMenu/>
    </div>
  </header>
}

view ExampleMenu() {
  <menus.Menu>
    view label() { "Examples" <Icon name={icons.chevron_down}/> }
    for example in Example.all {
      <menus.MenuItem aria-label={example.title} on.click={commands.open(example.report())}>
        <span class="example">{example.title}<small class="muted">{example.lesson}</small></span>
      </menus.MenuItem>
    }
  </menus.Menu>
}
