import extra/panes { Pane, Panes }
import widgets/shortcuts
import widgets/toasts
import widgets/tooltips
import ./commands
import ./reading/pasted { Pasted }
import ./views/grid { Grid }
import ./views/inspector { Inspector }
import ./views/open_dialog { OpenDialog, offer }
import ./views/results { Results }
import ./views/settings { Levels, TableSettings }
import ./views/toolbar { Toolbar }
import ./views/top_bar { TopBar }

const halves = [
  Pane { label: "The table", least: 160 },
  Pane { label: "Results", size: 280, least: 44 },
]

view Page() {
  var listener = shortcuts.Listener()

  <div
    class="app"
    on.keydown={if @listener.press(event, commands.keys) is some(order) { commands.run(order) }}
    on.paste={paste(event)}
    on.drop={if event.files.first() is some(file) { open_dialog.offer_file(file) }}
  >
    <TopBar/>
    <main>
      <Panes panes={halves} is_stacked={true}>
        view pane(index) {
          if index == 0 {
            <Workspace/>
          } else {
            <Results/>
          }
        }
      </Panes>
      <aside><Inspector/><Levels/><TableSettings/></aside>
    </main>
    <OpenDialog/>
    <toasts.ToastList/>
    <tooltips.Tooltips/>
  </div>
}

view Workspace() {
  <section class="pane" aria-label="The table">
    <Toolbar/>
    <Grid/>
    <p class="hint muted">
      "Drag over cells, then say what they are. Click a value to see its headings, or a total to see its parts."
    </p>
  </section>
}

fn paste(event: TextEvent) {
  if event.in_text_field { return }
  event.prevent_default()
  offer(Pasted { text: event.text, html: event.html })
}
