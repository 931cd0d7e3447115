import widgets/shortcuts
import widgets/toasts
import widgets/tooltips
import ./commands
import ./views/grid { Grid }
import ./views/inspector { Inspector }
import ./views/settings { Levels, TableSettings }
import ./views/toolbar { Toolbar }
import ./views/top_bar { TopBar }

view Page() {
  var listener = shortcuts.Listener()

  <div
    class="app"
    on.keydown={if @listener.press(event, commands.keys) is some(order) { commands.run(order) }}
  >
    <TopBar/>
    <main>
      <section class="pane" aria-label="The table"><Toolbar/><Grid/></section>
      <aside><Inspector/><Levels/><TableSettings/></aside>
    </main>
    <toasts.ToastList/>
    <tooltips.Tooltips/>
  </div>
}
