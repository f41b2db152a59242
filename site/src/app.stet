import widgets/dialog
import widgets/shortcuts
import widgets/tabs
import widgets/toasts
import widgets/tooltips
import ./commands
import ./samples/samples
import ./views/desk { Desk }
import ./views/dialogs { Dialogs }
import ./views/top_bar { TopBar }
import ./workspace

view Page() {
  var listener = shortcuts.Listener()

  <div
    class="app"
    on.keydown={if @listener.press(event, commands.all) is some(chosen) { commands.run(chosen) }}
  >
    <TopBar/>
    <main>
      if workspace.open_review is some(review) {
        <tabs.Panel id="screens" class="screen-panel">
          <Desk review={review}/>
        </tabs.Panel>
      } else {
        <NoScreens/>
      }
    </main>
    <Dialogs/>
    <dialog.ConfirmDialog/>
    <toasts.ToastList/>
    <tooltips.Tooltips/>
  </div>
}

view NoScreens() {
  <div class="no-screens">
    <h2>"No screens to check"</h2>
    <p class="muted">
      "Load a left-to-right screen and its Arabic edition, and see whether it was flipped properly."
    </p>
    <div class="row">
      <button class="primary" on.click={dialogs.show(:add_screen)}>"Load two layouts"</button>
      <button on.click={workspace.add(samples.all())}>"Bring back the samples"</button>
    </div>
  </div>
}
