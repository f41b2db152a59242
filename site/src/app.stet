import widgets/tabs
import widgets/tooltips
import ./views/desk { Desk }
import ./views/top_bar { TopBar }
import ./workspace

view Page() {
  <div class="app">
    <TopBar/>
    <main>
      if workspace.open_review is some(review) {
        <tabs.Panel id="screens" class="screen-panel">
          <Desk key={workspace.open_index} review={review}/>
        </tabs.Panel>
      }
    </main>
    <tooltips.Tooltips/>
  </div>
}
