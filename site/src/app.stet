import icons { Icon }
import widgets/tabs
import ./views/stage { Stage }
import ./workspace

view Page() {
  <div class="app">
    <TopBar/>
    <main>
      if workspace.open_review is some(review) {
        <tabs.Panel id="screens" class="screen-panel">
          <Stage key={workspace.open_index} review={review}/>
        </tabs.Panel>
      }
    </main>
  </div>
}

view TopBar() {
  <header class="top-bar">
    <h1><Icon name={icons.flip_vertical_2}/>"Mirror Check"<span lang="ar">"مرآة"</span></h1>
    <tabs.Tabs
      id="screens"
      aria-label="Screens"
      items={List.filled_by(workspace.screens.size, index => index)}
      selected={workspace.open_index}
      on.select={workspace.open(value)}
    >
      view label(index) { {workspace.screens.get(index)?.name() else ""} }
    </tabs.Tabs>
  </header>
}
