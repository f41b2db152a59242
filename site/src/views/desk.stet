// Arranges the panels of the open screen.
import extra/panes { Pane, Panes }
import widgets/tabs
import ../rules/review { Review }
import ../workspace
import ./finding_list { FindingList }
import ./parts_panel { PartsPanel }
import ./stage { Stage }

const wide_window = "(min-width: 1000px)"

const columns = [
  Pane { label: "Parts", size: 250, least: 200, collapses: true },
  Pane { label: "Canvases", least: 420 },
  Pane { label: "Differences", size: 370, least: 340 },
]

table Panel   | title: Str {
  differences | "Differences"
  parts       | "Parts"
}

pub view Desk(review: Review) {
  var is_wide = Window.matches_media(wide_window)

  task follow_window {
    loop {
      await Window.wait_for(["resize"])
      @is_wide = Window.matches_media(wide_window)
    }
  }

  if @is_wide {
    <WideDesk review={review}/>
  } else {
    <NarrowDesk key={workspace.open_index} review={review}/>
  }
}

view WideDesk(review: Review) {
  <Panes panes={columns}>
    view pane(index) {
      match index {
        0 => <PartsPanel key={workspace.open_index} review={review}/>
        1 => <Stage key={workspace.open_index} review={review}/>
        else => <FindingList key={workspace.open_index} review={review}/>
      }
    }
  </Panes>
}

// The canvases stay in view, and the other panels take turns below them.
view NarrowDesk(review: Review) {
  var panel = Panel.differences

  <div class="narrow-desk">
    <Stage review={review}/>
    <tabs.Tabs
      id="panels"
      aria-label="Panels"
      items={Panel.all}
      selected={@panel}
      on.select={@panel = value}
    >
      view label(it) { {it.title} }
    </tabs.Tabs>
    <tabs.Panel id="panels" class="screen-panel">
      match @panel {
        :differences => <FindingList review={review}/>
        :parts => <PartsPanel review={review}/>
      }
    </tabs.Panel>
  </div>
}
