// Arranges the panels of the open screen.
import extra/panes { Pane, Panes }
import ../rules/review { Review }
import ./finding_list { FindingList }
import ./layers { Layers }
import ./stage { Stage }

const columns = [
  Pane { label: "Parts", size: 250, least: 200, collapses: true },
  Pane { label: "Canvases", least: 420 },
  Pane { label: "Differences", size: 370, least: 340 },
]

pub view Desk(review: Review) {
  <Panes panes={columns}>
    view pane(index) {
      match index {
        0 => <Layers pair={review.pair}/>
        1 => <Stage review={review}/>
        else => <FindingList review={review}/>
      }
    }
  </Panes>
}
