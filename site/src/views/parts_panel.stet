// The tree of a screen's parts, where they're marked to keep their direction.
import icons { Icon }
import extra/tree_view
import extra/viewers/trees
import ../report/wording
import ../rules/findings { Status }
import ../rules/mirror { mirrored_direction }
import ../rules/review { Review }
import ../rules/tree { Tree, root }
import ../workspace
import ./dialogs

pub view PartsPanel(review: Review) {
  live parts = review.pair.tree
  live outline = outline_of(@parts)
  live selected_id: Text? = workspace.selected.map(part => "{part}")
  live rows = tree_view.tree(
    @outline,
    selected: @selected_id,
    selects_branches: true,
    on.select: workspace.select(part_for(value)),
  )
  live statuses = status_by_part()

  <section class="parts-panel" aria-label="Parts">
    <header>
      <h2>"Parts"</h2>
      <button
        class="small ghost"
        on.click={if workspace.open_review is some(open) { dialogs.show(:edit_layouts(open)) }}
      >
        <Icon name={icons.pencil}/>"Edit layouts"
      </button>
      <button
        class="small ghost icon"
        aria-label="Remove this screen"
        data-tip="Remove this screen"
        on.click={dialogs.ask_to_remove(review)}
      >
        <Icon name={icons.trash_2}/>
      </button>
    </header>
    <tree_view.Rows class="rows" tree={@rows} label="Parts of the screen">
      view row(it) {
        part = part_for(it.id)
        <tree_view.TreeRow tree={@rows} row={it}>
          <span class="part-name">{it.label}</span>
          if @parts.parts.get(part)?.keeps_direction == true {
            <span class="lock" role="img" aria-label="keeps its direction">
              <Icon name={icons.lock}/>
            </span>
          }
          if @statuses.get(part) is some(status) {
            <span class="dot is-{status.name}" role="img" aria-label={status.name}></span>
          }
        </tree_view.TreeRow>
      }
    </tree_view.Rows>
    <div class="inspector">
      if workspace.selected is some(part) {
        <Inspector review={review} part={part}/>
      } else {
        <h3><span class="lock"><Icon name={icons.lock}/></span>"What shouldn't flip?"</h3>
        <p class="muted">
          "Select a logo or a phone number, here or on a canvas, and mark it to keep its direction."
        </p>
      }
    </div>
  </section>
}

view Inspector(review: Review, part: Size) {
  pair = review.pair
  details = pair.tree.parts[part]

  <h3 class="chosen-name">{details.label}</h3>
  <dl>
    <dt>"Original"</dt>
    <dd>{wording.measurements(pair.source[part], points: details.source_points)}</dd>
    <dt>"Expected"</dt>
    <dd>
      {wording.measurements(pair.expected(part), points: mirrored_direction(pair.tree, part))}
    </dd>
    <dt>"Arabic"</dt>
    <dd class.danger={pair.differs(part) or review.arrows.differs(pair.tree, part)}>
      {wording.measurements(pair.arabic[part], points: review.direction(part))}
    </dd>
  </dl>
  <label>
    <input
      type="checkbox"
      role="switch"
      checked={details.keeps_direction}
      on.change={workspace.change(it => it.set_keeps_direction(part, checked))}
    />
    "Keeps its direction"
  </label>
  <p class="muted">
    if pair.tree.is_protected(part) {
      "It's already in a group that keeps its direction."
    } else {
      "A marked part changes sides in one piece, and nothing inside it flips."
    }
  </p>
}

fn outline_of(parts: Tree) -> trees.Tree {
  trees.from_records(
    List.filled_by(parts.size(), part => part),
    part => trees.Item {
      id: "{part}",
      label: parts.label(part),
      starts_open: parts.parent(part) == root,
    },
    part => if part == root { none } else { "{parts.parent(part)}" },
  )
}

fn part_for(id: Str) -> Size { id.to_int() else panic("a row's id is its part's index") }

// A part with two findings shows the one that's less settled.
fn status_by_part() -> Map<Size, Status> {
  var statuses = Map<Size, Status>()
  for finding in workspace.findings {
    for part in finding.parts {
      edit status = statuses.get_or_insert(part, :fixed)
      if status != :open and finding.status != :fixed { status = finding.status }
    }
  }

  statuses
}
