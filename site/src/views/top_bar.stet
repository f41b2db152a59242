import icons { Icon }
import widgets/tabs
import ../rules/review { Review }
import ../workspace
import ./dialogs

pub view TopBar() {
  <header class="top-bar">
    <h1><Icon name={icons.flip_vertical_2}/>"Mirror Check"<span lang="ar">"مرآة"</span></h1>
    <tabs.Tabs
      id="screens"
      aria-label="Screens"
      items={List.filled_by(workspace.screens.size, index => index)}
      selected={workspace.open_index}
      on.select={workspace.open(value)}
    >
      view label(index) {
        if workspace.screens.get(index) is some(screen) {
          <TabLabel review={screen} is_open={index == workspace.open_index}/>
        }
      }
    </tabs.Tabs>
    <button class="ghost" aria-label="Add a screen" on.click={dialogs.show(:add_screen)}>
      <Icon name={icons.plus}/><span class="wide-only">"Add a screen"</span>
    </button>
    <div class="tools">
      <button
        class="ghost icon"
        aria-label="How it works"
        data-tip="How it works"
        on.click={dialogs.show(:help)}
      >
        <Icon name={icons.info}/>
      </button>
      <button
        class="ghost icon"
        aria-label="Undo"
        data-tip="Undo"
        disabled={not workspace.history.can_undo()}
        on.click={workspace.step_back()}
      >
        <Icon name={icons.undo_2}/>
      </button>
      <button
        class="ghost icon"
        aria-label="Redo"
        data-tip="Redo"
        disabled={not workspace.history.can_redo()}
        on.click={workspace.step_forward()}
      >
        <Icon name={icons.redo_2}/>
      </button>
      <button
        class="primary"
        aria-label="Export corrections"
        disabled={workspace.open_review is none}
        on.click={dialogs.show(:corrections)}
      >
        <Icon name={icons.download}/><span class="wide-only">"Export corrections"</span>
      </button>
    </div>
  </header>
}

view TabLabel(review: Review, is_open: Bool) {
  // The open screen's differences are already known, which saves time on a large one.
  live findings = if is_open { workspace.findings } else { review.findings() }
  live open = @findings.count(finding => finding.status == :open)

  <span class="screen-name">{review.name()}</span>
  if @open > 0 {
    <span class="badge danger">"{@open}"</span>
  } else {
    <span class="badge success">"✓"</span>
  }
}
