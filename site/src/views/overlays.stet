// What's drawn over the shapes of a canvas.
import icons { Icon }
import ../rules/findings { Finding }
import ../rules/frame { Frame }
import ../rules/pair { Pair }
import ../rules/tree { Tree, root }
import ../workspace
import ./canvas { Placed }
import ./overlay_geometry { arrow, rulers_for, target_of }

pub view KeptGroups(tree: Tree, layout: [Frame?]) {
  for part, details in tree.parts if details.keeps_direction key part {
    frame = tree.on_screen(layout, part) else continue
    <Placed frame={frame} class="kept glides"><span><Icon name={icons.lock}/></span></Placed>
  }
}

// The selected part, and its distances from the sides of its parent.
pub view Selection(tree: Tree, layout: [Frame?]) {
  part = workspace.selected else return
  frame = tree.on_screen(layout, part) else return

  if tree.on_screen(layout, tree.parent(part)) is some(parent) {
    <Placed frame={parent} class="parent"><span>{tree.label(tree.parent(part))}</span></Placed>
  }
  <Placed frame={frame} class="picked"/>
  for index, ruler in rulers_for(tree, layout, part) key index {
    <Placed frame={ruler.line} class="ruler"><span>"{ruler.pixels.shown()}"</span></Placed>
  }
}

pub view Flags(pair: Pair, findings: [Finding]) {
  for index, finding in findings if finding.status != :fixed key finding.key() {
    for part in finding.parts {
      actual = pair.tree.on_screen(pair.arabic, part)
      frame = (if actual is none { target_of(pair, part) } else { actual }) else continue
      <Placed
        frame={frame}
        class="flag is-{finding.status.name}"
        class.absent={actual is none}
        class.of-direction={finding.is_of_direction()}
        class.whole-screen={part == root}
      >
        if part == finding.parts[0] {
          <button
            class="plain pin"
            aria-label="Show difference {index + 1}"
            on.pointerdown={event.stop_propagation()}
            on.click={
              event.stop_propagation()
              workspace.select_finding(finding)
            }
          >
            "{index + 1}"
          </button>
        }
      </Placed>
    }
  }
}

// Where the parts of the selected finding should go.
pub view Targets(pair: Pair) {
  screen = pair.arabic[root] else return
  finding = workspace.selected_finding else return

  for part in finding.parts if finding.status != :fixed and not finding.is_of_direction() {
    target = target_of(pair, part) else continue
    <Placed frame={target} class="target"/>
    if pair.tree.on_screen(pair.arabic, part) is some(actual) {
      <svg class="arrow" viewBox="0 0 {screen.width} {screen.height}" aria-hidden="true">
        <path d={arrow(actual, target, F64(screen.width) / 50.0)}/>
      </svg>
    }
  }
}
