// The canvas on which differences are shown, and put right by hand.
import ../rules/frame { Frame }
import ../rules/pair { Pair }
import ../rules/repair
import ../rules/tree { Direction, root }
import ../workspace
import ./canvas { Canvas, Placed }
import ./drag { Drag }
import ./overlays { Flags, KeptGroups, Selection, Targets }

pub view ArabicCanvas(pair: Pair, directions: [Direction?]) {
  var held: Drag? = none

  // A drag ends with a click, which mustn't select whatever is under the pointer.
  var was_dragged = false
  live shown = previewed(pair, @held)

  task cancel_on_escape {
    run while @held is not none

    await Window.wait_for_key("Escape")
    @held = none
  }

  // A key may undo or fix something in the middle of a drag.
  task cancel_on_change {
    restart on pair

    @held = none
  }

  fn grab(part: Size, frame: Frame, event: PointerEvent) {
    @was_dragged = false

    // A finger only drags what's selected, so that it can still scroll the page.
    if event.button != 0 or (event.touch and workspace.selected != part) { return }
    event.stop_propagation()
    @held = Drag {
      part,
      pointer: event.id,
      start: (event.client_x, event.client_y),
      scale: F64(frame.width) / max(event.width, 1.0),
    }
  }

  fn follow(event: PointerEvent) {
    if edit @held is some(held) and held.pointer == event.id {
      held.follow(pair, event.client_x, event.client_y)
    }

    if @held is some(held) and held.offset is not none {
      @was_dragged = true
      workspace.select(held.part)
    }
  }

  fn release() {
    dropped = @held.take() else return
    (dx, dy) = dropped.offset else return
    workspace.change(it => it.move(dropped.part, dx, dy))
  }

  <Canvas
    id="arabic"
    class.dragging={@held is not none}
    pair={pair}
    layout={@shown.arabic}
    directions={directions}
    edition={:arabic}
    is_mirrored={true}
  >
    <KeptGroups tree={pair.tree} layout={@shown.arabic}/>
    <Flags pair={@shown} findings={workspace.findings}/>
    <Targets pair={@shown}/>
    <Selection tree={pair.tree} layout={@shown.arabic}/>
    for part in movable_parts() {
      frame = pair.tree.on_screen(pair.arabic, part) else continue
      <Placed
        frame={frame}
        class="handle"
        class.selected={workspace.selected == part}
        on.pointerdown={grab(part, frame, event)}
        on.pointermove={follow(event)}
        on.pointerup={release()}
        on.pointercancel={@held = none}
        on.click={if @was_dragged { event.stop_propagation() }}
      />
    }
  </Canvas>
}

fn previewed(take pair: Pair, held: Drag?) -> Pair {
  if held is some(it) and it.offset is some((dx, dy)) { repair.move(edit pair, it.part, dx, dy) }
  pair
}

// The parts whose frames differ, and the selected one.
fn movable_parts() -> List<Size> {
  var parts = workspace.findings
    .filter(finding => finding.status != :fixed and not finding.is_of_direction())
    .flat_map(finding => finding.parts)
  if workspace.selected is some(part) and not parts.has(part) { parts.push(part) }
  parts.filter(part => part != root).sorted()
}
