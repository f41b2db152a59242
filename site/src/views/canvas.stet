import icons { Icon }
import ../rules/frame { Frame }
import ../rules/pair { Pair }
import ../rules/pixels { Pixels }
import ../rules/tree { Direction, Edition, Tree, root }
import ../workspace
import ./overlay_geometry { part_at }
import ./shapes { shapes_of }

// Draws a screen. Its children are drawn over the shapes, in the screen's own pixels. A click
// selects a part, and the tree of parts does the same for the keyboard.
pub view Canvas(
  pair: Pair,
  layout: [Frame?],
  directions: [Direction?],
  edition: Edition,
  is_mirrored: Bool,
  children: view(),
  ...div,
) {
  fn pick(pixel: (Pixels, Pixels)) {
    workspace.select(part_at(pair.tree, layout, pixel.0, pixel.1, workspace.selected))
  }

  screen = layout[root] else return
  <div
    class="canvas"
    role="presentation"
    style.--screen-width={F64(screen.width)}
    style.--screen-height={F64(screen.height)}
    on.click={pick(pixel_under(event, screen))}
    ...
  >
    for shape in shapes_of(pair, layout, edition, is_mirrored) {
      <Placed
        frame={shape.frame}
        class="shape glides kind-{shape.kind.name} anchor-{shape.anchor.name}"
        class.on-color={shape.is_on_color}
        class.bare={shape.is_bare}
        class.wraps={shape.line_count() > 1}
        style.--font={shape.font_size()}
      >
        // An icon's own sign, such as ←, wouldn't turn with its arrow.
        is_arrow = shape.kind == :icon and directions[shape.part] is not none
        if not shape.words.is_empty() and not is_arrow { <bdi>{shape.words}</bdi> }
      </Placed>
    }
    <Pointers tree={pair.tree} layout={layout} directions={directions}/>
    children()
  </div>
}

// An arrow for each part that points. It's in the middle of an icon, and at the foot of any other.
view Pointers(tree: Tree, layout: [Frame?], directions: [Direction?]) {
  for part, points in directions key part {
    way = points else continue
    frame = tree.on_screen(layout, part) else continue
    details = tree.parts[part]
    <Placed frame={frame} class="pointer glides" class.at-foot={details.kind != :icon}>
      <span class="points-{way.name}" role="img" aria-label="{details.label} points {way.name}">
        <Icon name={icons.arrow_right}/>
      </span>
    </Placed>
  }
}

pub view Placed(frame: Frame, children: view(), ...div) {
  <div
    class="placed"
    role="presentation"
    style.--x={F64(frame.x)}
    style.--y={F64(frame.y)}
    style.--width={F64(frame.width)}
    style.--height={F64(frame.height)}
    ...
  >
    children()
  </div>
}

// The pixel of the screen that a canvas's event is over.
fn pixel_under(event: PointerEvent, screen: Frame) -> (Pixels, Pixels) {
  scale = F64(screen.width) / max(event.width, 1.0)
  (
    Pixels((event.x * scale).floor().to_int_clamped(0, screen.width.to_int(:down))),
    Pixels((event.y * scale).floor().to_int_clamped(0, screen.height.to_int(:down))),
  )
}
