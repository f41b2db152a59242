import ../rules/frame { Frame }
import ./shapes { Shape }

// Draws a screen. Its children are drawn over the shapes, in the screen's own pixels.
pub view Canvas(screen: Frame, shapes: [Shape], children: view(), ...div) {
  <div
    class="canvas"
    role="group"
    style.--screen-width={screen.width}
    style.--screen-height={screen.height}
    ...
  >
    for shape in shapes {
      <Placed
        frame={shape.frame}
        class="shape glides kind-{shape.kind.name} anchor-{shape.anchor.name}"
        class.on-color={shape.is_on_color}
        class.bare={shape.is_bare}
        class.wraps={shape.line_count() > 1}
        style.--font={shape.font_size()}
      >
        if not shape.words.is_empty() { <bdi>{shape.words}</bdi> }
      </Placed>
    }
    children()
  </div>
}

pub view Placed(frame: Frame, children: view(), ...div) {
  <div
    class="placed"
    style.--x={frame.x}
    style.--y={frame.y}
    style.--width={frame.width}
    style.--height={frame.height}
    ...
  >
    children()
  </div>
}

// The pixel of the screen that a canvas's event is over.
pub fn pixel_under(event: PointerEvent, screen: Frame) -> (Int, Int) {
  scale = F64(screen.width) / max(event.width, 1.0)
  (
    (event.x * scale).floor().to_int_clamped(0, screen.width),
    (event.y * scale).floor().to_int_clamped(0, screen.height),
  )
}
