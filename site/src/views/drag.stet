// A part that's being dragged on the Arabic canvas. Nothing changes until it's let go.
import ../rules/pair { Pair }
import ../rules/pixels { Pixels }

// These are in pixels of the display, so they feel the same at any zoom.
const least_travel = 4.0
const snap_reach = 6.0
const farthest = 1_000_000

// `scale` is how many of the screen's pixels there are to one of the display's.
pub data Drag {
  part: Size,
  pointer: Int,
  start: (F64, F64),
  scale: F64,
  // This is none while the press may still be a click.
  offset: (Pixels, Pixels)? = none,
}

// Each way, the part snaps to its expected place once it's near.
pub fn Drag.follow(edit self, pair: Pair, x: F64, y: F64) {
  (across, down) = (x - @start.0, y - @start.1)
  if @offset is none and across.hypot(down) < least_travel { return }
  actual = pair.arabic[@part] else return
  target = pair.slot(@part)?.place(actual) else actual
  @offset = (@snapped(across, target.x - actual.x), @snapped(down, target.y - actual.y))
}

fn Drag.snapped(self, travel: F64, to_target: Pixels) -> Pixels {
  distance = travel * @scale
  if (distance - F64(to_target)).abs() <= snap_reach * @scale { return to_target }
  Pixels(distance.round().to_int_clamped(-farthest, farthest))
}
