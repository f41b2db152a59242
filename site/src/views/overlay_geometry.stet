// The geometry of what's drawn over a canvas, and of pointing at it. It's all measured from the
// corner of the screen.
import ../rules/frame { Frame }
import ../rules/pair { Pair }
import ../rules/pixels { Pixels, is_within }
import ../rules/tree { Tree, root }

// Where a part should be, inside its parent as that stands now.
pub fn target_of(pair: Pair, part: Size) -> Frame? {
  parent = try pair.tree.on_screen(pair.arabic, pair.tree.parent(part))
  pair.expected(part)?.moved(parent.x, parent.y)
}

// A line across the gap between a part and its parent's edge. It's negative if the part sticks out.
pub data Ruler { line: Frame, pixels: Pixels }

pub fn rulers_for(parts: Tree, layout: [Frame?], part: Size) -> List<Ruler> {
  own = parts.on_screen(layout, part) else return []
  parent = parts.on_screen(layout, parts.parent(part)) else return []
  [(parent.x, own.x), (own.right(), parent.right())]
    .filter(((from, to)) => not is_within(from, to, 0))
    .map(((from, to)) => Ruler {
      line: Frame(min(from, to), own.bottom(), (to - from).abs(), 0),
      pixels: to - from,
    })
}

// An SVG path from the middle of one frame to the middle of another, with a head of the given
// length. It bows to its left, so the arrows of two parts that swap places don't overlap.
pub fn arrow(from: Frame, to: Frame, head: F64) -> Text {
  ((x1, y1), (x2, y2)) = (middle_of(from), middle_of(to))
  (bend_x, bend_y) = ((x1 + x2) / 2.0 + (y2 - y1) / 4.0, (y1 + y2) / 2.0 - (x2 - x1) / 4.0)
  length = (bend_x - x2).hypot(bend_y - y2)

  // A short arrow would only hide the part.
  if length < head * 2.0 { return "" }
  (back_x, back_y) = ((bend_x - x2) * head / length, (bend_y - y2) * head / length)
  shaft = "M{point(x1, y1)} Q{point(bend_x, bend_y)} {point(x2, y2)}"
  one_barb = point(x2 + back_x - back_y / 2.0, y2 + back_y + back_x / 2.0)
  other_barb = point(x2 + back_x + back_y / 2.0, y2 + back_y - back_x / 2.0)
  "{shaft} M{one_barb} L{point(x2, y2)} L{other_barb}"
}

fn middle_of(frame: Frame) -> (F64, F64) {
  (F64(frame.x + frame.right()) / 2.0, F64(frame.y + frame.bottom()) / 2.0)
}

fn point(x: F64, y: F64) -> Text { "{x.to_fixed(1)},{y.to_fixed(1)}" }

// The part that a click picks, which is the smallest one there. A protected group is picked whole,
// until it or something in it is selected.
pub fn part_at(parts: Tree, layout: [Frame?], x: Pixels, y: Pixels, selected: Size?) -> Size? {
  var hits = List<(Size, F64)>()
  for part in reverse 1..parts.size() {
    frame = parts.on_screen(layout, part) else continue
    if frame.has_point(x, y) { hits.push((part, F64(frame.width) * F64(frame.height))) }
  }

  (smallest, _) = try hits.min_by(((_, area)) => area)
  var group = smallest
  while parts.is_protected(group) { group = parts.parent(group) }
  has_entered = selected is some(part) and (part == group or parts.is_inside(part, group))
  if has_entered or group == root { smallest } else { group }
}
