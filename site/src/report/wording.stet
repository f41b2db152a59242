// Puts findings and changes into a designer's words.
import ../rules/causes { is_on_wrong_side }
import ../rules/findings { Finding }
import ../rules/frame { Frame }
import ../rules/pair { Pair }
import ../rules/pixels { Pixels, is_within }

const most_names = 5

// What's wrong, and what to change in the design so that it's right.
pub data Explanation { problem: Text, remedy: Text }

fn Explanation.new(problem: Str, remedy: Str) -> Explanation { Explanation { problem, remedy } }

// `pair` is the one that the finding was found in.
pub fn explain(pair: Pair, finding: Finding) -> Explanation {
  parent = pair.tree.label(finding.parent)
  parts = names(pair, finding.parts)
  subject = if finding.parts.size == 1 { "{parts} is" } else { "{parts} are" }
  side = pair.slot(finding.parts[0])?.anchor() else :center
  match finding.reason {
    :wrong_order => explain_order(pair, finding)
    :wrong_padding(edge, found, expected) => Explanation(
      "{parent} has too {if found > expected { "much" } else { "little" }} {edge.name} padding",
      "Change it from {found.shown()} px to {expected.shown()} px.",
    )
    :wrong_side =>
      Explanation("{subject} on the wrong side of {parent}", "Align to the {side.name}.")
    :off_center => Explanation("{subject} off center in {parent}", "Center horizontally.")
    :wrongly_centered => Explanation("{subject} centered in {parent}", "Align to the {side.name}.")
    :off_middle => Explanation("{subject} off the middle of {parent}", "Center vertically.")
    :out_of_line(sibling) => Explanation(
      "{subject} out of line in {parent}",
      "Line up with the {side.name} edge of {pair.tree.label(sibling)}.",
    )
    :shifted(dx, dy) =>
      Explanation("{subject} out of place in {parent}", "Move {distance(-dx, -dy)}.")
    :resized(part) => Explanation(
      "{subject} a different size",
      "Resize from {size(pair.arabic[part])} to {size(pair.expected(part))}.",
    )
    :missing(_) => Explanation("{subject} missing from {parent}", "Add it at its mirrored place.")
    :extra(_) => Explanation(
      "{subject} only in the Arabic {parent}",
      "Remove it, or match its label to the original's.",
    )
  }
}

// Whether a finding is a row that nobody flipped, which may be one that should keep its direction.
pub fn is_unflipped_row(pair: Pair, finding: Finding) -> Bool {
  part = finding.parts[0]
  finding.reason == :wrong_order
    and not pair.tree.is_protected(part)
    and row_of(pair, part).all(it => pair.arabic[it] is none or is_on_wrong_side(pair, it))
}

fn explain_order(pair: Pair, finding: Finding) -> Explanation {
  parent = pair.tree.label(finding.parent)
  from_left = row_of(pair, finding.parts[0])
  if is_unflipped_row(pair, finding) {
    first = pair.tree.label(from_left[from_left.size - 1])
    Explanation(
      "{parent} still runs left to right",
      "Reverse its order, so that {first} is on the right.",
    )
  } else if pair.tree.is_protected(from_left[0]) {
    Explanation(
      "{parent} should have kept its direction",
      "From the left, put {names(pair, from_left)}.",
    )
  } else {
    Explanation(
      "{parent} is in the wrong order",
      "From the right, put {names(pair, from_left.reversed())}.",
    )
  }
}

// A part and the siblings that are level with it, in the order that they should have from the left.
fn row_of(pair: Pair, part: Size) -> List<Size> {
  own = pair.source[part] else return [part]
  var row = List<Size>()
  for other in 1..pair.tree.size() {
    if pair.tree.parent(other) != pair.tree.parent(part) { continue }
    frame = pair.source[other] else continue
    if other == part or frame.is_beside(own) { row.push(other) }
  }

  row.sorted_by(it => pair.expected(it)?.x else 0)
}

pub fn names(pair: Pair, parts: [Size]) -> Text {
  var labels = parts.map(part => "{pair.tree.label(part)}")
  if labels.size > most_names {
    labels.truncate(most_names - 1)
    labels.push("{parts.size - labels.size} more")
  }

  last = labels.pop() else return ""
  if labels.is_empty() { last } else { "{labels.join(", ")} and {last}" }
}

// How to get a part from one frame to another.
pub fn change(from: Frame?, to: Frame?) -> Text {
  if from == to { return "Leave as it is" }
  after = to else return "Remove"
  before = from else return "Add at {after.x.shown()}, {after.y.shown()}"
  way = distance(after.x - before.x, after.y - before.y)
  if before.has_size_of(after) { return "Move {way}" }
  if way.is_empty() { "Resize to {size(after)}" } else { "Resize to {size(after)} and move {way}" }
}

fn distance(dx: Pixels, dy: Pixels) -> Text {
  var steps = List<Text>()
  if not is_within(dx, 0, 0) {
    steps.push("{dx.abs().shown()} px {if dx < 0 { "left" } else { "right" }}")
  }

  if not is_within(dy, 0, 0) {
    steps.push("{dy.abs().shown()} px {if dy < 0 { "up" } else { "down" }}")
  }

  steps.join(", ")
}

fn size(frame: Frame?) -> Text {
  frame.map(it => "{it.width.shown()} × {it.height.shown()}") else ""
}

pub fn measurements(frame: Frame?) -> Text {
  frame.map(it => "x {it.x.shown()}, y {it.y.shown()}, {size(it)}") else "absent"
}
