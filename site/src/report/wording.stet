// Puts findings and changes into a designer's words.
import ../rules/causes { is_on_wrong_side }
import ../rules/changes { Change }
import ../rules/findings { Finding }
import ../rules/frame { Frame }
import ../rules/mirror { mirrored_direction }
import ../rules/pair { Pair }
import ../rules/pixels { Pixels, is_near, is_within }
import ../rules/swaps { Swap }
import ../rules/tree { Direction }
import ./naming { distinct_names }

const most_names = 5
const most_rows = 3

pub const by_other_corrections = "Put right by the other corrections"
pub const adjusted_by_hand = "Adjusted during the review"

// What's wrong, and what to change in the design so that it's right.
pub data Explanation { problem: Text, remedy: Text }

fn Explanation.new(problem: Str, remedy: Str) -> Explanation { Explanation { problem, remedy } }

// `pair` is the one that the finding was found in.
pub fn explain(pair: Pair, finding: Finding) -> Explanation {
  parent = pair.tree.label(finding.parent)
  parts = names(pair, finding.parts)
  subject = if finding.parts.size == 1 { "{parts} is" } else { "{parts} are" }
  match finding.reason {
    :wrong_order => explain_order(pair, finding)
    :wrong_padding(edge, found, expected) => Explanation(
      "{parent} has too {if found > expected { "much" } else { "little" }} {edge.name} padding",
      "Change it from {found.shown()} px to {expected.shown()} px.",
    )
    :wrong_side => Explanation(
      "{subject} on the wrong side of {parent}",
      "Align {sides(pair, finding, "to", "")}.",
    )
    :off_center => Explanation("{subject} off center in {parent}", "Center horizontally.")
    :wrongly_centered =>
      Explanation("{subject} centered in {parent}", "Align {sides(pair, finding, "to", "")}.")
    :off_middle => Explanation("{subject} off the middle of {parent}", "Center vertically.")
    :out_of_line(sibling) => Explanation(
      "{subject} out of line in {parent}",
      "Line up {sides(pair, finding, "with", " edge of {pair.tree.label(sibling)}")}.",
    )
    :shifted(dx, dy) =>
      Explanation("{subject} out of place in {parent}", "Move {distance(-dx, -dy)}.")
    :crowds(pusher) => Explanation(
      "{pair.tree.label(pusher)} needs more room in {parent}",
      "Move {parts}{shared_move(pair, finding.parts)}, to keep the original's gaps.",
    )
    :resized(part) => Explanation(
      size_problem(pair, part),
      "Resize from {size(pair.arabic[part])} to {size(pair.expected(part))}.",
    )
    :missing(_) => Explanation("{subject} missing from {parent}", "Add it at its mirrored place.")
    :extra(_) => Explanation(
      "{subject} only in the Arabic {parent}",
      "Remove it, or match its label to the original's.",
    )
    :wrong_way(way) => Explanation(wrong_way(parts), "Turn {parts} to point {way.name}.")
  }
}

// As in " 24 px down". It's empty unless the parts' fixes all move them alike.
fn shared_move(pair: Pair, parts: [Size]) -> Text {
  slips = parts.filter_map(part => pair.slip(part))
  Frame { x, y, .. } = slips[0]
  if slips.all(it => is_near(it.x, x) and is_near(it.y, y)) { " {distance(-x, -y)}" } else { "" }
}

pub fn wrong_way(label: Str) -> Text { "{label} points the wrong way" }

fn size_problem(pair: Pair, part: Size) -> Text {
  label = pair.tree.label(part)
  match pair.fit(part).shortage() {
    none => "{label} is a different size"
    some(:hanging(depth)) => "{label} is too short for its contents, by {depth.shown()} px"
    some(:blocked(obstacle, depth)) => {
      side = if obstacle == pair.tree.parent(part) { "the side of " } else { "" }
      "{label} is too wide: {side}{pair.tree.label(obstacle)} is in the way by {depth.shown()} px"
    }
  }
}

// Says where a finding's parts belong: "to the right", or "A to the right, and B to the left".
fn sides(pair: Pair, finding: Finding, preposition: Str, edge: Str) -> Text {
  (to_right, to_left) = ("{preposition} the right{edge}", "{preposition} the left{edge}")
  on_right = finding.parts.filter(part => pair.slot(part)?.anchor() == :right)
  on_left = finding.parts.filter(part => pair.slot(part)?.anchor() == :left)
  if on_left.is_empty() { return to_right }
  if on_right.is_empty() { return to_left }
  "{names(pair, on_right)} {to_right}, and {names(pair, on_left)} {to_left}"
}

// Whether nobody flipped a finding's rows, which may mean that they should keep their direction.
pub fn is_unflipped_row(pair: Pair, finding: Finding) -> Bool {
  if finding.reason != :wrong_order or pair.tree.is_protected(finding.parts[0]) { return false }
  children_of(pair, finding.parent)
    .filter(it => pair.arabic[it] is not none and not is_on_wrong_side(pair, it))
    .all(flipped => not finding.parts.any(part => are_in_row(pair, part, flipped)))
}

fn explain_order(pair: Pair, finding: Finding) -> Explanation {
  parent = pair.tree.label(finding.parent)
  if is_unflipped_row(pair, finding) {
    first = distinct_names(pair.tree, row_of(pair, finding.parts[0]))[0]
    Explanation(
      "{parent} still runs left to right",
      "Reverse its order, so that {first} is on the right.",
    )
  } else if pair.tree.is_protected(finding.parts[0]) {
    Explanation("{parent} should have kept its direction", "From the left, {orders(pair, finding)}")
  } else {
    Explanation("{parent} is in the wrong order", "From the right, {orders(pair, finding)}")
  }
}

// Gives the order of each row that has one of a finding's parts.
fn orders(pair: Pair, finding: Finding) -> Text {
  var text = "", rest = finding.parts
  for _ in 0..most_rows {
    row = row_of(pair, rest[0])
    if not text.is_empty() { text.add(" In another row, ") }
    text.add("put {first_few(distinct_names(pair.tree, row))}.")
    rest.retain(part => not row.has(part))
    if rest.is_empty() { return text }
  }

  "{text} More rows are out of order too."
}

// A part and the siblings that are level with it, in the order that they should be read in.
fn row_of(pair: Pair, part: Size) -> List<Size> {
  from_left = children_of(pair, pair.tree.parent(part))
    .filter(other => are_in_row(pair, part, other))
    .sorted_by(it => pair.slot(it)?.mirrored.x else 0)
  if pair.tree.is_protected(part) { from_left } else { from_left.reversed() }
}

fn children_of(pair: Pair, parent: Size) -> List<Size> {
  List.filled_by(pair.tree.size(), it => Size(it))[1..].filter(it => pair.tree.parent(it) == parent)
}

fn are_in_row(pair: Pair, part: Size, other: Size) -> Bool {
  (some(own), some(theirs)) = (pair.source[part], pair.source[other]) else return false
  other == part or theirs.is_beside(own)
}

// A sentence for each swap, without its period. Rows that are alike share one.
pub fn swap_sentences(pair: Pair, swaps: [Swap]) -> List<Text> {
  var sentences = List<Text>(), seen = Set<Text>()
  for swap in swaps {
    parts = listed(distinct_names(pair.tree, swap.parts))
    sentence = "{parts} have changed places in {pair.tree.label(swap.parent)}"
    if seen.add(sentence) { sentences.push(sentence) }
  }

  sentences
}

// What each of a finding's parts is called beside its move.
pub fn part_names(pair: Pair, finding: Finding) -> List<Text> {
  if finding.reason == :wrong_order { return distinct_names(pair.tree, finding.parts) }
  finding.parts.map(part => "{pair.tree.label(part)}")
}

pub fn names(pair: Pair, parts: [Size]) -> Text {
  first_few(parts.map(part => "{pair.tree.label(part)}"))
}

fn first_few(labels: [Text]) -> Text {
  if labels.size <= most_names { return listed(labels) }
  named = labels[..most_names - 1]
  listed(named + ["{labels.size - named.size} more"])
}

fn listed(take labels: List<Text>) -> Text {
  last = labels.pop() else return ""
  if labels.is_empty() { last } else { "{labels.join(", ")} and {last}" }
}

// What a finding's fix would do to one of its parts.
pub fn fix_for(pair: Pair, finding: Finding, part: Size) -> Text {
  if finding.reason is :wrong_way(way) { return turn(way.opposite(), way) }
  change(pair.arabic[part], pair.expected(part), points: mirrored_direction(pair.tree, part))
}

// What a row of the correction list says to do, starting from the layout as it was `loaded`.
pub fn instruction(loaded: Pair, needed: Change, is_due_to_resizing: Bool) -> Text {
  Change { part, status, from, to } = needed
  container = container_of(loaded, part)
  if from == to and status != :accepted {
    return if is_due_to_resizing {
      "Put right by resizing {container}"
    } else {
      by_other_corrections
    }
  }

  step = change(from, to, points: mirrored_direction(loaded.tree, part))
  if from == loaded.arabic[part] { return step }
  is_added = loaded.arabic[loaded.tree.parent(part)] is none
  "{step}, once {container} is {if is_added { "added" } else { "resized" }}"
}

pub fn will_not_fit(pair: Pair, part: Size) -> Text {
  "{pair.tree.label(part)} won't fit once {container_of(pair, part)} is resized"
}

pub fn has_to_follow(pair: Pair, part: Size) -> Text {
  "{pair.tree.label(part)} has to follow the other corrections"
}

pub fn changed_earlier(pair: Pair, part: Size) -> Text {
  "{pair.tree.label(part)} was changed earlier in the review"
}

fn container_of(pair: Pair, part: Size) -> Str { pair.tree.label(pair.tree.parent(part)) }

pub fn turn(from: Direction, to: Direction) -> Text {
  if from == to { "Leave as it is" } else { "Turn to point {to.name}" }
}

// How to get a part from one frame to another. `points` is for one that has to be added.
pub fn change(from: Frame?, to: Frame?, points: Direction? = none) -> Text {
  if from == to { return "Leave as it is" }
  after = to else return "Remove"
  before = from else return with_direction("Add at {after.x.shown()}, {after.y.shown()}", points)
  way = distance(after.x - before.x, after.y - before.y)
  if before.has_size_of(after) { return "Move {way}" }
  if way.is_empty() { "Resize to {size(after)}" } else { "Resize to {size(after)} and move {way}" }
}

fn distance(dx: Pixels, dy: Pixels) -> Text {
  var steps = List<Text>()
  if not is_within(dx, 0, 0) {
    steps.push("{dx.abs().shown()} px {if dx < 0 { "left" } else { "right" }}")
  }

  if not is_within(dy, 0, 0) {
    steps.push("{dy.abs().shown()} px {if dy < 0 { "up" } else { "down" }}")
  }

  steps.join(", ")
}

fn size(frame: Frame?) -> Text {
  frame.map(it => "{it.width.shown()} × {it.height.shown()}") else ""
}

pub fn measurements(frame: Frame?, points: Direction? = none) -> Text {
  it = frame else return "absent"
  with_direction("x {it.x.shown()}, y {it.y.shown()}, {size(it)}", points)
}

fn with_direction(words: Str, points: Direction?) -> Text {
  if points is some(way) { "{words}, {pointing(way)}" } else { words }
}

pub fn pointing(way: Direction) -> Text { "pointing {way.name}" }
