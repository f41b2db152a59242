// Judges which way the Arabic parts point, and keeps the decisions on that. These are apart from
// the frames, so a part that's out of place too has two differences, which are settled separately.
import json { Json }
import ./findings { Finding, Status }
import ./mirror { mirrored_direction }
import ./tree { Direction, Route, Tree }

// It only counts while the part points that way.
data AcceptedDirection { points: Direction, note: Text }

pub type Arrows {
  // The way that a fix has left a part pointing.
  turned: Map<Size, Direction> = Map(),
  accepted: Map<Size, AcceptedDirection> = Map(),
}

pub Arrows is Json

pub fn Arrows.new() -> Arrows { Arrows {} }

// Which way a part that came with the Arabic edition points now.
pub fn Arrows.points(self, tree: Tree, part: Size) -> Direction? {
  require part < tree.size()

  loaded = try tree.parts[part].arabic_points
  @turned.get(part) else loaded
}

pub fn Arrows.differs(self, tree: Tree, part: Size) -> Bool {
  require part < tree.size()

  is_wrong(tree, part, @points(tree, part))
}

fn came_wrong(tree: Tree, part: Size) -> Bool {
  require part < tree.size()

  is_wrong(tree, part, tree.parts[part].arabic_points)
}

fn is_wrong(tree: Tree, part: Size, points: Direction?) -> Bool {
  require part < tree.size()

  points is some(way) and mirrored_direction(tree, part) is some(right_way) and way != right_way
}

// A part that doesn't differ counts as fixed.
pub fn Arrows.status(self, tree: Tree, part: Size) -> Status {
  require part < tree.size()

  if not @differs(tree, part) { return :fixed }
  if @accepted.get(part)?.points == @points(tree, part) { :accepted } else { :open }
}

// There's one for each part that points the wrong way now, or did as it came.
pub fn Arrows.findings(self, tree: Tree) -> List<Finding> {
  var found = List<Finding>()
  for part in 0..tree.size() {
    if @finding_on(tree, part) is some(finding) { found.push(finding) }
  }

  found
}

fn Arrows.finding_on(self, tree: Tree, part: Size) -> Finding? {
  require part < tree.size()

  status = @status(tree, part)
  if status == :fixed and not came_wrong(tree, part) { return none }
  Finding {
    parent: tree.parent(part),
    reason: :wrong_way(try mirrored_direction(tree, part)),
    status,
    note: if status == :accepted and @accepted.get(part) is some(it) { it.note } else { "" },
    parts: [part],
  }
}

// A row of the correction list.
pub data Turning { status: Status, note: Text, from: Direction, to: Direction }

// It leads from the way that the part came to the way that Fix all would leave it.
pub fn Arrows.turning_of(self, tree: Tree, part: Size) -> Turning? {
  require part < tree.size()

  Finding { status, note, .. } = try @finding_on(tree, part)
  if status != :accepted and not came_wrong(tree, part) { return none }
  to = if status == :accepted { @points(tree, part) } else { mirrored_direction(tree, part) }
  Turning { status, note, from: try tree.parts[part].arabic_points, to: try to }
}

pub fn Arrows.fix(edit self, tree: Tree, part: Size) {
  require part < tree.size()

  if @differs(tree, part) and mirrored_direction(tree, part) is some(right_way) {
    @turned[part] = right_way
    _ = @accepted.swap_remove(part)
  }
}

pub fn Arrows.fix_all(edit self, tree: Tree) {
  for part in 0..tree.size() {
    if @status(tree, part) == :open { @fix(tree, part) }
  }
}

pub fn Arrows.accept(edit self, tree: Tree, part: Size, note: Str) {
  require part < tree.size()

  if @points(tree, part) is some(points) { @accepted[part] = AcceptedDirection { points, note } }
}

// Takes back a fix, or else an acceptance.
pub fn Arrows.reopen(edit self, part: Size, was_fixed: Bool) {
  if was_fixed { _ = @turned.swap_remove(part) }
  _ = @accepted.swap_remove(part)
}

// Layouts that are loaded again have no fixes, and an acceptance goes to the part with its route.
pub fn Arrows.reloaded(self, old_routes: [Route], new_routes: [Route]) -> Arrows {
  var next = Arrows()
  for part, acceptance in @accepted {
    if new_routes.find(old_routes[part]) is some(twin) { next.accepted[twin] = acceptance }
  }

  next
}
