// Judges which way the Arabic parts point, and keeps the decisions on that. These are apart from
// the frames, so a part that's out of place too has two differences, which are settled separately.
import json { Json }
import ./findings { Finding, Status, times_reported }
import ./mirror { is_kept, mirrored_direction }
import ./tree { Direction, Route, Tree, are_distinct }

// It only counts while the part points that way.
data AcceptedDirection { points: Direction, note: Text }

pub type Arrows {
  // The way that a fix has left a part pointing.
  turned: Map<Size, Direction> = Map(),
  accepted: Map<Size, AcceptedDirection> = Map(),
}

pub Arrows is Json

pub fn Arrows.new() -> Arrows { Arrows {} }

// Which way a part that came with the Arabic edition points now.
pub fn Arrows.points(self, tree: Tree, part: Size) -> Direction? {
  require part < tree.size()
  claim (result is none) == (tree.parts[part].arabic_points is none)
  claim @is_turned(part) or result == tree.parts[part].arabic_points

  loaded = try tree.parts[part].arabic_points
  @turned.get(part) else loaded
}

pub spec fn Arrows.is_turned(self, part: Size) -> Bool { @turned.has(part) }

pub fn Arrows.differs(self, tree: Tree, part: Size) -> Bool {
  require part < tree.size()
  claim result == points_wrongly(tree, part, @points(tree, part))

  is_wrong(tree, part, @points(tree, part))
}

pub fn came_wrong(tree: Tree, part: Size) -> Bool {
  require part < tree.size()
  claim result == points_wrongly(tree, part, tree.parts[part].arabic_points)

  is_wrong(tree, part, tree.parts[part].arabic_points)
}

fn is_wrong(tree: Tree, part: Size, points: Direction?) -> Bool {
  require part < tree.size()

  points is some(way) and mirrored_direction(tree, part) is some(right_way) and way != right_way
}

// Both editions say. They agree though the part should have been turned, or the other way round.
spec fn points_wrongly(tree: Tree, part: Size, points: Direction?) -> Bool {
  require part < tree.size()

  (some(original), some(arabic)) = (tree.parts[part].source_points, points) else return false
  (arabic == original) != is_kept(tree, part)
}

// A part that doesn't differ counts as fixed.
pub fn Arrows.status(self, tree: Tree, part: Size) -> Status {
  require part < tree.size()
  claim (result != :fixed) == points_wrongly(tree, part, @points(tree, part))
  claim if result == :accepted { @accepted.has(part) }

  if not @differs(tree, part) { return :fixed }
  if @accepted.get(part)?.points == @points(tree, part) { :accepted } else { :open }
}

// There's one for each part that points the wrong way now, or did as it came.
pub fn Arrows.findings(self, tree: Tree) -> List<Finding> {
  claim every part in 0..tree.size() { times_reported(result, part) == @times_due(tree, part) }
  claim every finding in result { @is_told_by(tree, finding) }

  var found = List<Finding>()
  for part in 0..tree.size() {
    invariant every it in 0..tree.size() {
      times_reported(found, it) == if it < part { @times_due(tree, it) } else { 0 }
    }

    if @finding_on(tree, part) is some(finding) { found.push(finding) }
  }

  found
}

pub spec fn Arrows.times_due(self, tree: Tree, part: Size) -> Int {
  require part < tree.size()

  if @differs(tree, part) or came_wrong(tree, part) { 1 } else { 0 }
}

// It has one part, that part's status and note, and the way that the expected mirror points it.
pub spec fn Arrows.is_told_by(self, tree: Tree, finding: Finding) -> Bool {
  [part] = finding.parts else return false
  part < tree.size()
    and finding.reason is :wrong_way(way)
    and mirrored_direction(tree, part) == way
    and finding.status == @status(tree, part)
    and if finding.status == :accepted { @accepted.get(part)?.note == finding.note }
}

fn Arrows.finding_on(self, tree: Tree, part: Size) -> Finding? {
  require part < tree.size()
  claim (result is none) == (@times_due(tree, part) == 0)
  claim if result is some(finding) { finding.parts == [part] and @is_told_by(tree, finding) }

  status = @status(tree, part)
  if status == :fixed and not came_wrong(tree, part) { return none }
  Finding {
    parent: tree.parent(part),
    reason: :wrong_way(try mirrored_direction(tree, part)),
    status,
    note: if status == :accepted and @accepted.get(part) is some(it) { it.note } else { "" },
    parts: [part],
  }
}

// A row of the correction list.
pub data Turning { status: Status, note: Text, from: Direction, to: Direction }

// It leads from the way that the part came to the way that Fix all would leave it.
pub fn Arrows.turning_of(self, tree: Tree, part: Size) -> Turning? {
  require part < tree.size()
  claim (result is not none) == (came_wrong(tree, part) or @status(tree, part) == :accepted)
  claim if result is some(it) {
    it.status == @status(tree, part)
      and tree.parts[part].arabic_points == it.from
      and points_wrongly(tree, part, it.to) == (it.status == :accepted)
  }

  Finding { status, note, .. } = try @finding_on(tree, part)
  if status != :accepted and not came_wrong(tree, part) { return none }
  to = if status == :accepted { @points(tree, part) } else { mirrored_direction(tree, part) }
  Turning { status, note, from: try tree.parts[part].arabic_points, to: try to }
}

pub fn Arrows.fix(edit self, tree: Tree, part: Size) {
  require part < tree.size()
  claim not @differs(tree, part)
  claim @only_changes(old self, part)

  if @differs(tree, part) and mirrored_direction(tree, part) is some(right_way) {
    @turned[part] = right_way
    _ = @accepted.swap_remove(part)
  }
}

pub fn Arrows.fix_all(edit self, tree: Tree) {
  claim every part in 0..tree.size() { @has_settled(old self, tree, part) }

  for part in 0..tree.size() {
    invariant every done in 0..part { @has_settled(old self, tree, done) }
    invariant every later in part..tree.size() { @agrees_with(old self, later) }

    if @status(tree, part) == :open { @fix(tree, part) }
  }
}

// A part that was open now points the right way, and any other is as it was.
pub spec fn Arrows.has_settled(self, before: Arrows, tree: Tree, part: Size) -> Bool {
  require part < tree.size()

  if before.status(tree, part) == :open {
    not @differs(tree, part)
  } else {
    @agrees_with(before, part)
  }
}

spec fn Arrows.agrees_with(self, other: Arrows, part: Size) -> Bool {
  @turned.get(part) == other.turned.get(part) and @accepted.get(part) == other.accepted.get(part)
}

spec fn Arrows.only_changes(self, before: Arrows, part: Size) -> Bool {
  every other: Size { other == part or @agrees_with(before, other) }
}

pub fn Arrows.accept(edit self, tree: Tree, part: Size, note: Str) {
  require part < tree.size()
  claim @status(tree, part) != :open and @points(tree, part) == (old self).points(tree, part)
  claim @only_changes(old self, part)

  if @points(tree, part) is some(points) { @accepted[part] = AcceptedDirection { points, note } }
}

// Takes back a fix, or else an acceptance.
pub fn Arrows.reopen(edit self, part: Size, was_fixed: Bool) {
  claim not @accepted.has(part)
  claim @turned.get(part) == if was_fixed { none } else { (old @turned).get(part) }
  claim @only_changes(old self, part)

  if was_fixed { _ = @turned.swap_remove(part) }
  _ = @accepted.swap_remove(part)
}

// Layouts that are loaded again have no fixes, and an acceptance goes to the part with its route.
pub fn Arrows.reloaded(self, old_routes: [Route], new_routes: [Route]) -> Arrows {
  proved require are_distinct(old_routes) and are_distinct(new_routes)
  claim result.turned.is_empty()
  claim every part, acceptance in @accepted {
    every twin in 0..new_routes.size {
      if old_routes.get(part) == new_routes[twin] { result.accepted.get(twin) == acceptance }
    }
  }

  claim every twin, acceptance in result.accepted {
    twin < new_routes.size and any part, earlier in @accepted {
      earlier == acceptance and old_routes.get(part) == new_routes[twin]
    }
  }

  var next = Arrows()
  for part, acceptance in @accepted {
    invariant every done, earlier in @accepted {
      _rest.has(done) or every twin in 0..new_routes.size {
        if old_routes.get(done) == new_routes[twin] { next.accepted.get(twin) == earlier }
      }
    }

    if new_routes.find(old_routes[part]) is some(twin) { next.accepted[twin] = acceptance }
  }

  next
}

// Nothing is turned. Each acceptance has passed to the same part in the new tree, and to no other.
pub spec fn Arrows.is_carried_from(self, before: Arrows, old_tree: Tree, tree: Tree) -> Bool {
  @turned.is_empty()
    and (every part, acceptance in before.accepted {
      every twin in 0..tree.size() {
        if part < old_tree.size() and old_tree.is_same_part(part, tree, twin) {
          @accepted.get(twin) == acceptance
        }
      }
    })
    and every twin, acceptance in @accepted {
      twin < tree.size() and any part, earlier in before.accepted {
        earlier == acceptance and part < old_tree.size() and old_tree.is_same_part(part, tree, twin)
      }
    }
}
