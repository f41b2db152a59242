// Gathers the children of each parent that's to be arranged. A parent's size depends on theirs, so
// this goes from the inside out.
import ../fit { Axis }
import ../pair { Pair }
import ../pixels { Pixels }
import ../tree { Tree, root }
import ./extents { Extent, Order }
import ./family { Family, Member, Sizing }
import ./growth { growth_of, has_grown }
import ./hugs { backgrounds }
import ./runs { Runs }
import ./sizing { hug_of, sizing_of }

// What's to be done with a part's children. They `flow` if there's growth among them. With none,
// flowing is still how to `center` a run in a new width, but it isn't needed to `uncover` them.
pub table Task | may_flow: Bool {
  skip         | false
  flow         | true
  center       | true
  uncover      | false
}

// Only a family that's arranged across has runs. `sizing` is the parent's own, and `hug` is the
// growth that it would have if it hugged, if it may.
pub data Parent { part: Size, family: Family, runs: Runs?, sizing: Sizing, hug: Pixels? }

// The parts whose children are to be arranged, in order.
pub fn parents_along(pair: Pair, axis: Axis, tasks: [Task]) -> List<Parent> {
  claim every parent in result { has_task(pair.tree, parent, tasks) }

  // Both are filled from the last part to the first.
  var children = List.filled(pair.tree.size(), List<(Size, Sizing)>()), parents = List<Parent>()
  for part in reverse 0..pair.tree.size() {
    invariant every parent in parents { has_task(pair.tree, parent, tasks) }
    invariant every family in children {
      every child in family { is_to_arrange(pair.tree, child.0, tasks) }
    }

    // With no change along this axis, there's nothing to flow or to hug.
    has_changed = growth_of(pair, part, axis) != 0 or children[part].any(((_, it)) => it.own != 0)
    is_arranged = tasks[part] != :skip and has_changed
    if is_arranged {
      parents.push(parent_of(pair, part, axis, children[part].reversed(), tasks))
    }

    if part == root or tasks[pair.tree.parent(part)] == :skip or pair.source[part] is none {
      continue
    }

    sizing = if is_arranged {
      parents[parents.size - 1].sizing
    } else {
      sizing_of(pair, part, axis, none)
    }

    children[pair.tree.parent(part)].push((part, sizing))
  }

  parents.reverse()
  parents
}

fn parent_of(
  pair: Pair,
  part: Size,
  axis: Axis,
  children: [(Size, Sizing)],
  tasks: [Task],
) -> Parent {
  claim every member in result.family.members { children.any(child => child.0 == member.part) }

  var members = children.map(((child, sizing)) => {
    slot = pair.slot(child) else panic("the original has it, and both editions have its parent")
    Member { part: child, slot, actual: pair.arabic[child], before: slot.extent(axis), sizing }
  })

  grows = members.map(it => tasks[it.part].may_flow or has_grown(pair, it.part))
  for at, is_background in backgrounds(members.map(it => it.slot.mirrored), grows) {
    members[at].is_background = is_background
  }

  var family = Family {
    axis,
    order: Order(members.map(it => it.before)),
    contents: extent_of(members.filter(it => not it.is_background).map(it => it.before)),
    members,
    room: pair.source[part]?.length(axis) else panic("both editions have it"),
    growth: growth_of(pair, part, axis),
    may_flow: tasks[part].may_flow,
    tolerance: pair.tolerance,
  }

  runs = if axis == :across { some(Runs(family)) } else { none }
  may_hug = if part == root { axis == :down } else { pair.tree.parts[part].kind != :text }
  hug = if may_hug and family.may_flow { hug_of(pair, family, runs) } else { none }
  family.hug = hug
  sizing = sizing_of(pair, part, axis, family)

  // The screen scrolls, so its contents may hang below it, even if it has hugged them.
  if part == root { family.hug = none }
  Parent { part, family, runs, sizing, hug }
}

fn extent_of(extents: [Extent]) -> Extent? {
  Extent { start: try extents.map(it => it.start).min(), end: try extents.map(it => it.end).max() }
}

pub spec fn is_to_arrange(tree: Tree, part: Size, tasks: [Task]) -> Bool {
  part < tree.size() and tasks.get(tree.parent(part)) != :skip
}

spec fn has_task(tree: Tree, parent: Parent, tasks: [Task]) -> Bool {
  every member in parent.family.members { is_to_arrange(tree, member.part, tasks) }
}
