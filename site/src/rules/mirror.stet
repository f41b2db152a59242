// The mirror image of a layout, and the laws that it obeys.
import ./frame { Frame }
import ./tree { Direction, Layout, Tree, root }

pub fn mirror(tree: Tree, layout: [Frame?]) -> Layout {
  require layout.size == tree.size()
  claim is_mirror(tree, layout, result)

  var mirrored: Layout = []
  for part in 0..layout.size { mirrored.push(mirror_part(tree, layout, part)) }

  mirrored
}

// Where one part goes in its parent when the layout is mirrored.
pub fn mirror_part(tree: Tree, layout: [Frame?], part: Size) -> Frame? {
  require part < tree.size() and layout.size == tree.size()
  claim is_mirror_of_part(tree, layout, part, result)

  frame = try layout[part]
  if part == root or tree.is_protected(part) { return frame }
  parent = layout[tree.parent(part)] else return frame
  frame.flipped_in(parent)
}

// Which way a part points in the expected mirror, if the original says. A mark on the part itself
// keeps its direction too, though it doesn't keep its place.
pub fn mirrored_direction(tree: Tree, part: Size) -> Direction? {
  require part < tree.size()
  claim (result is none) == (tree.parts[part].source_points is none)
  claim if result is not none {
    (result == tree.parts[part].source_points) == is_kept(tree, part)
  }

  proof if tree.is_protected(part) { only_a_marked_group_protects(tree, part) }
  prove every group in 0..tree.size() {
    if tree.parts[group].keeps_direction and tree.is_inside(part, group) { tree.is_protected(part) }
  } by {
    a_marked_group_protects(tree, group, part)
  }

  way = try tree.parts[part].source_points
  if tree.parts[part].keeps_direction or tree.is_protected(part) { way } else { way.opposite() }
}

// It's marked to keep its direction, or a group that it's in is.
pub spec fn is_kept(tree: Tree, part: Size) -> Bool {
  require part < tree.size()

  tree.parts[part].keeps_direction or any group in 0..tree.size() {
    tree.parts[group].keeps_direction and tree.is_inside(part, group)
  }
}

pub fn mirrored_directions(tree: Tree) -> List<Direction?> {
  List.filled_by(tree.size(), part => mirrored_direction(tree, part))
}

pub spec fn is_mirror(tree: Tree, before: [Frame?], after: [Frame?]) -> Bool {
  before.size == tree.size()
    and after.size == tree.size()
    and every part in 0..tree.size() { is_mirror_of_part(tree, before, part, after[part]) }
}

// The gap that a part had on its right is now on its left, unless it's protected. Nothing else
// changes.
spec fn is_mirror_of_part(tree: Tree, layout: [Frame?], part: Size, image: Frame?) -> Bool {
  require part < tree.size() and layout.size == tree.size()

  before = layout[part] else return image is none
  after = image else return false
  left_gap = if part != root
      and not tree.is_protected(part)
      and layout[tree.parent(part)] is some(parent) {
    parent.width - before.x - before.width
  } else {
    before.x
  }

  after.x == left_gap
    and after.y == before.y
    and after.width == before.width
    and after.height == before.height
}

pub proof fn mirroring_twice_restores_every_position(
  tree: Tree,
  layout: [Frame?],
  once: [Frame?],
  twice: [Frame?],
) {
  require is_mirror(tree, layout, once) and is_mirror(tree, once, twice)
  claim twice == layout
}

// Everything in a protected group travels exactly as far across the screen as the group does.
pub proof fn a_protected_group_moves_as_a_unit(
  tree: Tree,
  before: [Frame?],
  after: [Frame?],
  group: Size,
  part: Size,
) {
  require is_mirror(tree, before, after) and group < tree.size() and part < tree.size()
  require tree.parts[group].keeps_direction and tree.is_inside(part, group)
  claim tree.is_protected(part)
  claim tree.left_edge(after, part) - tree.left_edge(before, part)
    == tree.left_edge(after, group) - tree.left_edge(before, group)
  decreases part

  if tree.parent(part) != group {
    a_protected_group_moves_as_a_unit(tree, before, after, group, tree.parent(part))
  }
}

pub proof fn a_protected_group_keeps_its_order(
  tree: Tree,
  before: [Frame?],
  after: [Frame?],
  group: Size,
  a: Size,
  b: Size,
) {
  require is_mirror(tree, before, after)
    and group < tree.size()
    and tree.parts[group].keeps_direction
  require a < tree.size()
    and tree.is_inside(a, group)
    and b < tree.size()
    and tree.is_inside(b, group)
  claim (tree.left_edge(after, a) < tree.left_edge(after, b))
    == (tree.left_edge(before, a) < tree.left_edge(before, b))

  a_protected_group_moves_as_a_unit(tree, before, after, group, a)
  a_protected_group_moves_as_a_unit(tree, before, after, group, b)
}

proof fn a_marked_group_protects(tree: Tree, group: Size, part: Size) {
  require group < tree.size() and part < tree.size()
  require tree.parts[group].keeps_direction and tree.is_inside(part, group)
  claim tree.is_protected(part)
  decreases part

  if tree.parent(part) != group { a_marked_group_protects(tree, group, tree.parent(part)) }
}

pub proof fn only_a_marked_group_protects(tree: Tree, part: Size) {
  require part < tree.size() and tree.is_protected(part)
  claim any group in 0..tree.size() {
    tree.parts[group].keeps_direction and tree.is_inside(part, group)
  }

  decreases part

  parent = tree.parent(part)
  if not tree.parts[parent].keeps_direction { only_a_marked_group_protects(tree, parent) }
}

// Flipping each part in its parent adds up to a reflection of the whole screen.
pub proof fn the_rest_is_reflected(tree: Tree, before: [Frame?], after: [Frame?], part: Size) {
  require is_mirror(tree, before, after) and tree.has_layout(before)
  require part < tree.size() and not tree.is_protected(part)
  claim if before[part] is some(frame) and before[root] is some(screen) {
    tree.left_edge(after, part)
      == screen.width.units - tree.left_edge(before, part) - frame.width.units
  }

  decreases part

  if part != root {
    the_rest_is_reflected(tree, before, after, tree.parent(part))
  }
}
