part of tree

pub spec fn Tree.has_routes(self, routes: [Route]) -> Bool {
  0 < routes.size <= @parts.size and routes[root].size == 0 and every part in 1..routes.size {
    routes[part].last() is some(turn)
      and turn.label == @parts[part].label
      and turn.rank == @count_named(@parts[part].parent, @parts[part].label, part)
      and routes[part] == routes[@parts[part].parent] + [turn]
  }
}

pub spec fn are_distinct(routes: [Route]) -> Bool {
  every part in 0..routes.size {
    every other in 0..routes.size { routes[part] != routes[other] or part == other }
  }
}

pub proof fn routes_tell_parts_apart(
  first: Tree,
  first_routes: [Route],
  part: Size,
  second: Tree,
  second_routes: [Route],
  twin: Size,
) {
  require first.has_routes(first_routes) and part < first_routes.size
  require second.has_routes(second_routes) and twin < second_routes.size
  claim (first_routes[part] == second_routes[twin]) == first.is_same_part(part, second, twin)
  decreases part

  if part != root and twin != root {
    routes_tell_parts_apart(
      first,
      first_routes,
      first.parent(part),
      second,
      second_routes,
      second.parent(twin),
    )
  }
}

// A part stands for itself, and for no other in its tree.
pub proof fn a_part_is_only_itself(tree: Tree, part: Size, other: Size) {
  require part < tree.size() and other < tree.size()
  claim tree.is_same_part(part, tree, other) == (part == other)
  decreases part

  if part != root and other != root {
    a_part_is_only_itself(tree, tree.parent(part), tree.parent(other))
    if part < other {
      prove tree.parts[1..other]
        == tree.parts[1..part] + [tree.parts[part]] + tree.parts[part + 1..other]
    }

    if other < part {
      prove tree.parts[1..part]
        == tree.parts[1..other] + [tree.parts[other]] + tree.parts[other + 1..part]
    }
  }
}

pub proof fn like_trees_protect_alike(first: Tree, second: Tree, part: Size) {
  require first.has_shape_of(second) and part < first.size()
  claim first.is_protected(part) == second.is_protected(part)
  decreases part

  if part != root { like_trees_protect_alike(first, second, first.parent(part)) }
}

pub proof fn like_trees_nest_alike(first: Tree, second: Tree, part: Size, group: Size) {
  require first.has_shape_of(second) and part < first.size()
  claim first.is_inside(part, group) == second.is_inside(part, group)
  decreases part

  if part != root {
    like_trees_nest_alike(first, second, first.parent(part), group)
  }
}
