part of review

proof fn routes_decide_what_carries_over(
  before: Pair,
  old_routes: [Route],
  after: Pair,
  new_routes: [Route],
) {
  require before.tree.has_routes(old_routes) and old_routes.size == before.tree.size()
  require after.tree.has_routes(new_routes) and new_routes.size == after.tree.size()
  claim are_distinct(old_routes) and are_distinct(new_routes)
  claim every part in 0..old_routes.size {
    every twin in 0..new_routes.size {
      (old_routes[part] == new_routes[twin]) == before.tree.is_same_part(part, after.tree, twin)
    }
  } by {
    routes_tell_parts_apart(before.tree, old_routes, part, after.tree, new_routes, twin)
  }

  routes_are_distinct(before.tree, old_routes)
}

spec fn are_distinct(routes: [Route]) -> Bool {
  every part in 0..routes.size {
    every other in 0..routes.size { routes[part] != routes[other] or part == other }
  }
}

proof fn routes_are_distinct(tree: Tree, routes: [Route]) {
  require tree.has_routes(routes)
  claim are_distinct(routes)

  prove every part in 0..routes.size {
    every other in 0..routes.size { routes[part] != routes[other] or part == other }
  } by {
    routes_tell_parts_apart(tree, routes, part, tree, routes, other)
    a_part_is_only_itself(tree, part, other)
  }
}
