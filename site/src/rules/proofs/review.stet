part of review

proof fn routes_find_the_same_parts(
  before: Tree,
  old_routes: [Route],
  after: Tree,
  new_routes: [Route],
) {
  require before.has_routes(old_routes) and old_routes.size == before.size()
  require after.has_routes(new_routes) and new_routes.size == after.size()
  claim are_distinct(old_routes) and are_distinct(new_routes)
  claim every part in 0..old_routes.size {
    every twin in 0..new_routes.size {
      (old_routes[part] == new_routes[twin]) == before.is_same_part(part, after, twin)
    }
  } by {
    routes_tell_parts_apart(before, old_routes, part, after, new_routes, twin)
  }

  routes_are_distinct(before, old_routes)
}

proof fn routes_are_distinct(tree: Tree, routes: [Route]) {
  require tree.has_routes(routes)
  claim are_distinct(routes)

  prove every part in 0..routes.size {
    every other in 0..routes.size { routes[part] != routes[other] or part == other }
  } by {
    routes_tell_parts_apart(tree, routes, part, tree, routes, other)
    a_part_is_only_itself(tree, part, other)
  }
}
