part of arrangement

// No child of a parent that's to be skipped has a track.
spec fn skips(pair: Pair, tasks: [Task]) -> Bool {
  every part in 1..pair.tree.size() {
    is_to_arrange(pair.tree, part, tasks) or pair.stands_alone(part)
  }
}

spec fn is_to_arrange(tree: Tree, part: Size, tasks: [Task]) -> Bool {
  part < tree.size() and tasks.get(tree.parent(part)) != :skip
}

spec fn has_task(tree: Tree, parent: Parent, tasks: [Task]) -> Bool {
  every member in parent.family.members { is_to_arrange(tree, member.part, tasks) }
}

proof fn growth_is_inside_the_parent_too(pair: Pair, part: Size) {
  require root < part < pair.tree.size()
  claim if holds_no_growth(pair, pair.tree.parent(part)) {
    is_ungrown(pair, part) and holds_no_growth(pair, part)
  }

  prove every inner in 1..pair.tree.size() {
    if pair.tree.is_inside(inner, part) { pair.tree.is_inside(inner, pair.tree.parent(part)) }
  }
}
