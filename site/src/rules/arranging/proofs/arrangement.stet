part of arrangement

// No child of a parent that's to be skipped has a track.
spec fn skips(pair: Pair, tasks: [Task]) -> Bool {
  every part in 1..pair.tree.size() {
    is_to_arrange(pair.tree, part, tasks) or pair.stands_alone(part)
  }
}

pub proof fn labels_have_no_say(first: Pair, second: Pair) {
  require identical(second, Pair { ..first, tree: second.tree })
  require first.tree.has_shape_of(second.tree)
  claim if leaves_ungrown_alone(first) { leaves_ungrown_alone(second) }

  prove every inner in 0..first.tree.size() {
    every group in 0..first.tree.size() {
      second.tree.is_inside(inner, group) == first.tree.is_inside(inner, group)
    }
  } by {
    like_trees_nest_alike(second.tree, first.tree, inner, group)
  }

  prove every part in 0..first.tree.size() {
    if is_kept_centered(first, part) { is_kept_centered(second, part) }
  } by {
    labels_change_no_verdict(Pair { ..first, fits: [] }, Pair { ..second, fits: [] }, part)
  }
}

proof fn labels_change_no_verdict(first: Pair, second: Pair, part: Size) {
  require identical(second, Pair { ..first, tree: second.tree })
  require first.tree.has_shape_of(second.tree) and part < first.tree.size()
  claim if first.has_verdict(part, true) { second.has_verdict(part, true) }

  like_trees_protect_alike(first.tree, second.tree, part)
}
