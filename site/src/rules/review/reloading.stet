// Carries the decisions on a screen over to its new layouts.
part of review

// What Edit layouts makes of a screen, however long ago that was saved.
pub fn Review.with_new_layouts(take self, pair: Pair) -> Review {
  claim result.leaves_ungrown_alone()

  @make_labels_plain()
  @reload(pair)
  self
}

// Starts over with new layouts, as when the corrections have been made. What was marked or accepted
// carries over to the parts that have the same routes.
pub fn Review.reload(edit self, pair: Pair) {
  claim identical(@pair, Pair {
    ..pair,
    tree: @pair.tree,
    tolerance: old @pair.tolerance,
    fits: @pair.fits,
  })

  claim has_marks_of_both(@pair.tree, old @pair.tree, pair.tree, old @loaded.size)
  claim @loaded == @pair.arabic and @leaves_ungrown_alone() and @id == old @id
  claim every part, acceptance in old @accepted {
    every twin in 0..@loaded.size {
      if carries_over(old @pair, part, @pair, twin) { @accepted.get(twin) == acceptance }
    }
  }

  claim every twin, acceptance in @accepted {
    any part, earlier in old @accepted {
      earlier == acceptance and carries_over(old @pair, part, @pair, twin)
    }
  }

  claim @arrows.is_carried_from(old @arrows, old @pair.tree, @pair.tree)

  marked = with_marks_of(@pair.tree, pair.tree)
  (old_routes, new_routes) = (@pair.tree.routes(), marked.routes())
  var next = Review(Pair { ..pair, tree: marked, tolerance: @pair.tolerance })
  proof routes_find_the_same_parts(@pair.tree, old_routes, next.pair.tree, new_routes)
  for part, acceptance in @accepted {
    invariant every done, earlier in @accepted {
      _rest.has(done) or every twin in 0..next.loaded.size {
        if carries_over(@pair, done, next.pair, twin) { next.accepted.get(twin) == earlier }
      }
    }

    twin = new_routes.find(old_routes[part]) else continue

    // A missing part and an extra one have the same slip, but aren't the same difference.
    if (@pair.source[part] is none) == (next.pair.source[twin] is none) {
      next.accepted[twin] = acceptance
    }
  }

  next.arrows = @arrows.reloaded(old_routes, new_routes)
  next.id = @id
  self = next
}

// It's the same part, and the original has it both times or neither.
spec fn carries_over(before: Pair, part: Size, after: Pair, twin: Size) -> Bool {
  part < before.tree.size()
    and twin < after.tree.size()
    and before.tree.is_same_part(part, after.tree, twin)
    and (before.source[part] is none) == (after.source[twin] is none)
}

fn with_marks_of(before: Tree, after: Tree) -> Tree {
  claim has_marks_of_both(result, before, after, before.size())

  (old_routes, new_routes) = (before.routes(), after.routes())
  proof routes_find_the_same_parts(before, old_routes, after, new_routes)
  var marked = copy after
  for part, details in before.parts {
    invariant has_marks_of_both(marked, before, after, part)

    if details.keeps_direction and new_routes.find(old_routes[part]) is some(twin) {
      marked.set_keeps_direction(twin, true)
    }
  }

  marked
}

// It's the new tree, but a part is also marked if it stands for an old one before `end` that was.
spec fn has_marks_of_both(marked: Tree, before: Tree, after: Tree, end: Size) -> Bool {
  marked.size() == after.size() and every twin, given in after.parts {
    marked.parts[twin] == Part { ..given, keeps_direction: marked.parts[twin].keeps_direction }
      and marked.parts[twin].keeps_direction
        == (given.keeps_direction or any part, earlier in before.parts {
          part < end and earlier.keeps_direction and before.is_same_part(part, after, twin)
        })
  }
}
