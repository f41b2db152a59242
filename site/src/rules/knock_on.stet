// What the changes to other parts do to a part. The reason for each is found by trying the layout
// with only some of them.
import ./arranging/arrangement { rearrange }
import ./frame { are_alike }
import ./pair { Pair }
import ./repair { fix_all, is_untouched, refitted }
import ./tree { Tree, root }

// Those of `parts` that came wrong and are put right, or came right and go wrong, if all that's
// done is to give their containers the sizes that they have `later`.
pub fn turned_by_resizing(loaded: Pair, later: Pair, parts: [Size]) -> Set<Size> {
  depths = depths_in(loaded.tree)
  var turned = Set<Size>(), trials = Map<Size, Pair>()
  for part in parts {
    if not has_resized_parent(loaded, later, part) { continue }

    // One trial does for all the parts that are equally deep, which matters in a long list.
    depth = depths[part]
    if not trials.has(depth) { trials[depth] = changed_above(loaded, later, depths, depth) }
    if trials.get(depth)?.differs(part) != loaded.differs(part) { turned.add(part) }
  }

  turned
}

fn has_resized_parent(loaded: Pair, later: Pair, part: Size) -> Bool {
  parent = loaded.tree.parent(part)
  (some(before), some(after)) = (loaded.arabic[parent], later.arabic[parent]) else return false
  part != root and not before.has_size_of(after)
}

fn depths_in(tree: Tree) -> List<Size> {
  var depths: List<Size> = [0]
  for part in 1..tree.size() { depths.push(depths[tree.parent(part)] + 1) }
  depths
}

// Parts that are less deep than `depth` are as they are `later`, and the rest only follow them.
fn changed_above(loaded: Pair, later: Pair, depths: [Size], depth: Size) -> Pair {
  var trial = copy later
  for part, own in depths {
    if own >= depth { trial.arabic[part] = refitted(loaded, trial, part) }
  }

  rearrange(edit trial)
  trial
}

// Those of `parts` that came wrong and have been put right only by changes to other parts, and not
// by resizing their containers. None of them may differ `now`.
pub fn put_right_by_others(loaded: Pair, now: Pair, parts: [Size]) -> Set<Size> {
  untouched = parts.filter(part => is_untouched(loaded, now, part))
  Set.of(untouched).difference(turned_by_resizing(loaded, now, untouched))
}

// Those of `parts` that couldn't stay as they came, once all the others are `finished`.
pub fn forced_to_follow(loaded: Pair, finished: Pair, parts: Set<Size>) -> Set<Size> {
  if parts.is_empty() { return Set() }
  var trial = copy finished
  is_spared = List.filled_by(trial.tree.size(), part => not parts.has(part))
  for part, is_finished in is_spared {
    trial.arabic[part] = if is_finished {
      refitted(finished, trial, part)
    } else {
      refitted(loaded, trial, part)
    }
  }

  rearrange(edit trial)
  fix_all(edit trial, is_spared)
  parts.filter(part => not are_alike(refitted(loaded, trial, part), trial.arabic[part]))
}
