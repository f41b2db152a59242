// Decides what size each part has by right: its own, its hugging one, or one that has stretched.
import ../fit { Axis }
import ../pair { Pair }
import ../pixels { Pixels, is_near, is_past }
import ../slot { Growth }
import ../tree { root }
import ./family { Family, Sizing }
import ./growth { growth_of }
import ./hugs { hangs, hug_across, hug_down }
import ./runs { Runs }

// `family` is the part's children, if they're arranged.
pub fn sizing_of(pair: Pair, part: Size, axis: Axis, family: read Family?) -> Sizing {
  change = growth_of(pair, part, axis)
  if part != root and pair.tree.parts[part].kind == :text { return Sizing { own: change } }
  is_stretched = part != root
    and not is_near(change, 0)
    and Growth { own: change, parent: growth_of(pair, pair.tree.parent(part), axis) }.is_stretch()
  (some(children), some(hug)) = (family, family?.hug) else return Sizing { is_stretched }

  // Halfway between the two, it gets the larger.
  is_nearer = ((change - hug).abs(), -hug) < (change.abs(), Pixels(0))
  if is_near(change, hug) and (is_nearer or not is_near(change, 0)) {
    return Sizing { own: change }
  }

  if axis == :down and part != root and is_past(hug, 0) {
    (at_first, now) = hangs(children)
    hang = if is_stretched { now } else { at_first }
    if hang is not none {
      return Sizing { own: hug, hang, is_too_short: now is not none }
    }

    if at_first is not none { return Sizing { own: hug, is_stretched } }
  }

  Sizing { own: if is_nearer { hug } else { 0 }, is_stretched }
}

pub fn hug_of(pair: Pair, family: Family, runs: Runs?) -> Pixels? {
  if runs is some(it) { hug_across(family, it, screen_width(pair)) } else { hug_down(family) }
}

fn screen_width(pair: Pair) -> Pixels { pair.source[root]?.width else panic("it holds every part") }
