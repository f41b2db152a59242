// Containers are given a wrong size, around contents that sit correctly inside them.
import random
import ../../rules/frame { Frame }
import ../../rules/pair { Pair }
import ../../rules/pixels { Pixels }
import ../../rules/review { Review }
import ../helpers/drawn_designs { careless_pair }
import ../helpers/drawn_screens { drawn_pair }
import ../helpers/screens { review_of }

fn frame(pair: Pair, part: Size) -> Frame { pair.arabic[part] else panic("it's there") }

fn parts_inside(pair: Pair, container: Size) -> List<Size> {
  List.filled_by(pair.tree.size(), it => Size(it)).filter(it => pair.tree.is_inside(it, container))
}

fn has_grown(pair: Pair, part: Size) -> Bool {
  (some(before), some(after)) = (pair.source[part], pair.arabic[part]) else return false
  pair.tree.parts[part].kind == :text
    and max((after.width - before.width).abs(), (after.height - before.height).abs()) > 0.5
}

// Its children keep their sizes, and their distances from the top and from where reading starts.
fn resized(take pair: Pair, container: Size, dx: Pixels, dy: Pixels) -> Pair {
  pair.arabic[container] = frame(pair, container).plus(Frame(0, 0, dx, dy))
  for part in parts_inside(pair, container) {
    if pair.tree.parent(part) != container or pair.tree.is_protected(part) { continue }
    pair.arabic[part] = pair.arabic[part]?.moved(dx, 0)
  }

  pair
}

test "contents with growth that were right stay so, in a container of any wrong size" (seed: u32) {
  var rng = random.new(seed)
  for _ in 0..20 {
    first = if rng.below(4) == 0 { careless_pair(edit rng) } else { drawn_pair(edit rng) }

    // With fractions, a container can be right at a size that's only nearly one that it may have.
    if first.has_fractions { continue }
    right = Review(Pair { ..first, tolerance: 0 }).finished()
    container = right.tree.parent(1 + rng.below(right.tree.size() - 1))
    inside = parts_inside(right, container)
    if not inside.any(part => has_grown(right, part)) { continue }

    // Text may have any width that fits, and its contents are only tried at the original one.
    if inside.any(part => has_grown(right, right.tree.parent(part))) { continue }

    // A layout that has a negative size is refused.
    if right.arabic.any(it => it is some(box) and min(box.width, box.height) < 0) { continue }
    (dx, dy) = (rng.between(-9, 20) * rng.below(2), rng.between(-9, 20) * rng.below(2))
    pair = Review(resized(right, container, Pixels(dx), Pixels(dy))).pair

    // A new length may be one that it's allowed, and then its contents have to suit that.
    slip = pair.slip(container) else panic("both have it")
    if (dx != 0 and slip.width.abs() < 1) or (dy != 0 and slip.height.abs() < 1) { continue }
    expect inside.filter(part => pair.differs(part)) == []
  }
}

// A slow model. The parts are in one row, and lengths are from where reading starts.
test "with no growth, just the runs that are still centered are judged differently" (seed: u32) {
  var rng = random.new(seed)
  for _ in 0..20 {
    (count, is_marked, change) = (2 + rng.below(3), rng.below(3) == 0, rng.between(-12, 30))
    widths = List.filled_by(count, _ => rng.between(10, 70))
    gaps =
      List.filled_by(count, at => if at == 0 { 0 } else { [0, 8, 8, 16, 32, 33][rng.below(6)] })
    (before, lopsidedness) = (rng.between(8, 90), [0, 0, 0, 1, 2, 40][rng.below(6)])
    width = 2 * before + lopsidedness + widths.sum() + gaps.sum()
    shift = [change / 2, change - change / 2, change / 2 + 2, 0][rng.below(4)]
    shifts = List.filled_by(count, _ => shift + if rng.below(8) == 0 { 1 } else { 0 })
    var source = "S {width}x40{if is_marked { " keep" } else { "" }}"
    var arabic = "S {width + change}x40", x = before
    for at, length in widths {
      x += gaps[at]
      lead = x + shifts[at]
      source.add(" / > P{at} {x},8 {length}x24")
      arabic.add(
        " / > P{at} {if is_marked { lead } else { width + change - lead - length }},8 {length}x24"
      )
      x += length
    }

    var review = review_of(source, arabic)
    alone = Pair { ..review.pair, fits: [] }
    var first = 0, start = before
    for end in 1..=count {
      if end < count and gaps[end] <= 32 { continue }
      length = widths[first..end].sum() + gaps[first + 1..end].sum()
      is_excused = change != 0
        and (2 * start + length - width).abs() <= 1
        and shifts[first..end].all(it => it == shifts[first] and (2 * it - change).abs() <= 1)
      for part in first + 1..=end {
        expect review.pair.differs(part) == (alone.differs(part) and not is_excused)
      }

      (first, start) = (end, start + length + (gaps.get(end) else 0))
    }

    // What passed follows the screen to a place that's right.
    passed = parts_inside(alone, 0).filter(part => not review.pair.differs(part))
    review.fix([0])
    expect passed.all(part => not review.pair.differs(part))
  }
}
