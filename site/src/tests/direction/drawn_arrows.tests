// Drawn screens are reviewed twice over: as they are, and with arrows on their parts.
import random { Rng }
import ../../formats/matching { pair_up }
import ../../formats/outline { parse, write }
import ../../formats/writing { fixed_layers, source_layers }
import ../../report/corrections { Correction, list_for }
import ../../rules/findings { Finding, Status }
import ../../rules/pair { Pair }
import ../../rules/pixels { Pixels }
import ../../rules/review { Review }
import ../../rules/tree { Direction, Part, Tree, root }
import ../helpers/drawn_designs { careless_pair }
import ../helpers/drawn_screens { drawn_pair }
import ../helpers/screens { opened_from, stored }

fn with_arrows(edit rng: Rng, pair: Pair) -> Pair {
  ways: List<Direction?> = [none, :left, :left, :right, :right]
  parts = List.filled_by(pair.tree.size(), part => Part {
    ..pair.tree.parts[part],
    source_points: if pair.source[part] is none { none } else { ways[rng.below(ways.size)] },
    arabic_points: if pair.arabic[part] is none { none } else { ways[rng.below(ways.size)] },
  })

  var tree = Tree(parts[root])
  for part in parts[1..] { tree.add(part) }
  Pair { ..pair, tree }
}

// README.md's rule, worked out from the screen down.
fn right_ways(tree: Tree) -> List<Direction?> {
  var is_kept = List<Bool>(), ways = List<Direction?>()
  for at, part in tree.parts {
    is_kept.push(part.keeps_direction or (at != root and is_kept[part.parent]))
    ways.push(match (part.source_points, is_kept[at]) {
      (some(:left), false) => :right
      (some(:right), false) => :left
      else => part.source_points
    })
  }

  ways
}

// The parts whose directions are listed with one of the statuses.
fn listed(review: Review, statuses: [Status]) -> List<Size> {
  review.findings()
    .filter(it => it.is_of_direction() and statuses.has(it.status))
    .flat_map(it => it.parts)
}

fn wrong_parts(review: Review) -> List<Size> {
  ways = right_ways(review.pair.tree)
  List
    .filled_by(ways.size, part => Size(part))
    .filter(it => review.direction(it) is some(way) and ways[it] is some(other) and way != other)
}

fn decide(edit review: Review, finding: Finding, accepts: Bool) {
  if finding.status != :open { return review.reopen(finding) }
  if accepts { review.accept_finding(finding, note: "Fine") } else { review.fix_finding(finding) }
}

// Both get the same marks, moves and decisions, but for those on direction.
fn reviewed(edit rng: Rng) -> (Review, Review) {
  pair = if rng.below(4) == 0 { careless_pair(edit rng) } else { drawn_pair(edit rng) }
  var both: List<Review> = [Review(pair), Review(with_arrows(edit rng, pair))]
  for _ in 0..rng.below(8) {
    finding = rng.choice(both[1].findings()) else break
    (step, part, amount) = (rng.below(10), rng.below(pair.tree.size()), rng.below(9))
    for edit review in both {
      match step {
        0 => review.move(part, Pixels(amount), 0)
        1 => review.set_keeps_direction(part, amount > 2)
        2 => review.set_tolerance(amount)
        3 => review.fix_all()
        else => if review.findings().has(finding) { decide(edit review, finding, amount > 4) }
      }
    }
  }

  (both[0], both[1])
}

fn frame_rows(review: Review) -> List<Correction> {
  list_for([review]).filter(row => row.trace.cause != :direction).map(row => Correction {
    ..row,
    id: "",
    part_id: 0,
    change: row.change.cut_text(", pointing").0,
  })
}

test "pointing changes no place, size, other difference or other row" (seed: u32) {
  var rng = random.new(seed)
  for _ in 0..5 {
    (plain, pointed) = reviewed(edit rng)
    expect Pair { ..pointed.pair, tree: plain.pair.tree } == plain.pair
    expect pointed.finished().arabic == plain.finished().arabic
    expect pointed.findings().filter(it => not it.is_of_direction()) == plain.findings()
    expect frame_rows(pointed) == frame_rows(plain)
  }
}

test "after any decisions, just the arrows that are wrong are open or accepted" (seed: u32) {
  var rng = random.new(seed)
  for _ in 0..5 {
    (_, review) = reviewed(edit rng)
    expect listed(review, [:open, :accepted]) == wrong_parts(review)
    expect opened_from(stored(review)) == review
  }
}

test "in the layout that's saved after Fix all, only accepted arrows are wrong" (seed: u32) {
  var rng = random.new(seed)
  for _ in 0..5 {
    var (_, review) = reviewed(edit rng)
    labels = listed(review, [:accepted]).map(part => "{review.pair.tree.label(part)}")
    review.fix_all()
    source = write(source_layers(review.pair))
    review.reload(pair_up(parse(source), parse(write(fixed_layers(review)))))
    expect wrong_parts(review) == listed(review, [:accepted])
    expect wrong_parts(review).map(part => "{review.pair.tree.label(part)}").sorted()
      == labels.sorted()
  }
}
