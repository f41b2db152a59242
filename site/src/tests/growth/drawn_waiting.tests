// Rows are drawn with more text than they have room for. Their parts have made room for it exactly,
// roughly or not at all, and are then accepted and fixed in any order.
import random { Rng }
import ../helpers/page { review_of }
import ../../rules/frame { Frame }
import ../../rules/pixels { Pixels }
import ../../rules/review { Review }

// Lengths are in reading order. `gap` comes before the part.
data Cell { gap: Int, width: Int, growth: Int, is_text: Bool }

fn cells(edit rng: Rng, widest_gap: Int) -> List<Cell> {
  gaps = [0, 4, 8, 16, 32, 40, 60].filter(gap => gap <= widest_gap)
  List.filled_by(2 + rng.below(4), at => {
    is_text = at == 0 or rng.below(3) > 0
    Cell {
      gap: gaps[rng.below(gaps.size)],
      width: 2 * rng.between(8, 40),
      growth: if is_text { 2 * rng.between(1, 50) * rng.below(2) } else { 0 },
      is_text,
    }
  })
}

// A careless row has its gaps changed, is shifted, and has some parts of the wrong size or place.
pub fn drawn_row(edit rng: Rng, is_careless: Bool) -> Review {
  row = cells(edit rng, if is_careless { 60 } else { 32 })
  (length, growth) = (row.sum(it => it.gap + it.width) - row[0].gap, row.sum(it => it.growth))

  // The row is held to where reading starts, to the middle, or to the end.
  hold = rng.below(3)
  (before, after) = [(8, 24), (16, 16), (length, 8)][hold]
  (width, is_marked) = (before + length + after, rng.below(4) == 0)
  arabic_width = width + slip(edit rng, is_careless, 30)
  var source = "S {width}x40{if is_marked { " keep" } else { "" }}", arabic = "S {arabic_width}x40"
  var x = before, lead = before - growth * hold / 2 + slip(edit rng, is_careless, 30)
  for at, cell in row {
    if at > 0 {
      x += cell.gap
      lead += max(cell.gap + slip(edit rng, is_careless, 20), 0)
    }

    (kind, y) = (if cell.is_text { "text" } else { "box" }, 8 + slip(edit rng, is_careless, 4))
    now = cell.width + cell.growth + slip(edit rng, is_careless, 8).abs()
    start = if is_careless and rng.below(6) == 0 { x } else { lead }
    source.add(" / > P{at} {x},8 {cell.width}x24 {kind}")
    arabic.add(
      " / > P{at} {if is_marked { start } else { arabic_width - start - now }},{y} {now}x24"
    )
    x += cell.width
    lead += now
  }

  review_of(source, arabic)
}

fn slip(edit rng: Rng, is_careless: Bool, most: Int) -> Int {
  if is_careless and rng.below(4) == 0 { rng.between(-most, most) } else { 0 }
}

fn is_out_of_room(review: Review, part: Size) -> Bool {
  review.pair.tree.parts[part].kind == :text and review.pair.fit(part).shortage() is not none
}

fn frame(review: Review, part: Size) -> Frame { review.pair.arabic[part] else panic("it's there") }

// The gap between two parts, which is negative if they overlap or are the wrong way round.
fn gap(review: Review, one: Size, other: Size) -> Pixels {
  (first, second) = (frame(review, min(one, other)), frame(review, max(one, other)))
  if review.pair.tree.is_protected(one) {
    second.x - first.right()
  } else {
    first.x - second.right()
  }
}

// A part that was clear of text that's still out of room, and no longer is.
fn buried(before: Review, after: Review) -> (Size, Size)? {
  for text in 1..before.loaded.size {
    if not (is_out_of_room(before, text) and is_out_of_room(after, text)) { continue }
    for part in 1..before.loaded.size {
      if part != text and gap(before, part, text) >= 0 and gap(after, part, text) < -1 {
        return (part, text)
      }
    }
  }

  none
}

test "while text is out of room, no fix moves a part that's clear of it onto it" (seed: u32) {
  var rng = random.new(seed)
  for _ in 0..30 {
    var review = drawn_row(edit rng, rng.below(4) > 0)

    // Resizing the screen moves each part with its own edge, whether or not it has made room.
    if review.pair.differs(0) { review.accept([0]) }
    for _ in 0..6 {
      finding = rng.choice(review.findings().filter(it => it.status == :open)) else break
      before = copy review
      match rng.below(5) {
        0 | 1 => review.accept_finding(finding)
        2 => review.fix_all()
        else => review.fix_finding(finding)
      }

      expect buried(before, review) == none
    }
  }
}

test "in such a row that has kept its gaps, only text that's wider is blamed" (seed: u32) {
  var rng = random.new(seed)
  for _ in 0..30 {
    review = drawn_row(edit rng, false)
    if not List.filled_by(review.loaded.size, it => is_out_of_room(review, it)).has(true) {
      continue
    }

    for part, it in review.pair.source {
      expect frame(review, part).width > (it?.width else 0) or not review.pair.differs(part)
    }
  }
}
