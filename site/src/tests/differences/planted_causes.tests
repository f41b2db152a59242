// One mistake is planted in a true mirror, and has to be found alone and traced to its cause.
import random { Rng }
import ../../rules/causes { Reason, Side }
import ../../rules/findings { Finding, Standing, find }
import ../../rules/frame { Frame }
import ../../rules/mirror { mirror }
import ../../rules/pair { Pair }
import ../../rules/pixels { Pixels }
import ../../rules/tree { Layout, Part, Tree }

// The boxes are parts 2 to 4, inside a card.
const card = 1
const all_boxes: List<Size> = [2, 3, 4]

// A card of 400 by 200 with three boxes in a row, or else in a column, and its true mirror.
fn drawn_card(edit rng: Rng, is_row: Bool, padding: Pixels) -> Pair {
  var parts = Tree(Part { label: "Screen" })
  parts.add(Part { label: "Card", keeps_direction: rng.below(2) == 0 })
  var source: Layout = [Frame(0, 0, 500, 500), Frame(Pixels(rng.below(100)), 9, 400, 200)]
  var (x, y) = (padding, padding)
  for _ in all_boxes {
    (width, gap) = (length(edit rng, 30, 50), length(edit rng, 8, 16))
    parts.add(Part { label: "Box", parent: card })
    source.push(Frame(x, y, width, 8))
    if is_row { x += width + gap } else { y += 8 + gap }
  }

  Pair { tree: parts, arabic: mirror(parts, source), source, has_fractions: true }
}

fn length(edit rng: Rng, least: Int, most: Int) -> Pixels {
  Pixels.units(rng.between(least * 4, most * 4) * 2500)
}

fn slip(edit rng: Rng) -> Pixels { length(edit rng, 1, 7) * (rng.below(2) * 2 - 1) }

fn push_along(edit pair: Pair, parts: [Size], dx: Pixels, dy: Pixels) {
  for part in parts { pair.arabic[part] = pair.arabic[part]?.moved(dx, dy) }
}

fn frame_of(pair: Pair, part: Size) -> Frame { pair.arabic[part] else panic("it's there") }

fn expect_only(pair: Pair, reason: Reason, parts: List<Size>) {
  expect find(pair, List.filled(pair.tree.size(), Standing { status: :open }))
    == [Finding { parent: card, reason, status: :open, parts }]
}

test "neighbors that have changed places are traced to order" (seed: u32) {
  var rng = random.new(seed)
  var pair = drawn_card(edit rng, true, length(edit rng, 8, 30))
  first: Size = 2 + rng.below(2)
  (a, b) = (frame_of(pair, first), frame_of(pair, first + 1))
  is_first_left = a.x < b.x
  push_along(edit pair, [first], if is_first_left { b.right() - a.right() } else { b.x - a.x }, 0)
  push_along(
    edit pair,
    [first + 1],
    if is_first_left { a.x - b.x } else { a.right() - b.right() },
    0,
  )
  expect_only(pair, :wrong_order, [first, first + 1])
}

test "boxes that have all slipped are traced to padding, with its true amounts" (seed: u32) {
  var rng = random.new(seed)
  (padding, extra) = (length(edit rng, 8, 30), slip(edit rng))
  var pair = drawn_card(edit rng, rng.below(2) == 0, padding)
  start = if pair.tree.is_protected(2) { Side.left } else { Side.right }
  side = if rng.below(2) == 0 { Side.top } else { start }
  match side {
    :left => push_along(edit pair, all_boxes, extra, 0)
    :right => push_along(edit pair, all_boxes, -extra, 0)
    :top => push_along(edit pair, all_boxes, 0, extra)
  }

  expect_only(pair, :wrong_padding(side, padding + extra, padding), all_boxes)
}

test "a box that has left its column is traced to alignment" (seed: u32) {
  var rng = random.new(seed)
  var pair = drawn_card(edit rng, false, length(edit rng, 8, 30))
  part: Size = 2 + rng.below(3)
  frame = frame_of(pair, part)
  across = 400 - frame.right() - frame.x
  (dx, reason) = match rng.below(3) {
    0 => (across, Reason.wrong_side)
    1 => (across.div(2, :down), Reason.wrongly_centered)
    else => (slip(edit rng), Reason.out_of_line(if part == 2 { 3 } else { 2 }))
  }

  push_along(edit pair, [part], dx, 0)
  expect_only(pair, reason, [part])
}

test "so is a centered box that has slipped" (seed: u32) {
  var rng = random.new(seed)
  var pair = drawn_card(edit rng, false, length(edit rng, 8, 30))
  pair.source[4] = Frame(170, 96, 60, 8)
  pair.arabic[4] = pair.source[4]
  if rng.below(2) == 0 {
    push_along(edit pair, [4], slip(edit rng), 0)
    expect_only(pair, :off_center, [4])
  } else {
    push_along(edit pair, [4], 0, slip(edit rng))
    expect_only(pair, :off_middle, [4])
  }
}

test "a box that has slipped in the middle of a row is only called spacing" (seed: u32) {
  var rng = random.new(seed)
  var pair = drawn_card(edit rng, true, length(edit rng, 8, 30))
  (dx, dy) = (slip(edit rng), slip(edit rng) * rng.below(2))
  push_along(edit pair, [3], dx, dy)
  expect_only(pair, :shifted(dx, dy), [3])
}

test "a box that has grown from the edge that it's held to is traced to its size" (seed: u32) {
  var rng = random.new(seed)
  var pair = drawn_card(edit rng, false, length(edit rng, 8, 30))
  (part, growth) = (Size(2 + rng.below(3)), slip(edit rng))
  var frame = frame_of(pair, part)
  frame.width += growth
  if not pair.tree.is_protected(part) { frame.x -= growth }
  pair.arabic[part] = frame
  expect_only(pair, :resized(part), [part])
}
