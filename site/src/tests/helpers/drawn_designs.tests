// Screens are drawn as a design tool lays them out: rows and columns, with gaps, padding and
// backgrounds. Laying one out again with translated text gives an Arabic edition that's right.
import random { Rng }
import ../../rules/frame { Frame }
import ../../rules/mirror { mirror }
import ../../rules/pair { Pair }
import ../../rules/pixels { Pixels }
import ../../rules/tree { Layout, Part, Tree, root }

type Role = words | picture | backdrop | row | column

// A leaf has a size in each edition. A container has padding, and hugs.
data Sketch { parent: Size, role: Role, gap: Int, padding: Int, sizes: List<(Int, Int)> }

// It's wide enough for anything to hug across.
const screen_width = 3000

fn sketched(edit rng: Rng) -> List<Sketch> {
  var boxes: List<Sketch> = [Sketch { parent: root, role: :column, gap: 0, padding: 16, sizes: [] }]
  for _ in 0..2 + rng.below(12) {
    containers =
      List.filled_by(boxes.size, at => Size(at)).filter(at => boxes[at].role is :row | :column)
    roles: List<Role> = [:words, :words, :words, :picture, :picture, :row, :row, :column]
    add_box(
      edit rng,
      edit boxes,
      containers[rng.below(containers.size)],
      roles[rng.below(roles.size)],
    )
  }

  boxes
}

fn add_box(edit rng: Rng, edit boxes: List<Sketch>, parent: Size, role: Role) {
  (width, height) = (rng.between(20, 80), rng.between(12, 30))
  translated = if role != :words {
    (width, height)
  } else {
    (width + rng.between(-15, 60) * rng.below(2), height + rng.between(-8, 40) * rng.below(2))
  }

  gaps = [0, 4, 8, 16, 32]
  boxes.push(Sketch {
    parent,
    role,
    gap: gaps[rng.below(gaps.size)],
    padding: 4 + rng.below(13),
    sizes: [(width, height), translated],
  })

  if role is not :row | :column { return }
  own: Size = boxes.size - 1
  if rng.below(4) == 0 { add_box(edit rng, edit boxes, own, :backdrop) }
  add_box(edit rng, edit boxes, own, :words)
}

// Both editions come out from left to right.
fn laid_out(boxes: [Sketch], edition: Size) -> Layout {
  var frames = List.filled(boxes.size, Frame(0, 0, 0, 0))
  for at, box in reverse boxes {
    var (width, height) = if at == root { (0, 0) } else { box.sizes[edition] }
    if box.role is :row | :column {
      var (x, y) = (box.padding, box.padding)
      (width, height) = (0, 0)
      for child in at + 1..boxes.size {
        if boxes[child].parent != at or boxes[child].role == :backdrop { continue }
        frames[child] = frames[child].moved(Pixels(x), Pixels(y))
        (right, bottom) =
          (frames[child].right().to_int(:down), frames[child].bottom().to_int(:down))
        (width, height) = (max(width, right + box.padding), max(height, bottom + box.padding))
        if box.role == :row { x = right + boxes[child].gap } else { y = bottom + boxes[child].gap }
      }
    }

    frames[at] = Frame(0, 0, Pixels(if at == root { screen_width } else { width }), Pixels(height))
  }

  List.filled_by(boxes.size, at => {
    around = frames[boxes[at].parent]
    some(
      if boxes[at].role == :backdrop {
        Frame(0, 0, around.width, around.height)
      } else {
        frames[at]
      }
    )
  })
}

pub fn designed_pair(edit rng: Rng) -> Pair {
  boxes = sketched(edit rng)
  var parts = Tree(Part { label: "S" })
  for at, box in boxes {
    if at == root { continue }
    kind = if box.role == :words { tree.Kind.text } else { tree.Kind.box }
    parts.add(Part {
      label: "P{at}",
      parent: box.parent,
      kind,
      keeps_direction: rng.below(10) == 0,
    })
  }

  Pair { source: laid_out(boxes, 0), arabic: mirror(parts, laid_out(boxes, 1)), tree: parts }
}

// Some of its parts haven't followed the text, and some have slipped or are missing.
pub fn careless_pair(edit rng: Rng) -> Pair {
  var pair = designed_pair(edit rng)
  (plain, odds) = (mirror(pair.tree, pair.source), 1 + rng.below(6))
  for part, details in copy pair.tree.parts {
    (some(flowed), some(stayed)) = (pair.arabic[part], plain[part]) else panic("both have it")
    var frame = if rng.below(odds) == 0 { stayed } else { flowed }
    if details.kind == :text { (frame.width, frame.height) = (flowed.width, flowed.height) }
    if part != root and rng.below(8) == 0 { frame = frame.moved(slip(edit rng), slip(edit rng)) }
    if rng.below(8) == 0 {
      frame.width = max(frame.width + slip(edit rng), 1)
      frame.height = max(frame.height + slip(edit rng), 1)
    }

    is_missing = part != root and (pair.arabic[details.parent] is none or rng.below(30) == 0)
    pair.arabic[part] = if is_missing { none } else { frame }
  }

  pair
}

fn slip(edit rng: Rng) -> Pixels { Pixels(rng.between(-30, 30) * rng.below(2)) }
