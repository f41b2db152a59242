// Rows are drawn with more text than they have room for. Their parts have made room for it exactly,
// roughly or not at all.
import random { Rng }
import ../../rules/review { Review }
import ./screens { review_of }

// Lengths are in reading order. `gap` comes before the part.
data Cell { gap: Int, width: Int, growth: Int, is_text: Bool }

fn cells(edit rng: Rng, widest_gap: Int) -> List<Cell> {
  gaps = [0, 4, 8, 16, 32, 40, 60].filter(gap => gap <= widest_gap)
  List.filled_by(2 + rng.below(4), at => {
    is_text = at == 0 or rng.below(3) > 0
    Cell {
      gap: gaps[rng.below(gaps.size)],
      width: 2 * rng.between(8, 40),
      growth: if is_text { 2 * rng.between(1, 50) * rng.below(2) } else { 0 },
      is_text,
    }
  })
}

// A careless row has its gaps changed, is shifted, and has some parts of the wrong size or place.
pub fn drawn_row(edit rng: Rng, is_careless: Bool) -> Review {
  row = cells(edit rng, if is_careless { 60 } else { 32 })
  (length, growth) = (row.sum(it => it.gap + it.width) - row[0].gap, row.sum(it => it.growth))

  // The row is held to where reading starts, to the middle, or to the end.
  hold = rng.below(3)
  (before, after) = [(8, 24), (16, 16), (length, 8)][hold]
  (width, is_marked) = (before + length + after, rng.below(4) == 0)
  arabic_width = width + slip(edit rng, is_careless, 30)
  var source = "S {width}x40{if is_marked { " keep" } else { "" }}", arabic = "S {arabic_width}x40"
  var x = before, lead = before - growth * hold / 2 + slip(edit rng, is_careless, 30)
  for at, cell in row {
    if at > 0 {
      x += cell.gap
      lead += max(cell.gap + slip(edit rng, is_careless, 20), 0)
    }

    (kind, y) = (if cell.is_text { "text" } else { "box" }, 8 + slip(edit rng, is_careless, 4))
    now = cell.width + cell.growth + slip(edit rng, is_careless, 8).abs()
    start = if is_careless and rng.below(6) == 0 { x } else { lead }
    source.add(" / > P{at} {x},8 {cell.width}x24 {kind}")
    arabic.add(
      " / > P{at} {if is_marked { start } else { arabic_width - start - now }},{y} {now}x24"
    )
    x += cell.width
    lead += now
  }

  review_of(source, arabic)
}

fn slip(edit rng: Rng, is_careless: Bool, most: Int) -> Int {
  if is_careless and rng.below(4) == 0 { rng.between(-most, most) } else { 0 }
}
