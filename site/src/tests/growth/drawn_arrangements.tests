// A slow model tries every arrangement of a screen's children, by README.md's words. It has
// whole pixels, and measures from where reading starts.
import random { Rng }
import ../../rules/review { Review }
import ../helpers/screens { review_of }

const side = 240

// A part's place and size along the axis that's tried, and along the other.
data Piece { start: Int, length: Int, cross: Int, thickness: Int, growth: Int }

fn Piece.end(self) -> Int { @start + @length }

fn Piece.is_level_with(self, other: Piece) -> Bool {
  @cross < other.cross + other.thickness and other.cross < @cross + @thickness
}

// They're in order, and don't overlap. All is even, so that a middle is a whole pixel.
fn pieces(edit rng: Rng) -> List<Piece> {
  var all = List<Piece>()
  for _ in 0..2 + rng.below(6) {
    piece = Piece {
      start: rng.below(48) * 4,
      length: 16 + rng.below(8) * 4,
      cross: rng.below(3) * 12,
      thickness: 12 + rng.below(2) * 12,
      growth: rng.between(-3, 10) * 4 * rng.below(2),
    }

    if not all.any(
      it => it.is_level_with(piece) and it.start < piece.end() and piece.start < it.end()
    ) {
      all.push(piece)
    }
  }

  all.sorted_by(it => it.start)
}

fn review_for(all: [Piece], starts: [Int], is_across: Bool) -> Review {
  var source = "S {side}x{side}", arabic = copy source
  for at, it in all {
    length = it.length + it.growth
    (before, after) = if is_across {
      (
        "{it.start},{it.cross} {it.length}x{it.thickness}",
        "{side - starts[at] - length},{it.cross} {length}x{it.thickness}",
      )
    } else {
      (
        "{it.cross},{it.start} {it.thickness}x{it.length}",
        "{side - it.cross - it.thickness},{starts[at]} {it.thickness}x{length}",
      )
    }

    source.add(" / > P{at} {before} text")
    arabic.add(" / > P{at} {after} text")
  }

  review_of(source, arabic)
}

// Where something that has grown starts, if it's held as it was.
fn held(start: Int, end: Int, growth: Int, is_across: Bool) -> Int {
  if start == side - end { return start - growth / 2 }
  if start > side - end and (start > side / 3 or not is_across) { start - growth } else { start }
}

// Each part keeps its gap from the furthest of those that it follows.
fn flowed(all: [Piece], follows: fn(Size, Size) -> Bool) -> List<Int> {
  var starts = List<Int>()
  for at, piece in all {
    earlier = List
      .filled_by(at, it => Size(it))
      .filter(it => all[it].end() <= piece.start and follows(at, it))
    was = earlier.map(it => all[it].end()).max() else 0
    now = earlier.map(it => starts[it] + all[it].length + all[it].growth).max() else 0
    starts.push(now + piece.start - was)
  }

  starts
}

fn is_clear(all: [Piece], starts: [Int]) -> Bool {
  for at, piece in all {
    for earlier, it in all[..at] {
      if it.is_level_with(piece) and starts[earlier] + it.length + it.growth > starts[at] {
        return false
      }
    }
  }

  true
}

// Each part's run is known by its first part.
fn runs_of(all: [Piece]) -> List<Size> {
  var runs = List.filled_by(all.size, at => Size(at))
  for at, piece in all {
    for earlier, it in all[..at] {
      if not it.is_level_with(piece) or piece.start - it.end() > 32 { continue }
      (low, high) = (min(runs[at], runs[earlier]), max(runs[at], runs[earlier]))
      runs = runs.map(run => if run == high { low } else { run })
    }
  }

  runs
}

fn arrangements_across(all: [Piece]) -> List<List<Int>> {
  runs = runs_of(all)
  from_start =
    flowed(all, (at, other) => runs[at] == runs[other] and all[at].is_level_with(all[other]))
  every_one = List.filled_by(1 << all.size, flows => List.filled_by(all.size, at => {
    if (flows >> runs[at]) & 1 == 0 {
      return held(all[at].start, all[at].end(), all[at].growth, true)
    }

    var was = 0, now = 0
    for other, it in all {
      if runs[other] != runs[at] { continue }
      (was, now) = (max(was, it.end()), max(now, from_start[other] + it.length + it.growth))
    }

    first = all[runs[at]].start
    from_start[at] + held(first, was, now - was, true) - first
  }))

  every_one.filter(
    starts => List
      .filled_by(all.size, at => {
        starts[at] >= 0 and starts[at] + all[at].length + all[at].growth <= side
      })
      .all(it => it)
  )
}

// A part that stays is at the nearer of its two places, to where it is now.
fn arrangements_down(all: [Piece], now: [Int]) -> List<List<Int>> {
  from_top = flowed(all, (_, _) => true)
  (all.map(it => it.start) + [side]).map(first_to_stay => List.filled_by(all.size, at => {
    piece = all[at]
    if piece.start < first_to_stay { return from_top[at] }
    other = held(piece.start, piece.end(), piece.growth, false)
    if (now[at] - piece.start).abs() <= (now[at] - other).abs() { piece.start } else { other }
  }))
}

// How many parts an arrangement blames, and how far it moves them.
fn price(starts: [Int], now: [Int]) -> (Int, Int) {
  moves = List.filled_by(now.size, at => (starts[at] - now[at]).abs())
  (moves.count(it => it != 0), moves.sum())
}

test "the arrangement that's chosen is the cheapest that's allowed" (seed: u32) {
  var rng = random.new(seed)
  for _ in 0..20 {
    (all, is_across) = (pieces(edit rng), rng.below(2) == 0)
    pushed = flowed(all, (at, other) => not is_across or all[at].is_level_with(all[other]))
    now = List.filled_by(all.size, at => {
      (if rng.below(2) == 0 { pushed[at] } else { all[at].start })
        + rng.between(-3, 3) * rng.below(2)
    })

    candidates = if is_across { arrangements_across(all) } else { arrangements_down(all, now) }
    allowed = candidates.filter(starts => is_clear(all, starts))
    pair = review_for(all, now, is_across).pair
    frames = List.filled_by(all.size, at => pair.expected(at + 1) else panic("both have it"))
    is_narrowed =
      List.filled_by(all.size, at => frames[at].width != pair.arabic[at + 1]?.width).has(true)
    expect is_narrowed == allowed.is_empty()
    if is_narrowed { continue }
    chosen =
      frames.map(it => if is_across { side - it.right().to_int(:down) } else { it.y.to_int(:down) })
    expect allowed.has(chosen)
    expect price(chosen, now) == allowed.map(starts => price(starts, now)).min()
  }
}
