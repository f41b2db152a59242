// Siblings go wrong in different ways, and the advice on them has to be right for each.
import random
import ../../report/wording { explain }
import ../../rules/causes { Side }
import ../../rules/pair { Pair }
import ../../rules/pixels { Pixels, is_near }
import ../../rules/review { Review }
import ../helpers/drawn_screens { drawn_pair }
import ../helpers/screens { pair_of }

fn words_of(text: Str) -> List<Text> {
  text.replace(",", "").replace(".", "").words().list().map(word => "{word}")
}

// The first side that's named after the part is, or else the first of all.
fn side_for(label: Str, remedy: Str) -> Text? {
  words = words_of(remedy)
  words[(words.find(label) else 0)..].first_where(word => word == "left" or word == "right")
}

test "a part is sent to the side that it belongs on" (seed: u32) {
  var rng = random.new(seed)
  var source = "Guide 16,0 368x9", arabic = copy source, sides = Map<Text, Text>()
  for row in 1..=4 {
    starts_left = rng.below(2) == 0
    (x, right_x) = if starts_left { (16, 324) } else { (324, 16) }
    wrong_xs: List<Int> = [x, 170, right_x + 5]
    source.add(" / P{row} {x},{row * 20} 60x9")
    arabic.add(" / P{row} {wrong_xs[rng.below(3)]},{row * 20} 60x9")
    sides["P{row}"] = if starts_left { "right" } else { "left" }
  }

  pair = pair_of(source, arabic)
  for finding in Review(pair).findings() {
    expect finding.reason.cause() == :alignment
    for part in finding.parts {
      label = pair.tree.label(part)
      expect side_for(label, explain(pair, finding).remedy) == sides.get(label)
    }
  }
}

test "advice on order puts every row right" (seed: u32) {
  var rng = random.new(seed)
  var source = List<Text>(), arabic = List<Text>(), wrong_rows = List<(List<Text>, Bool)>()
  for row in 0..1 + rng.below(3) {
    labels = List.filled_by(2 + rng.below(2), at => "P{row}{at}")
    var from_right = copy labels
    rng.shuffle(edit from_right)
    is_unflipped = rng.below(3) == 0
    for at, label in labels {
      x = if is_unflipped { 20 + at * 50 } else { 340 - (from_right.find(label) else 0) * 50 }
      source.push("{label} {20 + at * 50},{row * 50} 40x40")
      arabic.push("{label} {x},{row * 50} 40x40")
    }

    if is_unflipped or from_right != labels { wrong_rows.push((labels, is_unflipped)) }
  }

  pair = pair_of(source.join(" / "), arabic.join(" / "))
  [finding] = Review(pair).findings() else {
    expect wrong_rows.is_empty()
    return
  }

  remedy = explain(pair, finding).remedy
  if wrong_rows.all(((_, is_unflipped)) => is_unflipped) {
    expect remedy.starts_with("Reverse its order")
  } else {
    expect remedy.starts_with("From the right")
    expect words_of(remedy).filter(word => word.starts_with("P"))
      == wrong_rows.flat_map(((labels, _)) => labels)
  }
}

test "advice on order gives no two parts one name, whatever they're called" (seed: u32) {
  var rng = random.new(seed)
  names: List<Text> = ["A", "B", "C"]
  var source = List<Text>(), arabic = List<Text>()
  count = 2 + rng.below(4)
  for at in 0..count {
    label = names[rng.below(3)]
    words = if rng.below(3) == 0 { "" } else { " \"{names[rng.below(3)]}\"" }
    source.push("{label} {at * 50},0 40x40{words}")
    arabic.push("{label} {360 - (at + 1) % count * 50},0 40x40{words}")
  }

  pair = pair_of(source.join(" / "), arabic.join(" / "))
  finding = Review(pair).findings()[0]
  remedy = explain(pair, finding).remedy
  listed = remedy.strip_prefix("From the right, put ")?.strip_suffix(".") else panic("it's advice")
  expect Set.of(listed.replace(" and ", ", ").split_text(", ").list()).size == count
}

fn gap_of(pair: Pair, part: Size, side: Side) -> Pixels? {
  (frame, parent) = (try pair.arabic[part], try pair.arabic[pair.tree.parent(part)])
  match side {
    :right => parent.width - frame.right()
    :left => frame.x
    :top => frame.y
  }
}

test "advice on padding names a gap that's there, and the one that Fix all leaves" (seed: u32) {
  var rng = random.new(seed)
  for _ in 0..100 {
    review = Review(drawn_pair(edit rng))
    (pair, finished) = (review.pair, review.finished())
    for finding in review.findings() {
      :wrong_padding(side, found, left) = finding.reason else continue
      siblings = List
        .filled_by(pair.tree.size(), it => Size(it))[1..]
        .filter(it => pair.tree.parent(it) == finding.parent and gap_of(pair, it, side) == found)
      expect siblings.any(it => gap_of(finished, it, side) is some(gap) and is_near(gap, left))
    }
  }
}
