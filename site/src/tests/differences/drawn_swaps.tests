// Some parts are in nested containers, which all stretch with a screen of the wrong width. Each
// part takes a place that it may have, and any container may also be too low.
import random
import ../../report/corrections { list_for }
import ../helpers/screens { review_of }

test "the nearest container that differs names just the parts that have swapped" (seed: u32) {
  var rng = random.new(seed)
  growth = rng.between(-20, 40) * 14 + 2
  (width, is_marked) = (400 + growth, rng.below(2) == 0)
  var source = "C0 400x99{if is_marked { " keep" } else { "" }}", arabic = "C0 {width}x99"
  var nearest = "C0", indent = " / >"
  for depth in 1..=rng.below(4) {
    is_low = rng.below(3) == 0
    source.add("{indent} C{depth} 0,0 400x40")
    arabic.add("{indent} C{depth} 0,{if is_low { 9 } else { 0 }} {width}x40")
    if is_low { nearest = "C{depth}" }
    indent.add(">")
  }

  // Each part's distance from where reading starts, and how much of the growth it may follow.
  var places = List<(Int, Int)>()
  for at, (lead, share) in [(20, 0), (100, 0), (190, growth / 2), (300, growth), (360, growth)] {
    now = lead + share * rng.below(2)
    y = rng.below(4) * 10
    source.add("{indent} P{at} {lead},{y} 20x20")
    arabic.add("{indent} P{at} {if is_marked { now } else { width - now - 20 }},{y} 20x20")
    places.push((now, y))
  }

  var swapped = List<Text>()
  for at, (lead, y) in places {
    if places[..at].any(it => (it.1 - y).abs() < 20 and it.0 > lead)
        or places[at..].any(it => (it.1 - y).abs() < 20 and it.0 < lead) {
      swapped.push("P{at}")
    }
  }

  var review = review_of(source, arabic)
  if rng.below(2) == 0 {
    review.accept(review.findings().flat_map(finding => finding.parts))
  }

  for row in list_for([review]) {
    expect not row.part.contains("P")
    words = row.trace.problem.replace(",", "").words().list().map(word => "{word}")
    named = words.filter(word => word.starts_with("P"))
    if row.part.ends_with(nearest) { expect named == swapped } else { expect named == [] }
  }
}
