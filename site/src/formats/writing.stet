// Takes a pair apart into layers, for Edit layouts or to be saved. Labels, words and order decide
// the pairs, so the Arabic edition has to be written in a way that's paired alike when it's read.
import ../rules/frame { Frame }
import ../rules/pair { Pair }
import ../rules/review { Review }
import ../rules/tree { Edition, Part, Tree }
import ../rules/words { plain_words }
import ./layer { Layer }
import ./twins { find_twins }

pub fn source_layers(pair: Pair) -> List<Layer> { layers_of(pair.tree, pair.source, :source) }

// The marks are left to the original, so that there's one place to edit them.
pub fn arabic_layers_to_edit(pair: Pair) -> List<Layer> {
  arabic_layers(pair).map(layer => Layer { ..layer, keeps_direction: false })
}

// The Arabic edition is written under its original's labels, so that its words can be changed, and
// in that order. It keeps its own labels and order only if the pairs depend on them.
fn arabic_layers(pair: Pair) -> List<Layer> {
  listing = if keeps_pairs(pair, :source) { Edition.source } else { Edition.arabic }
  layers_of(pair.tree, pair.arabic, :arabic, listing: listing)
}

// The Arabic edition with its fixes and its marks.
pub fn fixed_layers(review: Review) -> List<Layer> {
  fixed = with_fixes(review)
  if pairs_survive_writing(fixed) { return arabic_layers(fixed) }
  arabic_layers(reworded_to_keep_pairs(fixed, review.as_loaded()) else fixed)
}

// Each part points as it does now. One that a fix has added comes last, with its original's label
// and words.
fn with_fixes(review: Review) -> Pair {
  var pair = copy review.pair
  for part, points in review.directions() { pair.tree.set_arabic_points(part, points) }
  for part, frame in review.loaded {
    if frame is not none { continue }
    original = copy pair.tree.parts[part]
    pair.tree.translate(part, review.loaded.size + part, original.label, original.source_words)
  }

  pair
}

// Adding or removing a box can change how its namesakes are paired. This gives up as few Arabic
// words as will keep the pairs, or returns none if that can't be done.
fn reworded_to_keep_pairs(fixed: Pair, loaded: Pair) -> Pair? {
  // An added box may be taken for a namesake that has words in only one edition.
  evened_out = with_original_words(fixed, has_words_in_one_edition)
  if pairs_survive_writing(evened_out) { return evened_out }

  // If the fixes aren't what unsettled the pairs, it isn't worth losing any translation.
  if not pairs_survive_writing(loaded) { return none }

  // Once each edition has as many, a box that shows another's words may be taken for that one.
  original_words = Set.of(fixed.tree.parts.map(it => plain_words(it.source_words)))
  unmistakable = with_original_words(
    fixed,
    it => has_words_in_one_edition(it) or original_words.has(plain_words(it.arabic_words)),
  )

  if pairs_survive_writing(unmistakable) { unmistakable } else { none }
}

fn has_words_in_one_edition(part: Part) -> Bool {
  part.source_words.is_empty() != part.arabic_words.is_empty()
}

// Each part that both editions have, and that `is_misleading`, gets its original's label and words.
fn with_original_words(pair: Pair, is_misleading: fn(Part) -> Bool) -> Pair {
  var reworded = copy pair
  for part, it in pair.tree.parts {
    if pair.is_in_both(part) and is_misleading(it) {
      reworded.tree.translate(part, it.arabic_index, it.label, it.source_words)
    }
  }

  reworded
}

// Whether there's a way to write the layouts so that reading them gives the same pairs.
pub fn pairs_survive_writing(pair: Pair) -> Bool {
  Edition.all.any(listing => keeps_pairs(pair, listing))
}

// Whether each Arabic box would find the same original again, with that edition's labels and order.
fn keeps_pairs(pair: Pair, listing: Edition) -> Bool {
  source = source_layers(pair)
  arabic = layers_of(pair.tree, pair.arabic, :arabic, listing: listing)
  listed = listed_order(pair.tree, listing).filter(it => pair.arabic[it] is not none)
  find_twins(source, arabic) == listed.map(part => if part < source.size { part } else { none })
}

// The parts of a layout, with one `edition`'s words and arrows. `listing` is the edition whose
// labels and order they have.
pub fn layers_of(
  parts: Tree,
  layout: [Frame?],
  edition: Edition,
  listing: Edition = :source,
) -> List<Layer> {
  var layers = List<Layer>(), layer_of: List<Size> = List.filled(parts.size(), 0)
  for index in listed_order(parts, listing) {
    part = parts.parts[index]
    frame = layout[index] else continue
    layer_of[index] = layers.size
    layers.push(Layer {
      label: if listing == :arabic { part.arabic_label else part.label } else { part.label },
      parent: layer_of[part.parent],
      frame,
      kind: part.kind,
      words: part.words(edition),
      keeps_direction: part.keeps_direction,
      points: part.points(edition),
    })
  }

  layers
}

fn listed_order(parts: Tree, listing: Edition) -> List<Size> {
  order = List.filled_by(parts.size(), it => Size(it))
  if listing == :arabic { order.sorted_by(it => parts.parts[it].arabic_index) } else { order }
}
