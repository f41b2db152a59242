// A screen as the browser's storage has it, whichever version of the page saved it. From the oldest
// kind of save to the newest, this is what each lacks, and how it's brought up to date:
//
// 1. Fractions. Frame's `upgrade` converts whole pixels as they're read.
// 2. A choice of two pixels for a centered part. Its acceptances keep the `:usual_pixel` measure.
// 3. Today's rule for pairing. It keeps its pairs until Edit layouts compares it afresh, which that
//    dialog offers if writing the layouts out would lose them.
// 4. Plain labels, since direction marks were once kept. `make_labels_plain` takes those out, but
//    only when there are new layouts to match.
// 5. An id, a record of its moves, and today's arrangement. `opened` makes up the id and works out
//    the moves. It measures `:strict` acceptances anew, and allows that a fix may be needless.
//
// A save that lacks one of these lacks most of the later ones too.
part of review

// A default here is what a save that lacks the field is read as.
pub type SavedScreen {
  id: Text = "",
  pair: Pair,
  loaded: Layout,
  accepted: Map<Size, SavedAcceptance> = Map(),
  arrows: Arrows = Arrows(),
  moved: Set<Size>? = none,
  may_have_needless_fixes: Bool = true,
  // Fits aren't stored, so this is none if it has just been read. One that this tab has saved
  // still has them, and so isn't arranged again after every change to another screen.
  loaded_fits: List<Fit>? = none,
} where loaded.size == pair.arabic.size

pub SavedScreen is Json {
  is_saved = true
  skip loaded_fits
}

// The two flags spell its Measure.
data SavedAcceptance {
  slip: Frame?,
  note: Text = "",
  is_from_usual_place: Bool = true,
  is_by_older_rules: Bool = true,
}

// What an acceptance's slip was measured from. A `:strict` one is from the arrangement in
// arranging/strict.stet. So is a `:usual_pixel` one, but where a centered part has two right
// places, it's from the usual one and not the nearer.
type Measure = current | strict | usual_pixel

fn Measure.slip_of(self, pair: Pair, part: Size) -> Frame? {
  if self == :usual_pixel and pair.slot(part) is some(slot) and pair.arabic[part] is some(actual) {
    return actual.minus(slot.usual_place(slot.expected(actual)))
  }

  pair.slip(part)
}

fn Acceptance.saved(self) -> SavedAcceptance {
  SavedAcceptance {
    slip: @slip,
    note: @note,
    is_from_usual_place: @measure == :usual_pixel,
    is_by_older_rules: @measure != :current,
  }
}

fn SavedAcceptance.opened(self) -> Acceptance {
  measure: Measure = match (@is_from_usual_place, @is_by_older_rules) {
    (true, _) => :usual_pixel
    (false, true) => :strict
    (false, false) => :current
  }

  Acceptance { slip: @slip, note: @note, measure }
}

pub fn Review.saved(take self) -> SavedScreen {
  claim if (old self).leaves_ungrown_alone() { result.leaves_ungrown_alone() }

  Review { id, pair, loaded, accepted, arrows, moved, may_have_needless_fixes, loaded_fits } =
    take self
  SavedScreen {
    id,
    pair,
    loaded,
    accepted: Map.of_pairs(accepted.map((part, it) => (part, it.saved()))),
    arrows,
    moved,
    may_have_needless_fixes,
    loaded_fits,
  }
}

// It has no fits yet, or it has those of a review for which this held.
spec fn SavedScreen.leaves_ungrown_alone(self) -> Bool {
  fits = @loaded_fits else return true
  leaves_ungrown_alone(@pair) and leaves_ungrown_alone(Pair { ..@pair, arabic: @loaded, fits })
}

// `index` is its place among the saved screens. Every tab makes the same id from that, for a sample
// or a save that has none, and it's stored with the next change.
pub fn SavedScreen.opened(self, index: Size) -> Review {
  claim if @leaves_ungrown_alone() { result.leaves_ungrown_alone() }

  var review = Review {
    id: if @id.is_empty() { "{index} {@pair.tree.label(root)}" } else { @id },
    pair: @pair,
    loaded: @loaded,
    accepted: Map.of_pairs(@accepted.map((part, it) => (part, it.opened()))),
    arrows: @arrows,
    moved: @moved else Set(),
    may_have_needless_fixes: @may_have_needless_fixes,
    loaded_fits: @loaded_fits else [],
  }

  if @loaded_fits is not none { return review }
  review.arrange_both()
  review.remeasure_acceptances()
  if @moved is none { review.moved = review.evident_moves() }
  review
}

// A fix leaves a part right, so one that's been changed and differs was moved by hand.
fn Review.evident_moves(self) -> Set<Size> {
  loaded = @as_loaded()
  parts = List.filled_by(@loaded.size, part => Size(part))
  Set.of(parts.filter(part => @pair.differs(part) and not is_untouched(loaded, @pair, part)))
}

// An acceptance that only holds in the strict arrangement is still of the same difference.
fn Review.remeasure_acceptances(edit self) {
  claim identical(self, Review { ..old self, accepted: @accepted })

  lapsed = @accepted.filter((part, it) => it.measure != :current and @status(part) == :open)
  if lapsed.is_empty() { return }
  strict = rearranged_strictly(@pair)
  for part, acceptance in lapsed {
    if acceptance.covers(strict, part) and strict.differs(part) {
      @accepted[part] = acceptance_of(@pair, part, acceptance.note)
    }
  }
}

// Parts are known again by their labels, and those that are read now are always plain.
fn Review.make_labels_plain(edit self) {
  for part in 0..@loaded.size { @set_label(part, plain_words(@pair.tree.label(part))) }
}

fn Review.set_label(edit self, part: Size, label: Str) {
  claim if (old self).leaves_ungrown_alone() { @leaves_ungrown_alone() }

  @pair.tree.set_label(part, label)

  // Neither the screen as it is now, nor as it came, is judged any differently.
  proof labels_have_no_say(old @pair, @pair)
  proof labels_have_no_say((old self).as_loaded(), @as_loaded())
}
