// One screen under review: its two editions, and what the designer has decided so far. Its methods
// are in review/, by job.
import json { Json }
import ./arranging/arrangement { arranged, labels_have_no_say, leaves_ungrown_alone, rearrange }
import ./arranging/strict { rearranged_strictly }
import ./arrows { Arrows }
import ./findings {
  Finding, Standing, Status, find, findings_of_one_kind, is_ascending, is_finding, times_listed,
  times_reported,
}
import ./fit { Fit }
import ./frame { Frame, are_alike }
import ./mirror { mirrored_direction }
import ./pair { Pair }
import ./pixels { Pixels }
import ./repair { a_verdict_is_local, is_only_arabic_changed, is_settled, is_untouched }
import ./tree {
  Direction, Layout, Part, Route, Tree, a_part_is_only_itself, are_distinct, root,
  routes_tell_parts_apart,
}
import ./words { plain_words }

part review/acceptance, review/decisions, review/differences, review/reloading, review/saves
part proofs/review

// `pair` has the Arabic edition with its fixes, and `loaded` has it as it came.
pub type Review {
  // This tells a screen from all others, however it's changed. It's empty until the page gives one.
  pub id: Text = "",
  pub readonly pair: Pair,
  pub readonly loaded: Layout,
  accepted: Map<Size, Acceptance> = Map(),
  pub readonly arrows: Arrows = Arrows(),
  // The parts that have been dragged or nudged.
  moved: Set<Size> = Set(),
  // Whether Reopen, a mark or an ignored slip may have made some fix needless since it was made.
  pub readonly may_have_needless_fixes: Bool = false,
  pub readonly loaded_fits: List<Fit> = [],
} where loaded.size == pair.arabic.size

// A parent that keeps its size, with no growth inside it, is judged as if nothing had grown, both
// now and as it was loaded. Each function that makes or changes a review claims this. It isn't on
// the type, since it only holds of a saved screen once that has been arranged.
spec fn Review.leaves_ungrown_alone(self) -> Bool {
  leaves_ungrown_alone(@pair)
    and leaves_ungrown_alone(Pair { ..@pair, arabic: @loaded, fits: @loaded_fits })
}

pub fn Review.new(take given: Pair) -> Review {
  claim result.leaves_ungrown_alone()

  pair = arranged(given)
  Review { loaded: pair.arabic, loaded_fits: pair.fits, pair }
}

fn Review.arrange_both(edit self) {
  claim @leaves_ungrown_alone()

  @loaded_fits = arranged(@as_loaded()).fits
  @pair.fits = @loaded_fits
  if @pair.arabic != @loaded { rearrange(edit @pair) }
}

pub fn Review.name(self) -> Str { @pair.tree.label(root) }

pub fn Review.as_loaded(self) -> Pair { Pair { ..@pair, arabic: @loaded, fits: @loaded_fits } }

// Which way a part points in the Arabic edition now. One that a fix has added points as it does in
// the expected mirror.
pub fn Review.direction(self, part: Size) -> Direction? {
  require part < @loaded.size

  if @pair.arabic[part] is none { return none }
  if @loaded[part] is none { return mirrored_direction(@pair.tree, part) }
  @arrows.points(@pair.tree, part)
}

pub fn Review.directions(self) -> List<Direction?> {
  List.filled_by(@loaded.size, part => @direction(part))
}
