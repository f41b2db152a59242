// What it takes to get from the Arabic edition as it was loaded to the one that Fix all would give.
import ./findings { Status }
import ./frame { Frame, are_alike }
import ./pair { Pair }
import ./repair { has_followed, refitted }
import ./review { Review }

// Contents follow their container, so `from` is where the part is once that has been corrected.
pub data Change { part: Size, status: Status, from: Frame?, to: Frame? }

// `finished` is the review's pair after Fix all. Containers come before their contents.
pub fn changes_for(review: Review, finished: Pair) -> List<Change> {
  proved require review.is_finished_as(finished)
  spec loaded_pair = Pair { ..review.pair, arabic: review.loaded, fits: review.loaded_fits }
  claim every later in 1..result.size { result[later - 1].part < result[later].part }
  claim every change in result { is_needed(review, loaded_pair, finished, change) }
  claim every part in 0..finished.arabic.size {
    result.any(change => change.part == part) or needs_no_line(review, loaded_pair, finished, part)
  }

  loaded = review.as_loaded()
  var changes = List<Change>()
  for part in 0..finished.arabic.size {
    invariant every change in changes {
      change.part < part and is_needed(review, loaded_pair, finished, change)
    }

    if change_for(review, loaded, finished, part) is some(change) { changes.push(change) }
  }

  changes
}

fn change_for(review: Review, loaded: Pair, finished: Pair, part: Size) -> Change? {
  proved require review.is_finished_as(finished)
    and part < finished.arabic.size
    and loaded.arabic.size == finished.arabic.size
  claim match result {
    some(change) => change.part == part and is_needed(review, loaded, finished, change)
    none => needs_no_line(review, loaded, finished, part)
  }

  (from, to) = (refitted(loaded, finished, part), finished.arabic[part])
  status = review.status(part)
  if not loaded.differs(part) and status != :accepted and are_alike(from, to) { return none }

  // Nobody has yet reviewed a part that will only go wrong once its container is corrected.
  is_left_alone = to == refitted(review.pair, finished, part)
  Change { part, status: if is_left_alone { status } else { :open }, from, to }
}

// A line leads from where the part's container leaves it to where Fix all does. It has the page's
// status, unless the part is right for now and Fix all would still have to change it.
spec fn is_needed(review: Review, loaded: Pair, finished: Pair, change: Change) -> Bool {
  opaque

  Change { part, status, from, to } = change
  part < finished.arabic.size
    and loaded.arabic.size == finished.arabic.size
    and review.loaded.size == finished.arabic.size
    and has_followed(loaded, finished, part, from)
    and to == finished.arabic[part]
    and (loaded.has_verdict(part, true) or status == :accepted or from != to)
    and if review.has_status(part, :fixed) and not has_followed(review.pair, finished, part, to) {
      status == :open
    } else {
      review.has_status(part, status)
    }
}

// A part that came right, and isn't accepted, ends up where its container leaves it.
spec fn needs_no_line(review: Review, loaded: Pair, finished: Pair, part: Size) -> Bool {
  opaque

  part < finished.arabic.size
    and loaded.arabic.size == finished.arabic.size
    and loaded.has_verdict(part, false)
    and not review.has_status(part, :accepted)
    and any from: Frame? {
      has_followed(loaded, finished, part, from) and are_alike(from, finished.arabic[part])
    }
}
