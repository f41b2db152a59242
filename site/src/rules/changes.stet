// What it takes to get from the Arabic edition as it was loaded to the one that Fix all would give.
import ./findings { Status }
import ./frame { Frame, are_alike }
import ./pair { Pair }
import ./repair { refitted }
import ./review { Review }

// Contents follow their container, so `from` is where the part is once that has been corrected.
pub data Change { part: Size, status: Status, from: Frame?, to: Frame? }

// `finished` is the review's pair after Fix all. Containers come before their contents.
pub fn changes_for(review: Review, finished: Pair) -> List<Change> {
  loaded = review.as_loaded()
  var changes = List<Change>()
  for part, to in finished.arabic {
    from = refitted(loaded, finished, part)

    // A part that was right, and only follows its container, needs no line of its own.
    if loaded.differs(part) or review.is_accepted(part) or not are_alike(from, to) {
      changes.push(Change { part, status: status_of(review, finished, part), from, to })
    }
  }

  changes
}

// Nobody has yet reviewed a part that will only go wrong once its container is corrected.
fn status_of(review: Review, finished: Pair, part: Size) -> Status {
  is_left_alone = finished.arabic[part] == refitted(review.pair, finished, part)
  if is_left_alone { review.status(part) } else { :open }
}
