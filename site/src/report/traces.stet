// Works out why each row of the correction list is there.
import ../rules/causes { Cause }
import ../rules/changes { Change }
import ../rules/knock_on { forced_to_follow, turned_by_resizing }
import ../rules/pair { Pair }
import ../rules/repair { is_untouched }
import ../rules/review { Review }
import ../rules/swaps { swaps_by_container }
import ./wording

pub data Trace { cause: Cause, problem: Text }

// `is_due_to_resizing` is whether resizing its container is what puts the part right, or wrong.
pub data TracedChange { change: Change, trace: Trace, is_due_to_resizing: Bool }

// `finished` is the review's pair after Fix all, and `changes` lead to that.
pub fn traced(review: Review, finished: Pair, changes: [Change]) -> List<TracedChange> {
  loaded = review.as_loaded()
  came_wrong = first_traces(review, loaded)

  // If a part came right, or needs no change, the reason for its row lies in other parts.
  came_right = Set.of(changes.map(change => change.part).filter(part => not came_wrong.has(part)))
  followers = followers_among(review, finished, came_right)
  indirect = changes.filter(change => came_right.has(change.part) or change.from == change.to)
  turned = turned_by_resizing(loaded, finished, indirect.map(change => change.part))

  var all = changes.map(change => {
    is_due_to_resizing = turned.has(change.part)
    trace = came_wrong.get(change.part)
      else (if followers.has(change.part) {
        knock_on_trace(loaded, change, is_due_to_resizing)
      } else {
        review_trace(review, change.part)
      })

    TracedChange { change, trace, is_due_to_resizing }
  })

  tell_of_swaps(edit all, review, loaded)
  all
}

// What the page said of each part that came wrong.
fn first_traces(review: Review, loaded: Pair) -> Map<Size, Trace> {
  var traces = Map<Size, Trace>()
  for finding in review.first_findings() {
    problem = wording.explain(loaded, finding).problem
    for part in finding.parts {
      traces[part] = Trace { cause: finding.reason.cause(), problem }
    }
  }

  traces
}

// Those of some parts that came right, and that only change because others do.
fn followers_among(review: Review, finished: Pair, parts: Set<Size>) -> Set<Size> {
  loaded = review.as_loaded()
  unmoved = parts.filter(part => not review.was_moved(part))
  var followers = parts.filter(part => is_untouched(loaded, review.pair, part))

  // Each of the rest is tried without its change. One may have followed a part that was moved.
  if not review.may_have_needless_fixes {
    followers.add_all(unmoved)
  } else if not followers.has_all(unmoved) {
    followers.add_all(forced_to_follow(loaded, finished, unmoved))
  }

  if not followers.has_all(parts) { followers.add_all(forced_to_follow(loaded, finished, parts)) }
  followers
}

fn knock_on_trace(loaded: Pair, change: Change, is_due_to_resizing: Bool) -> Trace {
  Change { part, from, to, .. } = change
  is_resized = from is some(before) and to is some(after) and not before.has_size_of(after)
  Trace {
    cause: if is_resized { :size } else { :spacing },
    problem: if is_resized and is_due_to_resizing {
      wording.will_not_fit(loaded, part)
    } else {
      wording.has_to_follow(loaded, part)
    },
  }
}

// A part that wasn't moved was fixed, before a mark, an ignored slip or Reopen made that needless.
fn review_trace(review: Review, part: Size) -> Trace {
  if review.was_moved(part) {
    return Trace { cause: :by_hand, problem: wording.adjusted_by_hand }
  }

  Trace { cause: :earlier_change, problem: wording.changed_earlier(review.pair, part) }
}

// As on the page, a container that's been put right tells of the swaps that it came with.
fn tell_of_swaps(edit all: List<TracedChange>, review: Review, loaded: Pair) {
  listed = Set.of(all.map(it => it.change.part))
  current_swaps = swaps_by_container(review.pair, part => listed.has(part))
  first_swaps = swaps_by_container(loaded, _ => true)
  for edit it in all {
    swaps = if review.pair.differs(it.change.part) { current_swaps } else { first_swaps }
    for sentence in wording.swap_sentences(loaded, swaps.get(it.change.part) else []) {
      it.trace.problem.add(". {sentence}")
    }
  }
}
