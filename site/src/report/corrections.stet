// The correction list says what to change in the Arabic layout as it was loaded. Contents
// follow their container, and their own corrections start from there.
import ../rules/changes { changes_for }
import ../rules/findings { Status }
import ../rules/pair { Pair }
import ../rules/review { Review }
import ./traces { Trace, TracedChange, traced }
import ./wording

pub data Correction {
  // This tells the rows of a list apart, even if two screens have one name.
  id: Text,
  // A part may have a row for its frame and one for its direction, which share this.
  part_id: Size,
  screen: Text,
  part: Text,
  status: Status,
  trace: Trace,
  change: Text,
  from: Text,
  to: Text,
  note: Text,
}

// What a row says of its part.
data Entry { status: Status, trace: Trace, change: Text, from: Text, to: Text, note: Text }

pub fn list_for(reviews: [Review]) -> List<Correction> {
  var corrections = List<Correction>()
  for review in reviews { add_screen(edit corrections, review) }
  corrections
}

fn add_screen(edit corrections: List<Correction>, review: Review) {
  var frames = frame_entries(review)
  for part, path in review.pair.tree.paths() {
    part_id = corrections.size
    entries: List<Entry?> = [frames.swap_remove(part), direction_entry(review, part)]
    for entry in take entries {
      Entry { status, trace, change, from, to, note } = take entry else continue
      (id, screen) = ("{corrections.size}", review.name())
      corrections.push(Correction {
        id,
        part_id,
        screen,
        part: path,
        status,
        trace,
        change,
        from,
        to,
        note,
      })
    }
  }
}

// A difference that's still open is listed with the fix that it would get.
fn frame_entries(review: Review) -> Map<Size, Entry> {
  (loaded, finished) = (review.as_loaded(), review.finished())
  changes = traced(review, finished, changes_for(review, finished))
  Map.of(changes, it => (it.change.part, frame_entry(review, loaded, it)))
}

fn frame_entry(review: Review, loaded: Pair, it: TracedChange) -> Entry {
  TracedChange { change, trace, is_due_to_resizing } = it
  Entry {
    status: change.status,
    trace,
    change: wording.instruction(loaded, change, is_due_to_resizing),
    from: wording.measurements(change.from),
    to: wording.measurements(change.to),
    note: review.note(change.part),
  }
}

fn direction_entry(review: Review, part: Size) -> Entry? {
  turning = try review.arrows.turning_of(review.pair.tree, part)
  Entry {
    status: turning.status,
    trace: Trace { cause: :direction, problem: wording.wrong_way(review.pair.tree.label(part)) },
    change: wording.turn(turning.from, turning.to),
    from: wording.pointing(turning.from),
    to: wording.pointing(turning.to),
    note: turning.note,
  }
}
