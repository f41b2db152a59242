// What's kept of a difference that was accepted, and whether a part still has that difference.
part of review

// What was accepted is one difference, so it stops counting if the part slips some other way.
// `slip` is the part's frame less the expected one, and is none if the part is missing or extra.
data Acceptance { slip: Frame?, note: Text, measure: Measure = :current }

fn acceptance_of(pair: Pair, part: Size, note: Str) -> Acceptance {
  claim is_for(result, pair, part) and result.note == note

  Acceptance { slip: pair.slip(part), note }
}

fn Acceptance.covers(self, pair: Pair, part: Size) -> Bool {
  are_alike(@slip, @measure.slip_of(pair, part))
}

spec fn is_for(acceptance: Acceptance, pair: Pair, part: Size) -> Bool {
  opaque

  if acceptance.covers(pair, part) returns covers { covers }
}

// Whether that's still how far a frame is from the right one, give or take half a pixel.
spec fn is_slip_of(slip: Frame?, frame: Frame?, right_frame: Frame?) -> Bool {
  (some(actual), some(right)) = (frame, right_frame) else return slip is none
  was = slip else return false
  -0.505 < actual.x - right.x - was.x < 0.505
    and -0.505 < actual.y - right.y - was.y < 0.505
    and -0.505 < actual.width - right.width - was.width < 0.505
    and -0.505 < actual.height - right.height - was.height < 0.505
}
