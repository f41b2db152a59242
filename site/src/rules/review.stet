// One screen under review: its two editions, and what the designer has decided so far.
import json { Json }
import ./arranging/arrangement { arranged, labels_have_no_say, leaves_ungrown_alone, rearrange }
import ./arrows { Arrows }
import ./findings {
  Finding, Standing, Status, find, findings_of_one_kind, is_ascending, is_finding, times_listed,
  times_reported,
}
import ./fit { Fit }
import ./frame { Frame, are_alike }
import ./mirror { mirrored_direction }
import ./pair { Pair }
import ./pixels { Pixels }
import ./repair { a_verdict_is_local, is_only_arabic_changed, is_settled, is_untouched }
import ./tree {
  Direction, Layout, Part, Route, Tree, a_part_is_only_itself, are_distinct, root,
  routes_tell_parts_apart,
}

part proofs/review

// What was accepted is one difference, so it stops counting if the part slips some other way.
// `slip` is the part's frame less the expected one, and is none if the part is missing or extra.
// If a centered part has two right places, older saves measure from the usual one, not the nearer.
data Acceptance {
  slip: Frame?,
  note: Text = "",
  is_from_usual_place: Bool = true,
  is_by_older_rules: Bool = true,
}

// `pair` has the Arabic edition with its fixes, and `loaded` has it as it came.
pub type Review {
  // This tells a screen from all others, however it's changed. It's empty until the page gives one.
  pub id: Text = "",
  pub readonly pair: Pair,
  pub readonly loaded: Layout,
  accepted: Map<Size, Acceptance> = Map(),
  pub readonly arrows: Arrows = Arrows(),
  // The parts that have been dragged or nudged. It's none in what an older page saved.
  moved: Set<Size>? = none,
  // Whether Reopen, a mark or an ignored slip may have made some fix needless since it was made.
  pub readonly may_have_needless_fixes: Bool = true,
  pub readonly loaded_fits: List<Fit> = [],
  is_arranged: Bool = false,
} where loaded.size == pair.arabic.size

pub Review is Json {
  is_saved = true
  skip loaded_fits
  skip is_arranged
}

// A parent that keeps its size, with no growth inside it, is judged as if nothing had grown, both
// now and as it was loaded. Each function that makes or changes a review claims this. It isn't on
// the type, since it would then be tested on every screen that's read.
spec fn Review.leaves_ungrown_alone(self) -> Bool {
  leaves_ungrown_alone(@pair)
    and leaves_ungrown_alone(Pair { ..@pair, arabic: @loaded, fits: @loaded_fits })
}

pub fn Review.new(take given: Pair) -> Review {
  claim result.leaves_ungrown_alone()

  pair = arranged(given)
  Review {
    loaded: pair.arabic,
    loaded_fits: pair.fits,
    pair,
    moved: Set(),
    may_have_needless_fixes: false,
    is_arranged: true,
  }
}

// Fits aren't saved, so a review that has just been read has to be passed through this.
pub fn Review.restored(take self) -> Review {
  claim if not (old self).is_arranged or (old self).leaves_ungrown_alone() {
    result.leaves_ungrown_alone()
  }

  if @is_arranged { return self }
  @arrange_both()
  @remeasure_acceptances()
  if @moved is none { @moved = @evident_moves() }
  self
}

// A fix leaves a part right, so one that's been changed and differs was moved by hand.
fn Review.evident_moves(self) -> Set<Size> {
  loaded = @as_loaded()
  parts = List.filled_by(@loaded.size, part => Size(part))
  Set.of(parts.filter(part => @pair.differs(part) and not is_untouched(loaded, @pair, part)))
}

// An older page may have measured a slip from another place, though it's the same difference.
fn Review.remeasure_acceptances(edit self) {
  claim identical(self, Review { ..old self, accepted: @accepted })

  lapsed = @accepted.filter((part, it) => it.is_by_older_rules and @status(part) == :open)
  if lapsed.is_empty() { return }
  var older = Pair { ..copy @pair, has_older_rules: true }
  rearrange(edit older)
  for part, acceptance in lapsed {
    if acceptance.covers(older, part) and older.differs(part) {
      @accepted[part] = acceptance_of(@pair, part, acceptance.note)
    }
  }
}

fn Review.arrange_both(edit self) {
  claim @leaves_ungrown_alone()

  @loaded_fits = arranged(@as_loaded()).fits
  @pair.fits = @loaded_fits
  if @pair.arabic != @loaded { rearrange(edit @pair) }
  @is_arranged = true
}

// Starts over with new layouts, as when the corrections have been made. What was marked or accepted
// carries over to the parts that have the same routes.
pub fn Review.reload(edit self, pair: Pair) {
  claim identical(@pair, Pair {
    ..pair,
    tree: @pair.tree,
    tolerance: old @pair.tolerance,
    fits: @pair.fits,
  })

  claim has_marks_of_both(@pair.tree, old @pair.tree, pair.tree, old @loaded.size)
  claim @loaded == @pair.arabic and @leaves_ungrown_alone() and @id == old @id
  claim every part, acceptance in old @accepted {
    every twin in 0..@loaded.size {
      if carries_over(old @pair, part, @pair, twin) { @accepted.get(twin) == acceptance }
    }
  }

  claim every twin, acceptance in @accepted {
    any part, earlier in old @accepted {
      earlier == acceptance and carries_over(old @pair, part, @pair, twin)
    }
  }

  claim @arrows.is_carried_from(old @arrows, old @pair.tree, @pair.tree)

  marked = with_marks_of(@pair.tree, pair.tree)
  (old_routes, new_routes) = (@pair.tree.routes(), marked.routes())
  var next = Review(Pair { ..pair, tree: marked, tolerance: @pair.tolerance })
  proof routes_find_the_same_parts(@pair.tree, old_routes, next.pair.tree, new_routes)
  for part, acceptance in @accepted {
    invariant every done, earlier in @accepted {
      _rest.has(done) or every twin in 0..next.loaded.size {
        if carries_over(@pair, done, next.pair, twin) { next.accepted.get(twin) == earlier }
      }
    }

    twin = new_routes.find(old_routes[part]) else continue

    // A missing part and an extra one have the same slip, but aren't the same difference.
    if (@pair.source[part] is none) == (next.pair.source[twin] is none) {
      next.accepted[twin] = acceptance
    }
  }

  next.arrows = @arrows.reloaded(old_routes, new_routes)
  next.id = @id
  self = next
}

// It's the same part, and the original has it both times or neither.
spec fn carries_over(before: Pair, part: Size, after: Pair, twin: Size) -> Bool {
  part < before.tree.size()
    and twin < after.tree.size()
    and before.tree.is_same_part(part, after.tree, twin)
    and (before.source[part] is none) == (after.source[twin] is none)
}

fn with_marks_of(before: Tree, after: Tree) -> Tree {
  claim has_marks_of_both(result, before, after, before.size())

  (old_routes, new_routes) = (before.routes(), after.routes())
  proof routes_find_the_same_parts(before, old_routes, after, new_routes)
  var marked = copy after
  for part, details in before.parts {
    invariant has_marks_of_both(marked, before, after, part)

    if details.keeps_direction and new_routes.find(old_routes[part]) is some(twin) {
      marked.set_keeps_direction(twin, true)
    }
  }

  marked
}

// It's the new tree, but a part is also marked if it stands for an old one before `end` that was.
spec fn has_marks_of_both(marked: Tree, before: Tree, after: Tree, end: Size) -> Bool {
  marked.size() == after.size() and every twin, given in after.parts {
    marked.parts[twin] == Part { ..given, keeps_direction: marked.parts[twin].keeps_direction }
      and marked.parts[twin].keeps_direction
        == (given.keeps_direction or any part, earlier in before.parts {
          part < end and earlier.keeps_direction and before.is_same_part(part, after, twin)
        })
  }
}

pub fn Review.name(self) -> Str { @pair.tree.label(root) }

pub fn Review.as_loaded(self) -> Pair { Pair { ..@pair, arabic: @loaded, fits: @loaded_fits } }

// Which way a part points in the Arabic edition now. One that a fix has added points as it does in
// the expected mirror.
pub fn Review.direction(self, part: Size) -> Direction? {
  require part < @loaded.size

  if @pair.arabic[part] is none { return none }
  if @loaded[part] is none { return mirrored_direction(@pair.tree, part) }
  @arrows.points(@pair.tree, part)
}

pub fn Review.directions(self) -> List<Direction?> {
  List.filled_by(@loaded.size, part => @direction(part))
}

// The differences that there are now, and those that have been fixed, in the order of their parts.
pub fn Review.findings(self) -> List<Finding> {
  claim every part in 0..@pair.tree.size() {
    if @pair.differs(part) { times_listed(result, part, false) == 1 }
  }

  claim every part in 0..@pair.tree.size() { times_listed(result, part, false) <= 1 }
  claim every part in 0..@pair.tree.size() {
    times_listed(result, part, true) == @arrows.times_due(@pair.tree, part)
  }

  claim every finding in result {
    @is_current(finding) or @was_fixed(finding) or @arrows.is_told_by(@pair.tree, finding)
  }

  claim every finding in @first_findings() {
    if every part in finding.parts { @pair.has_verdict(part, false) } { result.has(finding) }
  }

  (of_frames, of_direction) = (@frame_findings(), @arrows.findings(@pair.tree))
  prove every finding in of_frames { not finding.is_of_direction() }
  prove every part in 0..@pair.tree.size() {
    times_listed(of_frames + of_direction, part, false) == times_reported(of_frames, part)
      and times_listed(of_frames + of_direction, part, true) == times_reported(of_direction, part)
  } by {
    findings_of_one_kind(of_frames, false, part)
    findings_of_one_kind(of_direction, true, part)
  }

  var all = of_frames + of_direction
  all.sort_by(finding => finding.parts[0])
  all
}

fn Review.frame_findings(self) -> List<Finding> {
  claim every part in 0..@pair.tree.size() {
    if @pair.differs(part) { times_reported(result, part) == 1 }
  }

  claim every part in 0..@pair.tree.size() { times_reported(result, part) <= 1 }
  claim every finding in result { @is_current(finding) or @was_fixed(finding) }
  claim every finding in @first_findings() {
    if every part in finding.parts { @pair.has_verdict(part, false) } { result.has(finding) }
  }

  @current_findings() + @fixed_findings()
}

fn Review.current_findings(self) -> List<Finding> {
  claim every part in 0..@pair.tree.size() {
    times_reported(result, part) == if @pair.differs(part) { 1 } else { 0 }
  }

  claim every finding in result { @is_current(finding) }

  standings = List.filled_by(@loaded.size, part => @standing(part))
  find(@pair, standings)
}

fn Review.standing(self, part: Size) -> Standing {
  claim @has_standing(part, result)

  status = @status(part)
  Standing { status, note: if status == :accepted { @note(part) } else { "" } }
}

spec fn Review.has_standing(self, part: Size, standing: Standing) -> Bool {
  @has_status(part, standing.status)
    and if standing.status == :accepted { @accepted.get(part)?.note == standing.note }
}

fn Review.fixed_findings(self) -> List<Finding> {
  claim every part in 0..@pair.tree.size() {
    times_reported(result, part) <= if @pair.differs(part) { 0 } else { 1 }
  }

  claim every finding in result { @was_fixed(finding) }
  claim every finding in @first_findings() {
    if every part in finding.parts { @pair.has_verdict(part, false) } { result.has(finding) }
  }

  first = @first_findings()
  var fixed = List<Finding>()
  for at, finding in first {
    invariant every part in 0..@pair.tree.size() {
      times_reported(fixed, part)
        <= if @pair.has_verdict(part, false) { times_reported(first[..at], part) } else { 0 }
    }

    if @is_right_now(finding) { fixed.push(finding) }
  }

  fixed
}

fn Review.is_right_now(self, finding: Finding) -> Bool {
  claim result == every part in finding.parts { @pair.has_verdict(part, false) }

  finding.parts.all(part => not @pair.differs(part))
}

// Its parts all differ now, and all have its status and its note.
spec fn Review.is_current(self, finding: Finding) -> Bool {
  is_finding(finding, @pair)
    and every part in finding.parts { @has_standing(part, finding.standing()) }
}

// Its parts all came wrong, and none of them differs now.
spec fn Review.was_fixed(self, finding: Finding) -> Bool {
  opaque

  is_finding(finding, Pair { ..@pair, arabic: @loaded, fits: @loaded_fits })
    and finding.status == :fixed
    and every part in finding.parts { @pair.has_verdict(part, false) }
}

// What was wrong with the Arabic edition as it came.
pub fn Review.first_findings(self) -> List<Finding> {
  spec loaded = Pair { ..@pair, arabic: @loaded, fits: @loaded_fits }
  claim every part in 0..@pair.tree.size() {
    if loaded.has_verdict(part, true) { times_reported(result, part) == 1 }
  }

  claim every part in 0..@pair.tree.size() { times_reported(result, part) <= 1 }
  claim every finding in result { is_finding(finding, loaded) and finding.status == :fixed }

  find(@as_loaded(), List.filled(@loaded.size, Standing { status: :fixed }))
}

// A part that doesn't differ counts as fixed.
pub fn Review.status(self, part: Size) -> Status {
  claim @has_status(part, result)

  if not @pair.differs(part) { return :fixed }
  if @is_accepted(part) { :accepted } else { :open }
}

pub spec fn Review.has_status(self, part: Size, status: Status) -> Bool {
  opaque

  @pair.has_verdict(part, status != :fixed)
    and if status != :fixed {
      @is_accepted(part) returns _ and @is_accepted(part) == (status == :accepted)
    }
}

pub fn Review.is_accepted(self, part: Size) -> Bool {
  claim match @accepted.get(part) {
    none => not result
    some(it) => it.is_from_usual_place
      or result
        == (is_slip_of(it.slip, @pair.arabic[part], @pair.expected(part)) and @pair.differs(part))
  }

  claim if @accepted.get(part) is some(it) and is_for(it, @pair, part) {
    result or @pair.passes(part)
  }

  @accepted.get(part) is some(acceptance) and acceptance.covers(@pair, part) and @pair.differs(part)
}

fn Acceptance.covers(self, pair: Pair, part: Size) -> Bool {
  if @is_from_usual_place and pair.slot(part) is some(slot) and pair.arabic[part] is some(actual) {
    return are_alike(@slip, actual.minus(slot.usual_place(slot.expected(actual))))
  }

  are_alike(@slip, pair.slip(part))
}

// Whether that's still how far a frame is from the right one, give or take half a pixel.
spec fn is_slip_of(slip: Frame?, frame: Frame?, right_frame: Frame?) -> Bool {
  (some(actual), some(right)) = (frame, right_frame) else return slip is none
  was = slip else return false
  -0.505 < actual.x - right.x - was.x < 0.505
    and -0.505 < actual.y - right.y - was.y < 0.505
    and -0.505 < actual.width - right.width - was.width < 0.505
    and -0.505 < actual.height - right.height - was.height < 0.505
}

pub fn Review.note(self, part: Size) -> Text {
  if @is_accepted(part) { @accepted.get(part)?.note else "" } else { "" }
}

pub fn Review.accept_finding(edit self, finding: Finding, note: Str = "") {
  claim @only_decides(old self, finding) and identical(@pair, old @pair)
  claim if (old @arrows).is_told_by(@pair.tree, finding) {
    @arrows.status(@pair.tree, finding.parts[0]) != :open
  }

  claim if (old self).leaves_ungrown_alone() { @leaves_ungrown_alone() }

  if finding.is_of_direction() {
    @arrows.accept(@pair.tree, finding.parts[0], note)
  } else {
    @accept(finding.parts, note: note)
  }
}

// A decision on a direction changes no frame, and no decision on one. Nor the other way round.
spec fn Review.only_decides(self, before: Review, finding: Finding) -> Bool {
  if finding.is_of_direction() {
    identical(self, Review { ..before, arrows: @arrows })
  } else {
    identical(@arrows, before.arrows)
  }
}

pub fn Review.fix_finding(edit self, finding: Finding) {
  claim @only_decides(old self, finding)
  claim if (old self).leaves_ungrown_alone() { @leaves_ungrown_alone() }
  claim if (old @arrows).is_told_by(old @pair.tree, finding) {
    not @arrows.differs(@pair.tree, finding.parts[0])
  }

  if finding.is_of_direction() {
    @arrows.fix(@pair.tree, finding.parts[0])
  } else {
    @fix(finding.parts)
  }
}

pub fn Review.accept(edit self, parts: [Size], note: Str = "") {
  claim identical(self, Review { ..old self, accepted: @accepted })
  claim every part in parts { @has_accepted(part, note) }
  claim every other: Size {
    parts.has(other) or @accepted.get(other) == (old @accepted).get(other)
  }

  for part in parts { @accepted[part] = acceptance_of(@pair, part, note) }
}

fn acceptance_of(pair: Pair, part: Size, note: Str) -> Acceptance {
  claim is_for(result, pair, part) and result.note == note

  Acceptance { slip: pair.slip(part), note, is_from_usual_place: false, is_by_older_rules: false }
}

spec fn is_for(acceptance: Acceptance, pair: Pair, part: Size) -> Bool {
  opaque

  if acceptance.covers(pair, part) returns covers { covers }
}

spec fn Review.has_accepted(self, part: Size, note: Str) -> Bool {
  @accepted.get(part) is some(acceptance)
    and acceptance.note == note
    and is_for(acceptance, @pair, part)
}

pub fn Review.fix(edit self, parts: [Size]) {
  claim is_only_arabic_changed(old @pair, @pair) and @loaded == old @loaded
  claim if (old self).leaves_ungrown_alone() { @leaves_ungrown_alone() }
  claim if is_ascending(parts) {
    every part in parts { part < @loaded.size and @pair.passes(part) }
  }

  claim every other: Size {
    parts.has(other) or @accepted.get(other) == (old @accepted).get(other)
  }

  first = copy @pair
  for part in parts {
    spec earlier = @pair
    repair.fix(edit @pair, part)
    _ = @accepted.swap_remove(part)
    prove every done in 0..part {
      if earlier.passes(done) { @pair.passes(done) }
    } by {
      a_verdict_is_local(@pair, earlier, done)
    }
  }

  if not first.fits.is_empty() { repair.finish_fixing(edit @pair, parts, first) }
}

// Resizing a container can change a difference inside it. One that was accepted stays so.
pub fn Review.fix_all(edit self) {
  claim is_only_arabic_changed(old @pair, @pair) and @loaded == old @loaded
  claim if (old self).leaves_ungrown_alone() { @leaves_ungrown_alone() }
  claim every part in 0..@loaded.size {
    if @status(part) returns status { status != :open }
  }

  claim every part in 0..@loaded.size {
    is_settled(old @pair, @pair, part, (old self).has_status(part, :accepted))
  }

  claim every part in 0..@loaded.size {
    if (old self).is_accepted(part) { @accepted.get(part)?.note == (old @accepted).get(part)?.note }
  }

  claim every part in 0..@loaded.size { @arrows.has_settled(old @arrows, @pair.tree, part) }

  before = copy self
  is_spared = List.filled_by(@loaded.size, part => before.is_accepted(part))
  prove every part in 0..@loaded.size { is_spared[part] == before.has_status(part, :accepted) }
  repair.fix_all(edit @pair, is_spared)
  for part in 0..@loaded.size {
    invariant every done in 0..part {
      if is_spared[done] {
        @accepted.get(done) is some(it)
          and it.note == before.accepted.get(done)?.note
          and (@pair.passes(done) or is_for(it, @pair, done))
      }
    }

    invariant every later in part..@loaded.size {
      @accepted.get(later) == before.accepted.get(later)
    }

    acceptance = before.accepted.get(part) else continue
    if not is_spared[part] {
      if before.pair.differs(part) { _ = @accepted.swap_remove(part) }
    } else if @pair.differs(part) and not acceptance.covers(@pair, part) {
      @accepted[part] = acceptance_of(@pair, part, acceptance.note)
    }
  }

  @arrows.fix_all(@pair.tree)
}

// The screen as Fix all would leave it.
pub fn Review.finished(self) -> Pair {
  claim @is_finished_as(result)

  var review = copy self
  review.fix_all()
  review.pair
}

pub spec fn Review.is_finished_as(self, finished: Pair) -> Bool {
  is_only_arabic_changed(@pair, finished) and every part in 0..@loaded.size {
    is_settled(@pair, finished, part, @has_status(part, :accepted))
  }
}

// Whether there's anything to take back. `loaded` is this screen as it came.
pub fn Review.can_reopen(self, loaded: Pair, finding: Finding) -> Bool {
  finding.status == :accepted
    or finding.is_of_direction()
    or finding.parts.any(part => not is_untouched(loaded, @pair, part))
}

// Takes back the decision on a finding.
pub fn Review.reopen(edit self, finding: Finding) {
  claim @only_decides(old self, finding)
  claim if (old self).leaves_ungrown_alone() { @leaves_ungrown_alone() }
  claim if (old @arrows).is_told_by(old @pair.tree, finding) {
    @arrows.status(@pair.tree, finding.parts[0]) != :accepted
      and if finding.status == :fixed { not @arrows.is_turned(finding.parts[0]) }
  }

  if finding.is_of_direction() {
    return @arrows.reopen(finding.parts[0], finding.status == :fixed)
  }

  loaded = @as_loaded()
  for part in finding.parts {
    if finding.status == :fixed { repair.put_back(edit @pair, part, loaded) }
    _ = @accepted.swap_remove(part)
  }

  if finding.status == :fixed { @doubt_fixes() }
  rearrange(edit @pair)
}

fn Review.doubt_fixes(edit self) {
  if @pair.arabic != @loaded { @may_have_needless_fixes = true }
}

pub fn Review.move(edit self, part: Size, dx: Pixels, dy: Pixels) {
  claim if (old self).leaves_ungrown_alone() { @leaves_ungrown_alone() }

  before = copy @pair.arabic[part]
  repair.move(edit @pair, part, dx, dy)
  if @pair.arabic[part] != before and edit @moved is some(parts) { parts.add(part) }
  rearrange(edit @pair)
}

pub fn Review.was_moved(self, part: Size) -> Bool { @moved?.has(part) == true }

pub fn Review.set_label(edit self, part: Size, label: Str) {
  claim if (old self).leaves_ungrown_alone() { @leaves_ungrown_alone() }

  @pair.tree.set_label(part, label)

  // Neither the screen as it is now, nor as it came, is judged any differently.
  proof labels_have_no_say(old @pair, @pair)
  proof labels_have_no_say((old self).as_loaded(), @as_loaded())
}

pub fn Review.set_keeps_direction(edit self, part: Size, keeps_direction: Bool) {
  claim @leaves_ungrown_alone()

  @pair.tree.set_keeps_direction(part, keeps_direction)
  @doubt_fixes()
  @arrange_both()
}

pub fn Review.set_tolerance(edit self, pixels: Size) {
  claim @leaves_ungrown_alone()

  if pixels != @pair.tolerance { @doubt_fixes() }
  @pair.tolerance = pixels
  @arrange_both()
}
