// What a designer can do to a screen: accept, fix, reopen, move, mark and ignore slips.
part of review

pub fn Review.accept_finding(edit self, finding: Finding, note: Str = "") {
  claim @only_decides(old self, finding) and identical(@pair, old @pair)
  claim if (old @arrows).is_told_by(@pair.tree, finding) {
    @arrows.status(@pair.tree, finding.parts[0]) != :open
  }

  claim if (old self).leaves_ungrown_alone() { @leaves_ungrown_alone() }

  if finding.is_of_direction() {
    @arrows.accept(@pair.tree, finding.parts[0], note)
  } else {
    @accept(finding.parts, note: note)
  }
}

// A decision on a direction changes no frame, and no decision on one. Nor the other way round.
spec fn Review.only_decides(self, before: Review, finding: Finding) -> Bool {
  if finding.is_of_direction() {
    identical(self, Review { ..before, arrows: @arrows })
  } else {
    identical(@arrows, before.arrows)
  }
}

pub fn Review.fix_finding(edit self, finding: Finding) {
  claim @only_decides(old self, finding)
  claim if (old self).leaves_ungrown_alone() { @leaves_ungrown_alone() }
  claim if (old @arrows).is_told_by(old @pair.tree, finding) {
    not @arrows.differs(@pair.tree, finding.parts[0])
  }

  if finding.is_of_direction() {
    @arrows.fix(@pair.tree, finding.parts[0])
  } else {
    @fix(finding.parts)
  }
}

pub fn Review.accept(edit self, parts: [Size], note: Str = "") {
  claim identical(self, Review { ..old self, accepted: @accepted })
  claim every part in parts { @has_accepted(part, note) }
  claim every other: Size {
    parts.has(other) or @accepted.get(other) == (old @accepted).get(other)
  }

  for part in parts { @accepted[part] = acceptance_of(@pair, part, note) }
}

spec fn Review.has_accepted(self, part: Size, note: Str) -> Bool {
  @accepted.get(part) is some(acceptance)
    and acceptance.note == note
    and is_for(acceptance, @pair, part)
}

pub fn Review.fix(edit self, parts: [Size]) {
  claim is_only_arabic_changed(old @pair, @pair) and @loaded == old @loaded
  claim if (old self).leaves_ungrown_alone() { @leaves_ungrown_alone() }
  claim if is_ascending(parts) {
    every part in parts { part < @loaded.size and @pair.passes(part) }
  }

  claim every other: Size {
    parts.has(other) or @accepted.get(other) == (old @accepted).get(other)
  }

  first = copy @pair
  for part in parts {
    spec earlier = @pair
    repair.fix(edit @pair, part)
    _ = @accepted.swap_remove(part)
    prove every done in 0..part {
      if earlier.passes(done) { @pair.passes(done) }
    } by {
      a_verdict_is_local(@pair, earlier, done)
    }
  }

  if not first.fits.is_empty() { repair.finish_fixing(edit @pair, parts, first) }
}

// Resizing a container can change a difference inside it. One that was accepted stays so.
pub fn Review.fix_all(edit self) {
  claim is_only_arabic_changed(old @pair, @pair) and @loaded == old @loaded
  claim if (old self).leaves_ungrown_alone() { @leaves_ungrown_alone() }
  claim every part in 0..@loaded.size {
    if @status(part) returns status { status != :open }
  }

  claim every part in 0..@loaded.size {
    is_settled(old @pair, @pair, part, (old self).has_status(part, :accepted))
  }

  claim every part in 0..@loaded.size {
    if (old self).is_accepted(part) { @accepted.get(part)?.note == (old @accepted).get(part)?.note }
  }

  claim every part in 0..@loaded.size { @arrows.has_settled(old @arrows, @pair.tree, part) }

  before = copy self
  is_spared = List.filled_by(@loaded.size, part => before.is_accepted(part))
  prove every part in 0..@loaded.size { is_spared[part] == before.has_status(part, :accepted) }
  repair.fix_all(edit @pair, is_spared)
  for part in 0..@loaded.size {
    invariant every done in 0..part {
      if is_spared[done] {
        @accepted.get(done) is some(it)
          and it.note == before.accepted.get(done)?.note
          and (@pair.passes(done) or is_for(it, @pair, done))
      }
    }

    invariant every later in part..@loaded.size {
      @accepted.get(later) == before.accepted.get(later)
    }

    acceptance = before.accepted.get(part) else continue
    if not is_spared[part] {
      if before.pair.differs(part) { _ = @accepted.swap_remove(part) }
    } else if @pair.differs(part) and not acceptance.covers(@pair, part) {
      @accepted[part] = acceptance_of(@pair, part, acceptance.note)
    }
  }

  @arrows.fix_all(@pair.tree)
}

// The screen as Fix all would leave it.
pub fn Review.finished(self) -> Pair {
  claim @is_finished_as(result)

  var review = copy self
  review.fix_all()
  review.pair
}

pub spec fn Review.is_finished_as(self, finished: Pair) -> Bool {
  is_only_arabic_changed(@pair, finished) and every part in 0..@loaded.size {
    is_settled(@pair, finished, part, @has_status(part, :accepted))
  }
}

// Whether there's anything to take back. `loaded` is this screen as it came.
pub fn Review.can_reopen(self, loaded: Pair, finding: Finding) -> Bool {
  finding.status == :accepted
    or finding.is_of_direction()
    or finding.parts.any(part => not is_untouched(loaded, @pair, part))
}

// Takes back the decision on a finding.
pub fn Review.reopen(edit self, finding: Finding) {
  claim @only_decides(old self, finding)
  claim if (old self).leaves_ungrown_alone() { @leaves_ungrown_alone() }
  claim if (old @arrows).is_told_by(old @pair.tree, finding) {
    @arrows.status(@pair.tree, finding.parts[0]) != :accepted
      and if finding.status == :fixed { not @arrows.is_turned(finding.parts[0]) }
  }

  if finding.is_of_direction() {
    return @arrows.reopen(finding.parts[0], finding.status == :fixed)
  }

  loaded = @as_loaded()
  for part in finding.parts {
    if finding.status == :fixed { repair.put_back(edit @pair, part, loaded) }
    _ = @accepted.swap_remove(part)
  }

  if finding.status == :fixed { @doubt_fixes() }
  rearrange(edit @pair)
}

fn Review.doubt_fixes(edit self) {
  if @pair.arabic != @loaded { @may_have_needless_fixes = true }
}

pub fn Review.move(edit self, part: Size, dx: Pixels, dy: Pixels) {
  claim if (old self).leaves_ungrown_alone() { @leaves_ungrown_alone() }

  before = copy @pair.arabic[part]
  repair.move(edit @pair, part, dx, dy)
  if @pair.arabic[part] != before { @moved.add(part) }
  rearrange(edit @pair)
}

pub fn Review.was_moved(self, part: Size) -> Bool { @moved.has(part) }

pub fn Review.set_keeps_direction(edit self, part: Size, keeps_direction: Bool) {
  claim @leaves_ungrown_alone()

  @pair.tree.set_keeps_direction(part, keeps_direction)
  @doubt_fixes()
  @arrange_both()
}

pub fn Review.set_tolerance(edit self, pixels: Size) {
  claim @leaves_ungrown_alone()

  if pixels != @pair.tolerance { @doubt_fixes() }
  @pair.tolerance = pixels
  @arrange_both()
}
