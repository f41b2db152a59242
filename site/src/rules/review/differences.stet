// Lists a screen's differences, each with what has been decided about it.
part of review

// The differences that there are now, and those that have been fixed, in the order of their parts.
pub fn Review.findings(self) -> List<Finding> {
  claim every part in 0..@pair.tree.size() {
    if @pair.differs(part) { times_listed(result, part, false) == 1 }
  }

  claim every part in 0..@pair.tree.size() { times_listed(result, part, false) <= 1 }
  claim every part in 0..@pair.tree.size() {
    times_listed(result, part, true) == @arrows.times_due(@pair.tree, part)
  }

  claim every finding in result {
    @is_current(finding) or @was_fixed(finding) or @arrows.is_told_by(@pair.tree, finding)
  }

  claim every finding in @first_findings() {
    if every part in finding.parts { @pair.has_verdict(part, false) } { result.has(finding) }
  }

  (of_frames, of_direction) = (@frame_findings(), @arrows.findings(@pair.tree))
  prove every finding in of_frames { not finding.is_of_direction() }
  prove every part in 0..@pair.tree.size() {
    times_listed(of_frames + of_direction, part, false) == times_reported(of_frames, part)
      and times_listed(of_frames + of_direction, part, true) == times_reported(of_direction, part)
  } by {
    findings_of_one_kind(of_frames, false, part)
    findings_of_one_kind(of_direction, true, part)
  }

  var all = of_frames + of_direction
  all.sort_by(finding => finding.parts[0])
  all
}

fn Review.frame_findings(self) -> List<Finding> {
  claim every part in 0..@pair.tree.size() {
    if @pair.differs(part) { times_reported(result, part) == 1 }
  }

  claim every part in 0..@pair.tree.size() { times_reported(result, part) <= 1 }
  claim every finding in result { @is_current(finding) or @was_fixed(finding) }
  claim every finding in @first_findings() {
    if every part in finding.parts { @pair.has_verdict(part, false) } { result.has(finding) }
  }

  @current_findings() + @fixed_findings()
}

fn Review.current_findings(self) -> List<Finding> {
  claim every part in 0..@pair.tree.size() {
    times_reported(result, part) == if @pair.differs(part) { 1 } else { 0 }
  }

  claim every finding in result { @is_current(finding) }

  standings = List.filled_by(@loaded.size, part => @standing(part))
  find(@pair, standings)
}

fn Review.standing(self, part: Size) -> Standing {
  claim @has_standing(part, result)

  status = @status(part)
  Standing { status, note: if status == :accepted { @note(part) } else { "" } }
}

spec fn Review.has_standing(self, part: Size, standing: Standing) -> Bool {
  @has_status(part, standing.status)
    and if standing.status == :accepted { @accepted.get(part)?.note == standing.note }
}

fn Review.fixed_findings(self) -> List<Finding> {
  claim every part in 0..@pair.tree.size() {
    times_reported(result, part) <= if @pair.differs(part) { 0 } else { 1 }
  }

  claim every finding in result { @was_fixed(finding) }
  claim every finding in @first_findings() {
    if every part in finding.parts { @pair.has_verdict(part, false) } { result.has(finding) }
  }

  first = @first_findings()
  var fixed = List<Finding>()
  for at, finding in first {
    invariant every part in 0..@pair.tree.size() {
      times_reported(fixed, part)
        <= if @pair.has_verdict(part, false) { times_reported(first[..at], part) } else { 0 }
    }

    if @is_right_now(finding) { fixed.push(finding) }
  }

  fixed
}

fn Review.is_right_now(self, finding: Finding) -> Bool {
  claim result == every part in finding.parts { @pair.has_verdict(part, false) }

  finding.parts.all(part => not @pair.differs(part))
}

// Its parts all differ now, and all have its status and its note.
spec fn Review.is_current(self, finding: Finding) -> Bool {
  is_finding(finding, @pair)
    and every part in finding.parts { @has_standing(part, finding.standing()) }
}

// Its parts all came wrong, and none of them differs now.
spec fn Review.was_fixed(self, finding: Finding) -> Bool {
  opaque

  is_finding(finding, Pair { ..@pair, arabic: @loaded, fits: @loaded_fits })
    and finding.status == :fixed
    and every part in finding.parts { @pair.has_verdict(part, false) }
}

// What was wrong with the Arabic edition as it came.
pub fn Review.first_findings(self) -> List<Finding> {
  spec loaded = Pair { ..@pair, arabic: @loaded, fits: @loaded_fits }
  claim every part in 0..@pair.tree.size() {
    if loaded.has_verdict(part, true) { times_reported(result, part) == 1 }
  }

  claim every part in 0..@pair.tree.size() { times_reported(result, part) <= 1 }
  claim every finding in result { is_finding(finding, loaded) and finding.status == :fixed }

  find(@as_loaded(), List.filled(@loaded.size, Standing { status: :fixed }))
}

// A part that doesn't differ counts as fixed.
pub fn Review.status(self, part: Size) -> Status {
  claim @has_status(part, result)

  if not @pair.differs(part) { return :fixed }
  if @is_accepted(part) { :accepted } else { :open }
}

pub spec fn Review.has_status(self, part: Size, status: Status) -> Bool {
  opaque

  @pair.has_verdict(part, status != :fixed)
    and if status != :fixed {
      @is_accepted(part) returns _ and @is_accepted(part) == (status == :accepted)
    }
}

pub fn Review.is_accepted(self, part: Size) -> Bool {
  claim match @accepted.get(part) {
    none => not result
    some(it) => it.measure == :usual_pixel
      or result
        == (is_slip_of(it.slip, @pair.arabic[part], @pair.expected(part)) and @pair.differs(part))
  }

  claim if @accepted.get(part) is some(it) and is_for(it, @pair, part) {
    result or @pair.passes(part)
  }

  @accepted.get(part) is some(acceptance) and acceptance.covers(@pair, part) and @pair.differs(part)
}

pub fn Review.note(self, part: Size) -> Text {
  if @is_accepted(part) { @accepted.get(part)?.note else "" } else { "" }
}
