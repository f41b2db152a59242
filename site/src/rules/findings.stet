// Gathers the parts that differ into findings, with one for each mistake.
import ./causes { Reason, are_interchangeable, families, like_reasons_are_as_evident, reason_for }
import ./evidence { is_evident, is_only_resized, is_out_of_order }
import ./pair { Pair }
import ./repair { with_every_fix }

pub table Status | title: Str {
  open           | "Open"
  fixed          | "Fixed"
  accepted       | "Accepted"
}

// What has been decided about a part. Only an accepted one has a note.
pub data Standing { status: Status, note: Text = "" }

// Siblings that are wrong for the same reason, and have the same standing.
pub data Finding {
  parent: Size,
  reason: Reason,
  status: Status,
  note: Text = "",
  parts: List<Size>,
}

pub fn Finding.standing(self) -> Standing { Standing { status: @status, note: @note } }

// Whether it's about which way a part points, and not about its frame.
pub fn Finding.is_of_direction(self) -> Bool { @reason is :wrong_way(_) }

// No two findings on a screen have the same one.
pub fn Finding.key(self) -> (Size, Bool) { (@parts[0], @is_of_direction()) }

pub spec fn times_reported(findings: [Finding], part: Int) -> Int {
  findings.sum(finding => finding.parts.count(it => it == part))
}

// The same, among just the findings on frames, or just those on direction.
pub spec fn times_listed(findings: [Finding], part: Int, of_direction: Bool) -> Int {
  findings.sum(finding => if finding.is_of_direction() == of_direction {
    finding.parts.count(it => it == part)
  } else {
    0
  })
}

pub proof fn findings_of_one_kind(findings: [Finding], of_direction: Bool, part: Int) {
  require every finding in findings { finding.is_of_direction() == of_direction }
  claim times_listed(findings, part, of_direction) == times_reported(findings, part)
  claim times_listed(findings, part, not of_direction) == 0

  if findings.size > 0 { findings_of_one_kind(findings[1..], of_direction, part) }
}

pub spec fn is_ascending(parts: [Size]) -> Bool {
  every later in 0..parts.size {
    every earlier in 0..later { parts[earlier] < parts[later] }
  }
}

// A finding has one or more siblings, in order, which all differ for its reason.
pub spec fn is_finding(finding: Finding, pair: Pair) -> Bool {
  finding.parts.size > 0 and is_ascending(finding.parts) and every part in finding.parts {
    part < pair.tree.size()
      and pair.has_verdict(part, true)
      and pair.tree.parent(part) == finding.parent
      and is_evident(finding.reason, pair, part)
      and if is_out_of_order(pair, part) { finding.reason == :wrong_order }
  }
}

// A part that only needs resizing is reported as that.
spec fn names_sizes(finding: Finding, pair: Pair) -> Bool {
  every part in finding.parts {
    part < pair.tree.size() and if is_only_resized(pair, part) { finding.reason == :resized(part) }
  }
}

// `standings` has what each part is given if it differs.
pub fn find(pair: Pair, standings: [Standing]) -> List<Finding> {
  claim every part in 0..pair.tree.size() {
    times_reported(result, part) == if pair.differs(part) { 1 } else { 0 }
  }

  claim every finding in result { is_finding(finding, pair) }
  claim every finding in result {
    every part in finding.parts { standings.get(part) == finding.standing() }
  }

  claim every finding in result { names_sizes(finding, pair) }

  children = families(pair)
  var findings = List<Finding>(), finished: Pair? = none
  for part in 0..pair.tree.size() {
    invariant every it in 0..pair.tree.size() {
      times_reported(findings, it) == if it < part and pair.differs(it) { 1 } else { 0 }
    }

    invariant every finding in findings {
      is_finding(finding, pair)
        and every it in finding.parts { it < part and standings.get(it) == finding.standing() }
    }

    invariant every finding in findings { names_sizes(finding, pair) }

    if not pair.differs(part) { continue }
    parent = pair.tree.parent(part)
    var reason = reason_for(pair, finished, part, children[parent])

    // Making every fix is slow, and only advice on padding depends on it.
    if finished is none and reason.cause() == :padding {
      finished = with_every_fix(pair)
      reason = reason_for(pair, finished, part, children[parent])
    }

    prove every it: Reason {
      if are_interchangeable(it, reason) { is_evident(it, pair, part) }
    } by {
      like_reasons_are_as_evident(it, reason, pair, part)
    }

    add(edit findings, part, parent, reason, standings[part])
  }

  findings
}

fn add(edit findings: List<Finding>, part: Size, parent: Size, reason: Reason, standing: Standing) {
  claim every it: Int {
    times_reported(findings, it)
      == times_reported(old findings, it) + if it == part { 1 } else { 0 }
  }

  claim every at, finding in findings {
    if at == (old findings).size {
      finding
        == Finding { parent, reason, status: standing.status, note: standing.note, parts: [part] }
    } else {
      at < (old findings).size
        and (finding == (old findings)[at]
          or has_joined((old findings)[at], finding, part, parent, reason, standing))
    }
  }

  Standing { status, note } = standing
  match findings.find_last_where(
    it => it.parent == parent
      and it.reason.is_like(reason)
      and it.status == status
      and it.note == note
  ) {
    some(at) => findings[at].parts.push(part)
    none => findings.push(Finding { parent, reason, status, note, parts: [part] })
  }
}

spec fn has_joined(
  before: Finding,
  after: Finding,
  part: Size,
  parent: Size,
  reason: Reason,
  standing: Standing,
) -> Bool {
  after.parts == before.parts + [part]
    and after.reason == before.reason
    and are_interchangeable(before.reason, reason)
    and after.parent == before.parent == parent
    and after.standing() == before.standing() == standing
}
