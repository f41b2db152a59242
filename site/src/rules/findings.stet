// Gathers the parts that differ into findings, with one for each mistake.
import ./causes { Reason, families, reason_for }
import ./pair { Pair }

pub table Status | title: Str {
  open           | "Open"
  fixed          | "Fixed"
  accepted       | "Accepted"
}

// Siblings that are wrong for the same reason.
pub data Finding { parent: Size, reason: Reason, status: Status, parts: List<Size> }

pub spec fn times_reported(findings: [Finding], part: Int) -> Int {
  findings.sum(finding => finding.parts.count(it => it == part))
}

pub spec fn is_ascending(parts: [Size]) -> Bool {
  every later in 0..parts.size {
    every earlier in 0..later { parts[earlier] < parts[later] }
  }
}

// `statuses` has the status that each part is given if it differs.
pub fn find(pair: Pair, statuses: [Status]) -> List<Finding> {
  claim every part in 0..pair.tree.size() {
    times_reported(result, part) == if pair.differs(part) { 1 } else { 0 }
  }

  children = families(pair)
  var findings = List<Finding>()
  for part in 0..pair.tree.size() {
    invariant every it in 0..pair.tree.size() {
      times_reported(findings, it) == if it < part and pair.differs(it) { 1 } else { 0 }
    }

    if not pair.differs(part) { continue }
    parent = pair.tree.parent(part)
    add(edit findings, part, parent, reason_for(pair, part, children[parent]), statuses[part])
  }

  findings
}

fn add(edit findings: List<Finding>, part: Size, parent: Size, reason: Reason, status: Status) {
  claim every it: Int {
    times_reported(findings, it)
      == times_reported(old findings, it) + if it == part { 1 } else { 0 }
  }

  match findings.find_last_where(
    it => it.parent == parent and it.reason.is_like(reason) and it.status == status
  ) {
    some(at) => findings[at].parts.push(part)
    none => findings.push(Finding { parent, reason, status, parts: [part] })
  }
}
