// The correction list says what to change in the Arabic layout as it was loaded. Contents
// follow their container, and their own corrections start from there.
import csv
import fields
import ../rules/causes { Cause }
import ../rules/changes { Change, changes_for }
import ../rules/findings { Status }
import ../rules/knock_on { forced_to_follow, turned_by_resizing }
import ../rules/mirror { mirrored_direction }
import ../rules/pair { Pair }
import ../rules/repair { is_untouched }
import ../rules/review { Review }
import ../rules/swaps { swaps_by_container }
import ./wording

pub data Correction {
  // This tells the rows of a list apart, even if two screens have one name.
  id: Text,
  // A part may have a row for its frame and one for its direction, which share this.
  part_id: Size,
  screen: Text,
  part: Text,
  status: Status,
  trace: Trace,
  change: Text,
  from: Text,
  to: Text,
  note: Text,
}

pub data Trace { cause: Text, problem: Text }

pub Correction is fields.Fields

pub fn list_for(reviews: [Review]) -> List<Correction> {
  var corrections = List<Correction>()
  for review in reviews { add_screen(edit corrections, review) }
  corrections
}

// A difference that's still open is listed with the fix that it would get.
fn add_screen(edit corrections: List<Correction>, review: Review) {
  (loaded, finished) = (review.as_loaded(), review.finished())
  (paths, traces) = (loaded.tree.paths(), traces_for(review))
  changes = changes_for(review, finished)

  // If a part came right, or needs no change, the reason for its row lies in other parts.
  came_right = Set.of(changes.map(change => change.part).filter(part => not traces.has(part)))
  followers = followers_among(review, finished, came_right)
  indirect = changes.filter(change => came_right.has(change.part) or change.from == change.to)
  turned = turned_by_resizing(loaded, finished, indirect.map(change => change.part))

  // As on the page, a container that's been put right tells of the swaps that it came with.
  listed = Set.of(changes.map(change => change.part))
  current_swaps = swaps_by_container(review.pair, part => listed.has(part))
  first_swaps = swaps_by_container(loaded, _ => true)
  changes_by_part = Map.of(changes, change => (change.part, change))
  for part, path in paths {
    part_id = corrections.size
    if changes_by_part.get(part) is some(change) {
      trace = traces.get(part)
        else (if followers.has(part) {
          knock_on_trace(loaded, change, turned.has(part))
        } else {
          review_trace(review, part)
        })

      swaps = if review.pair.differs(part) { current_swaps } else { first_swaps }
      sentences = wording.swap_sentences(loaded, swaps.get(part) else [])
      corrections.push(Correction {
        id: "{corrections.size}",
        part_id,
        screen: review.name(),
        part: path,
        status: change.status,
        trace: Trace { ..trace, problem: ([trace.problem] + sentences).join(". ") },
        change: instruction(loaded, change, turned.has(part)),
        from: wording.measurements(change.from),
        to: wording.measurements(change.to),
        note: review.note(part),
      })
    }

    turning = review.arrows.turning_of(loaded.tree, part) else continue
    corrections.push(Correction {
      id: "{corrections.size}",
      part_id,
      screen: review.name(),
      part: path,
      status: turning.status,
      trace: Trace {
        cause: Cause.direction.title,
        problem: wording.wrong_way(loaded.tree.label(part)),
      },
      change: wording.turn(turning.from, turning.to),
      from: wording.pointing(turning.from),
      to: wording.pointing(turning.to),
      note: turning.note,
    })
  }
}

fn instruction(loaded: Pair, change: Change, is_due_to_resizing: Bool) -> Text {
  parent = loaded.tree.parent(change.part)
  container = loaded.tree.label(parent)
  if change.from == change.to and change.status != :accepted {
    return if is_due_to_resizing {
      "Put right by resizing {container}"
    } else {
      wording.by_other_corrections
    }
  }

  step =
    wording.change(change.from, change.to, points: mirrored_direction(loaded.tree, change.part))
  if change.from == loaded.arabic[change.part] { return step }
  "{step}, once {container} is {if loaded.arabic[parent] is none { "added" } else { "resized" }}"
}

// Those of some parts that came right, and that only change because others do.
fn followers_among(review: Review, finished: Pair, parts: Set<Size>) -> Set<Size> {
  loaded = review.as_loaded()
  unmoved = parts.filter(part => not review.was_moved(part))
  var followers = parts.filter(part => is_untouched(loaded, review.pair, part))

  // Each of the rest is tried without its change. One may have followed a part that was moved.
  if not review.may_have_needless_fixes {
    followers.add_all(unmoved)
  } else if not followers.has_all(unmoved) {
    followers.add_all(forced_to_follow(loaded, finished, unmoved))
  }

  if not followers.has_all(parts) { followers.add_all(forced_to_follow(loaded, finished, parts)) }
  followers
}

fn knock_on_trace(loaded: Pair, change: Change, is_due_to_resizing: Bool) -> Trace {
  Change { part, from, to, .. } = change
  (label, container) = (loaded.tree.label(part), loaded.tree.label(loaded.tree.parent(part)))
  is_resized = from is some(before) and to is some(after) and not before.has_size_of(after)
  Trace {
    cause: if is_resized { Cause.size.title } else { Cause.spacing.title },
    problem: if is_resized and is_due_to_resizing {
      "{label} won't fit once {container} is resized"
    } else {
      "{label} has to follow the other corrections"
    },
  }
}

// A part that wasn't moved was fixed, before a mark, an ignored slip or Reopen made that needless.
fn review_trace(review: Review, part: Size) -> Trace {
  if review.was_moved(part) {
    return Trace { cause: "By hand", problem: "Adjusted during the review" }
  }

  Trace {
    cause: "Earlier change",
    problem: "{review.pair.tree.label(part)} was changed earlier in the review",
  }
}

fn traces_for(review: Review) -> Map<Size, Trace> {
  loaded = review.as_loaded()
  var traces = Map<Size, Trace>()
  for finding in review.first_findings() {
    problem = wording.explain(loaded, finding).problem
    for part in finding.parts {
      traces[part] = Trace { cause: finding.reason.cause().title, problem }
    }
  }

  traces
}

pub fn to_csv(corrections: [Correction]) -> Text {
  var out = csv.Writer.for_people(',')
  out.write_row([
    "Screen", "Part", "Status", "Cause", "Problem", "Correction", "From", "To", "Note",
  ])
  for it in corrections {
    out.write_row([
      it.screen,
      it.part,
      it.status.title,
      it.trace.cause,
      it.trace.problem,
      it.change,
      it.from,
      it.to,
      it.note,
    ])
  }

  // Without a byte order mark, Excel garbles Arabic.
  "\u{feff}{out.take_text()}"
}

table heading_for(status: Status) -> Str {
  :fixed    => "To correct"
  :open     => "Not yet reviewed"
  :accepted => "Accepted"
}

// A Markdown checklist, to paste into a ticket.
pub fn to_checklist(corrections: [Correction]) -> Text {
  var text =
    "# Corrections to the Arabic layout\n\nPositions are from the parent's top left corner.\n"
  for status in [Status.fixed, Status.open, Status.accepted] {
    var lines_by_problem = Map<Text, Text>()
    for it in corrections {
      if it.status == status {
        // The other causes are plain from their sentences.
        is_named = it.trace.cause == Cause.overlap.title or it.trace.cause == Cause.direction.title
        cause = if is_named { " ({it.trace.cause})" } else { "" }
        lines_by_problem.get_or_insert(escaped("{it.screen}: {it.trace.problem}{cause}"), "")
          .add(checklist_line(it))
      }
    }

    if not lines_by_problem.is_empty() { text.add("\n## {heading_for(status)}\n") }
    for problem, lines in lines_by_problem { text.add("\n{problem}\n{lines}") }
  }

  text
}

fn checklist_line(correction: Correction) -> Text {
  step = escaped("{correction.part}: {correction.change}")
  note = if correction.note.is_empty() { "" } else { ". Note: {escaped(correction.note)}" }
  if correction.from == correction.to { return "- {step}{note}\n" }
  "- [ ] {step} ({correction.from} → {correction.to}){note}\n"
}

// Keeps a name such as "<Button>" or "+ Add" from being read as Markdown.
fn escaped(text: Str) -> Text {
  var plain = if text.starts_with("+") or text.starts_with("-") { "\\" } else { "" }
  for letter in text.chars {
    if letter is '\\' | '`' | '*' | '_' | '~' | '[' | ']' | '<' | '>' | '&' | '#' {
      plain.add("\\")
    }

    plain.push_char(letter)
  }

  plain
}
