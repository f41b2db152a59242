// The correction list says what to change in the Arabic layout as it was loaded. Contents
// follow their container, and their own corrections start from there.
import csv
import fields
import ../rules/causes { Cause }
import ../rules/changes { Change, changes_for }
import ../rules/findings { Status }
import ../rules/frame { are_alike }
import ../rules/mirror { mirrored_direction }
import ../rules/pair { Pair }
import ../rules/repair { refitted, with_every_fix }
import ../rules/review { Review }
import ../rules/swaps { swaps_by_container }
import ./wording

pub data Correction {
  // This tells the rows of a list apart, even if two screens have one name.
  id: Text,
  // A part may have a row for its frame and one for its direction, which share this.
  part_id: Size,
  screen: Text,
  part: Text,
  status: Status,
  trace: Trace,
  change: Text,
  from: Text,
  to: Text,
  note: Text,
}

pub data Trace { cause: Text = "By hand", problem: Text = "Adjusted during the review" }

pub Correction is fields.Fields

pub fn list_for(reviews: [Review]) -> List<Correction> {
  var corrections = List<Correction>()
  for review in reviews { add_screen(edit corrections, review) }
  corrections
}

// A difference that's still open is listed with the fix that it would get.
fn add_screen(edit corrections: List<Correction>, review: Review) {
  (loaded, finished) = (review.as_loaded(), review.finished())
  (paths, traces) = (loaded.tree.paths(), traces_for(review))
  changes = changes_for(review, finished)

  // As on the page, a container that's been put right tells of the swaps that it came with.
  listed = Set.of(changes.map(change => change.part))
  current_swaps = swaps_by_container(review.pair, part => listed.has(part))
  first_swaps = swaps_by_container(loaded, _ => true)
  has_late_rows = not loaded.fits.is_empty() and changes.any(change => not traces.has(change.part))
  unaided = if has_late_rows { some(with_every_fix(loaded)) } else { none }
  changes_by_part = Map.of(changes, change => (change.part, change))
  for part, path in paths {
    part_id = corrections.size
    if changes_by_part.get(part) is some(change) {
      trace = traces.get(part) else later_trace(loaded, finished, unaided, change)
      swaps = if review.pair.differs(part) { current_swaps } else { first_swaps }
      sentences = wording.swap_sentences(loaded, swaps.get(part) else [])
      corrections.push(Correction {
        id: "{corrections.size}",
        part_id,
        screen: review.name(),
        part: path,
        status: change.status,
        trace: Trace { ..trace, problem: ([trace.problem] + sentences).join(". ") },
        change: instruction(loaded, change),
        from: wording.measurements(change.from),
        to: wording.measurements(change.to),
        note: review.note(part),
      })
    }

    turning = review.arrows.turning_of(loaded.tree, part) else continue
    corrections.push(Correction {
      id: "{corrections.size}",
      part_id,
      screen: review.name(),
      part: path,
      status: turning.status,
      trace: Trace {
        cause: Cause.direction.title,
        problem: wording.wrong_way(loaded.tree.label(part)),
      },
      change: wording.turn(turning.from, turning.to),
      from: wording.pointing(turning.from),
      to: wording.pointing(turning.to),
      note: turning.note,
    })
  }
}

fn instruction(loaded: Pair, change: Change) -> Text {
  parent = loaded.tree.parent(change.part)
  container = loaded.tree.label(parent)
  if change.from == change.to and change.status != :accepted {
    return "Put right by resizing {container}"
  }

  step =
    wording.change(change.from, change.to, points: mirrored_direction(loaded.tree, change.part))
  if change.from == loaded.arabic[change.part] { return step }
  "{step}, once {container} is {if loaded.arabic[parent] is none { "added" } else { "resized" }}"
}

// Why a part that was right as it was loaded has a line. If there's growth, `unaided` is what Fix
// all would have made of the screen as it came.
fn later_trace(loaded: Pair, finished: Pair, unaided: Pair?, change: Change) -> Trace {
  Change { part, from, to, .. } = change
  (some(slot), some(frame)) = (finished.slot(part), from) else return Trace {}
  is_called_for = match unaided {
    some(fixed) => not are_alike(refitted(loaded, fixed, part), fixed.arabic[part])
    none => finished.is_wrong(frame, slot.expected(frame))
  }

  if not is_called_for { return Trace {} }
  (label, parent) = (loaded.tree.label(part), loaded.tree.parent(part))
  is_moved = to?.has_size_of(frame) == true
  has_new_room = loaded.arabic[parent]?.has_size_of(slot.arabic_parent) != true
  if unaided is none or (has_new_room and not is_moved) {
    problem = "{label} won't fit once {loaded.tree.label(parent)} is resized"
    return Trace { cause: Cause.size.title, problem }
  }

  Trace {
    cause: if is_moved { Cause.spacing.title } else { Cause.size.title },
    problem: "{label} has to follow the other corrections",
  }
}

fn traces_for(review: Review) -> Map<Size, Trace> {
  loaded = review.as_loaded()
  var traces = Map<Size, Trace>()
  for finding in review.first_findings() {
    problem = wording.explain(loaded, finding).problem
    for part in finding.parts {
      traces[part] = Trace { cause: finding.reason.cause().title, problem }
    }
  }

  traces
}

pub fn to_csv(corrections: [Correction]) -> Text {
  var out = csv.Writer.for_people(',')
  out.write_row([
    "Screen", "Part", "Status", "Cause", "Problem", "Correction", "From", "To", "Note",
  ])
  for it in corrections {
    out.write_row([
      it.screen,
      it.part,
      it.status.title,
      it.trace.cause,
      it.trace.problem,
      it.change,
      it.from,
      it.to,
      it.note,
    ])
  }

  // Without a byte order mark, Excel garbles Arabic.
  "\u{feff}{out.take_text()}"
}

table heading_for(status: Status) -> Str {
  :fixed    => "To correct"
  :open     => "Not yet reviewed"
  :accepted => "Accepted"
}

// A Markdown checklist, to paste into a ticket.
pub fn to_checklist(corrections: [Correction]) -> Text {
  var text =
    "# Corrections to the Arabic layout\n\nPositions are from the parent's top left corner.\n"
  for status in [Status.fixed, Status.open, Status.accepted] {
    var lines_by_problem = Map<Text, Text>()
    for it in corrections {
      if it.status == status {
        // The other causes are plain from their sentences.
        is_named = it.trace.cause == Cause.overlap.title or it.trace.cause == Cause.direction.title
        cause = if is_named { " ({it.trace.cause})" } else { "" }
        lines_by_problem.get_or_insert(escaped("{it.screen}: {it.trace.problem}{cause}"), "")
          .add(checklist_line(it))
      }
    }

    if not lines_by_problem.is_empty() { text.add("\n## {heading_for(status)}\n") }
    for problem, lines in lines_by_problem { text.add("\n{problem}\n{lines}") }
  }

  text
}

fn checklist_line(correction: Correction) -> Text {
  step = escaped("{correction.part}: {correction.change}")
  note = if correction.note.is_empty() { "" } else { ". Note: {escaped(correction.note)}" }
  if correction.from == correction.to { return "- {step}{note}\n" }
  "- [ ] {step} ({correction.from} → {correction.to}){note}\n"
}

// Keeps a name such as "<Button>" or "+ Add" from being read as Markdown.
fn escaped(text: Str) -> Text {
  var plain = if text.starts_with("+") or text.starts_with("-") { "\\" } else { "" }
  for letter in text.chars {
    if letter is '\\' | '`' | '*' | '_' | '~' | '[' | ']' | '<' | '>' | '&' | '#' {
      plain.add("\\")
    }

    plain.push_char(letter)
  }

  plain
}
