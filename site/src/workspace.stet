// The screens that are under review, which of them is open, and what's selected in it.
import storage
import uuid
import extra/undo
import ./rules/findings { Finding }
import ./rules/review { Review, SavedScreen }
import ./samples/samples

const undo_steps = 100

live saved = storage.slot("screens", to_save(samples.all()), on.outside_change: follow_other_tab())
live saved_index = storage.slot("open-screen", 0, area: :session, shows_notice: false)

pub var selected: Size? = none

// A part may have a finding on its frame and one on its direction. This is none unless one of them
// was selected, and not just the part.
var selects_direction: Bool? = none

pub var history = undo.History<List<Review>>.new(max_steps: undo_steps)

// A note is only saved once it's finished, so that it's one step for Undo.
var typed_note: (Finding, Text)? = none

pub live screens: List<Review> =
  List.filled_by(@saved.value.size, index => @saved.value[index].opened(index))

pub live open_index: Size = @saved_index.value.clamp(0, max(@screens.size - 1, 0))
pub live open_review: Review? = @screens.get(@open_index)
pub live findings: List<Finding> = @open_review?.findings() else []

pub live selected_finding: Finding? = @findings
  .filter(finding => @selected is some(part) and finding.parts.has(part))
  .min_by(finding => (@selects_direction != finding.is_of_direction(), finding.status != :open))

pub fn open(index: Size) {
  @saved_index.set(index)
  @selected = none
}

pub fn select(part: Size?) {
  @selected = part
  @selects_direction = none
}

pub fn select_finding(finding: Finding) {
  @selected = finding.parts[0]
  @selects_direction = finding.is_of_direction()
}

// Changes the open screen, as one step for Undo.
pub fn change(make_change: fn(edit Review)) {
  var next = @screens
  if edit next.get(@open_index) is some(screen) { make_change(edit screen) }
  commit(next)
}

pub fn note_on(finding: Finding) -> Text {
  if @typed_note is some((about, note)) and about == finding { note } else { finding.note }
}

pub fn type_note(finding: Finding, note: Str) { @typed_note = (finding, note) }

pub fn save_note() {
  (finding, note) = @typed_note.take() else return

  // Another tab may have taken the finding away.
  if @findings.has(finding) { change(it => it.accept_finding(finding, note: note.trim())) }
}

// A field hears of no change if the page is left, or is rearranged for a new width.
task save_note_before_it_goes {
  run while @typed_note is not none

  await Window.wait_for(["pagehide", "visibilitychange", "resize"])
  save_note()
}

pub fn add(take added: List<Review>) {
  for edit screen in added { screen.id = "{uuid.v4(Random.bytes(16))}" }
  commit(@screens + added)
}

pub fn remove(id: Str) { commit(@screens.filter(screen => screen.id != id)) }

pub fn step_back() {
  var next = @screens
  if @history.undo(edit next) { show(next) }
}

pub fn step_forward() {
  var next = @screens
  if @history.redo(edit next) { show(next) }
}

fn commit(take next: List<Review>) {
  if next == @screens { return }
  @history.record(@screens)
  show(next)
}

// Opens the first screen that has changed, so that Undo never works out of sight.
fn show(take next: List<Review>) {
  var index: Size = 0
  while index < next.size - 1 and @screens.get(index) == next[index] { index += 1 }
  has_same_parts = index == @open_index
    and next.size == @screens.size
    and next.get(index)?.pair.source == @open_review?.pair.source
  if not has_same_parts { open(index) }
  @saved.set(to_save(next))
}

fn to_save(take reviews: List<Review>) -> List<SavedScreen> {
  var all = List<SavedScreen>()
  for review in take reviews { all.push(review.saved()) }
  all
}

// Undo would erase the other tab's work, and the selected part may be gone.
fn follow_other_tab() {
  @history.clear()
  @selected = none
}
