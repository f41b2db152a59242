// The differences of the open screen, with the buttons that settle them.
import icons { Icon }
import ../report/wording
import ../rules/findings { Finding, Status }
import ../rules/knock_on { put_right_by_others }
import ../rules/pair { Pair }
import ../rules/review { Review }
import ../rules/swaps { Swap, swaps_by_container }
import ../rules/tree { root }
import ../workspace

const tolerances: List<Size> = [0, 1, 2, 4, 8]

pub view FindingList(review: Review) {
  live loaded = review.as_loaded()
  live current_swaps = swaps_by_container(review.pair, _ => true)
  live first_swaps = swaps_by_container(@loaded, _ => true)
  live fixed = workspace.findings.filter(it => it.status == :fixed and not it.is_of_direction())
  live aided = put_right_by_others(@loaded, review.pair, @fixed.flat_map(it => it.parts))

  fn aided_in(finding: Finding) -> List<Size> {
    if finding.is_of_direction() { [] } else { finding.parts.filter(part => @aided.has(part)) }
  }

  fn swaps_in(finding: Finding) -> List<Swap> {
    if finding.is_of_direction() { return [] }
    swaps = if finding.status == :fixed { @first_swaps } else { @current_swaps }
    finding.parts.flat_map(part => swaps.get(part) else [])
  }

  <section class="findings" aria-label="Differences">
    <Summary findings={workspace.findings}/>
    <ol tabindex="-1">
      for index, finding in workspace.findings key finding.key() {
        <Card
          pair={if finding.status == :fixed { @loaded } else { review.pair }}
          finding={finding}
          swaps={swaps_in(finding)}
          aided={aided_in(finding)}
          can_reopen={review.can_reopen(@loaded, finding)}
          number={index + 1}
        />
      }
    </ol>
    <footer>
      <span>"Ignore slips up to"</span>
      <div class="segmented" role="group" aria-label="Tolerance">
        for pixels in tolerances {
          <button
            class="small"
            aria-label="Ignore {pixels} px"
            aria-pressed={review.pair.tolerance == pixels}
            on.click={workspace.change(it => it.set_tolerance(pixels))}
          >
            "{pixels}"
          </button>
        }
      </div>
      <span>"px"</span>
    </footer>
  </section>
}

view Summary(findings: [Finding]) {
  open = findings.count(finding => finding.status == :open)
  fixed = findings.count(finding => finding.status == :fixed)

  <header class.settled={open == 0}>
    <div role="status">
      <h2>
        if findings.is_empty() {
          <Icon name={icons.circle_check}/>"A true mirror"
        } else if open == 0 {
          <Icon name={icons.circle_check}/>"All settled"
        } else {
          "{open.with_noun("difference", "differences")} to settle"
        }
      </h2>
      <p class="muted">
        if findings.is_empty() {
          "Every part is where it should be."
        } else {
          "{fixed} fixed, {findings.size - open - fixed} accepted"
        }
      </p>
    </div>
    <button class="small" disabled={open == 0} on.click={workspace.change(it => it.fix_all())}>
      "Fix all"
    </button>
    <div class="progress" aria-hidden="true">
      for status in [Status.fixed, Status.accepted, Status.open] {
        <span
          class="is-{status.name}"
          style.flex-grow={findings.count(finding => finding.status == status)}
        ></span>
      }
    </div>
  </header>
}

// `pair` is the state of the screen that the finding describes. `aided` has those of its parts that
// only the other corrections have put right.
view Card(
  pair: Pair,
  finding: Finding,
  swaps: List<Swap>,
  aided: List<Size>,
  can_reopen: Bool,
  number: Int,
) {
  live is_selected = workspace.selected_finding == finding

  task come_into_view {
    run while @is_selected

    Window.scroll_into_view("finding-{number}")
  }

  explanation = wording.explain(pair, finding)

  <li
    id="finding-{number}"
    class="finding is-{finding.status.name}"
    class.selected={@is_selected}
    tabindex="-1"
  >
    <button
      class="plain"
      aria-expanded={@is_selected}
      on.click={
        if @is_selected { workspace.select(none) } else { workspace.select_finding(finding) }
      }
    >
      <span class="pin">"{number}"</span>
      <span class="cause">{finding.reason.cause().title}</span>
      <strong>{explanation.problem}</strong>
      <span class="remedy">
        if aided == finding.parts { {wording.by_other_corrections} } else { {explanation.remedy} }
      </span>
      if not swaps.is_empty() {
        <span class="swaps">"{wording.swap_sentences(pair, swaps).join(". ")}."</span>
      }
    </button>
    if @is_selected { <Moves pair={pair} finding={finding} aided={aided}/> }
    <div class="decision">
      if finding.status == :open {
        <Choices pair={pair} finding={finding} number={number}/>
      } else {
        <Decision finding={finding} can_reopen={can_reopen} number={number}/>
      }
    </div>
  </li>
}

view Moves(pair: Pair, finding: Finding, aided: List<Size>) {
  names = wording.part_names(pair, finding)

  <dl>
    for at, part in finding.parts key part {
      <dt>{names[at]}</dt>
      <dd>
        if aided.has(part) {
          {wording.by_other_corrections}
        } else {
          {wording.fix_for(pair, finding, part)}
        }
      </dd>
    }
  </dl>
}

view Choices(pair: Pair, finding: Finding, number: Int) {
  <button
    class="small"
    aria-label="Fix {number}"
    on.click={workspace.change(it => it.fix_finding(finding))}
  >
    <Icon name={icons.wand_sparkles}/>"Fix"
  </button>
  <button
    class="small ghost"
    aria-label="Accept {number}"
    on.click={workspace.change(it => it.accept_finding(finding))}
  >
    "Accept"
  </button>
  if finding.parent != root and wording.is_unflipped_row(pair, finding) {
    <button
      class="small ghost"
      aria-label="Keep direction {number}"
      data-tip="For what shouldn't flip, such as a phone number"
      on.click={workspace.change(it => it.set_keeps_direction(finding.parent, true))}
    >
      <Icon name={icons.lock}/>"Keep direction"
    </button>
  }
}

// Reopen is at the far end, so that a double click on Fix or Accept doesn't land on it.
view Decision(finding: Finding, can_reopen: Bool, number: Int) {
  <span class="verdict"><Icon name={icons.check}/>{finding.status.title}</span>
  if finding.status == :accepted {
    <input
      aria-label="Note on {number}"
      placeholder="Say why"
      dir="auto"
      value={workspace.note_on(finding)}
      on.input={workspace.type_note(finding, value)}
      on.change={workspace.save_note()}
    />
  }
  if can_reopen {
    <button
      class="small ghost reopen"
      aria-label="Reopen {number}"
      on.click={workspace.change(it => it.reopen(finding))}
    >
      "Reopen"
    </button>
  }
}
