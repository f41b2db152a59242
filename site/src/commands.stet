// The keyboard's shortcuts.
import widgets/shortcuts { Command }
import ./rules/findings { Finding }
import ./rules/pixels { Pixels }
import ./views/dialogs
import ./workspace

pub type Action =
  | next
  | previous
  | fix
  | accept
  | keep
  | nudge(dx: Pixels, dy: Pixels)
  | undo
  | redo
  | deselect
  | help

// Nudges need Alt, since the tree of parts takes the arrows with or without Shift.
pub const all: List<Command<Action>> = [
  Command { id: :next, label: "Next open difference", keys: "n" },
  Command { id: :previous, label: "Previous open difference", keys: "p" },
  Command { id: :fix, label: "Fix it", keys: "f" },
  Command { id: :accept, label: "Accept it", keys: "a" },
  Command { id: :keep, label: "Keep the part's direction, or stop", keys: "k" },
  Command { id: :nudge(-1, 0), label: "Nudge the part left", keys: "alt+left" },
  Command { id: :nudge(1, 0), label: "Nudge it right", keys: "alt+right" },
  Command { id: :nudge(0, -1), label: "Nudge it up", keys: "alt+up" },
  Command { id: :nudge(0, 1), label: "Nudge it down", keys: "alt+down" },
  Command { id: :deselect, label: "Select nothing", keys: "escape" },
  Command { id: :undo, label: "Undo", keys: "mod+z" },
  Command { id: :redo, label: "Redo", keys: "mod+shift+z" },
  Command { id: :help, label: "Help", keys: "?" },
]

pub fn run(chosen: Action) {
  match chosen {
    :next => select_open_finding(1)
    :previous => select_open_finding(-1)
    :fix => if finding_to_settle() is some(finding) {
      workspace.change(it => it.fix_finding(finding))
    }
    :accept => if finding_to_settle() is some(finding) {
      workspace.change(it => it.accept_finding(finding))
    }
    :keep => if workspace.selected is some(part) {
      workspace.change(
        it => it.set_keeps_direction(part, not it.pair.tree.parts[part].keeps_direction)
      )
    }
    :nudge(dx, dy) => if workspace.selected is some(part) {
      workspace.change(it => it.move(part, dx, dy))
    }
    :undo => workspace.step_back()
    :redo => workspace.step_forward()
    :deselect => workspace.select(none)
    :help => dialogs.show(:help)
  }
}

fn finding_to_settle() -> Finding? {
  finding = try workspace.selected_finding
  if finding.status == :open { finding } else { none }
}

// Goes down or up the list from the selected finding, and round at its ends.
fn select_open_finding(direction: Int) {
  findings = workspace.findings
  start = findings.find_where(finding => workspace.selected_finding == finding)
    else (if direction > 0 { -1 } else { 0 })
  for steps in 1..=findings.size {
    finding = findings[(start + steps * direction).floor_mod(findings.size)]
    if finding.status == :open { return workspace.select_finding(finding) }
  }
}
