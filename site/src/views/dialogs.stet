// Which dialog is open, if any.
import widgets/dialog
import ../formats/editing { pair_up_again }
import ../formats/matching { pair_up }
import ../formats/outline
import ../formats/writing { arabic_layers_to_edit, pairs_survive_writing, source_layers }
import ../report/wording
import ../rules/pair { Pair }
import ../rules/review { Review }
import ../workspace
import ./export_dialog { ExportDialog }
import ./help_dialog { HelpDialog }
import ./layout_dialog { LayoutDialog }

// Edit layouts holds on to its screen, which another tab may change or remove.
pub type Name = add_screen | edit_layouts(Review) | corrections | help

var shown: Name? = none

pub fn show(name: Name) { @shown = name }

// Another tab may move, change or remove the screen while this waits, and so end the view that
// asked.
pub action ask_to_remove(screen: Review) {
  skip if running

  if await dialog.confirm("Remove {screen.name()}?", accept: "Remove", is_destructive: true) {
    workspace.remove(screen.id)
  }
}

pub view Dialogs() {
  match (@shown, workspace.open_review) {
    (some(:add_screen), _) => <LayoutDialog
      title="Add a screen"
      on.load={
        workspace.add([Review(pair_up(value.0, value.1))])
        @shown = none
      }
      on.close={@shown = none}
    />
    (some(:edit_layouts(review)), _) => <EditLayouts review={review}/>
    (some(:corrections), some(review)) => <ExportDialog review={review} on.close={@shown = none}/>
    (some(:help), _) => <HelpDialog on.close={@shown = none}/>
    else => {}
  }
}

view EditLayouts(review: Review) {
  action load(pair: Pair) {
    skip if running

    var reloaded = review.with_new_layouts(pair)

    // A file seldom has the marks that were made on the page, but `keep` may have been deleted too.
    unmarked = left_unmarked(pair, reloaded)
    if not unmarked.is_empty()
        and await dialog.confirm(
          "Unmark {wording.names(pair, unmarked)}?",
          detail: "The new layouts leave out marks that this screen has now.",
          accept: "Unmark",
          decline: "Keep the marks",
          is_destructive: true,
        ) {
      for part in unmarked { reloaded.set_keeps_direction(part, false) }
    }

    // If another tab has changed the screen meanwhile, both versions are kept.
    if workspace.open_review == review {
      workspace.change(it => it = copy reloaded)
    } else {
      workspace.add([reloaded])
    }

    @shown = none
  }

  pair = review.as_loaded()

  // Only a screen that was saved under an older rule for pairing has pairs that writing would lose.
  is_outdated = not pairs_survive_writing(pair)
  afresh = if is_outdated {
    "This screen was paired by an older rule, and will be paired afresh"
  } else {
    "Changed layouts are checked afresh"
  }

  <LayoutDialog
    title="Layouts of {review.name()}"
    first_source={outline.write(source_layers(pair))}
    first_arabic={outline.write(arabic_layers_to_edit(pair))}
    caution="{afresh}, without your fixes. Differences that you accepted stay accepted."
    loads_unchanged={is_outdated}
    on.load={load(pair_up_again(pair, value.0, value.1))}
    on.close={@shown = none}
  />
}

// The original's parts that are only marked because they were before.
fn left_unmarked(given: Pair, reloaded: Review) -> List<Size> {
  List
    .filled_by(given.tree.size(), part => Size(part))
    .filter(
      part => given.source[part] is not none
        and not given.tree.parts[part].keeps_direction
        and reloaded.pair.tree.parts[part].keeps_direction
    )
}
