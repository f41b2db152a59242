// Opens a screen that was saved.
part of review

// Fits aren't saved, so a review that has just been read has to be passed through this.
pub fn Review.restored(take self) -> Review {
  claim if not (old self).is_arranged or (old self).leaves_ungrown_alone() {
    result.leaves_ungrown_alone()
  }

  if @is_arranged { return self }
  @arrange_both()
  @remeasure_acceptances()
  if @moved is none { @moved = @evident_moves() }
  self
}

// A fix leaves a part right, so one that's been changed and differs was moved by hand.
fn Review.evident_moves(self) -> Set<Size> {
  loaded = @as_loaded()
  parts = List.filled_by(@loaded.size, part => Size(part))
  Set.of(parts.filter(part => @pair.differs(part) and not is_untouched(loaded, @pair, part)))
}

// An older page may have measured a slip from another place, though it's the same difference.
fn Review.remeasure_acceptances(edit self) {
  claim identical(self, Review { ..old self, accepted: @accepted })

  lapsed = @accepted.filter((part, it) => it.is_by_older_rules and @status(part) == :open)
  if lapsed.is_empty() { return }
  older = rearranged_strictly(@pair)
  for part, acceptance in lapsed {
    if acceptance.covers(older, part) and older.differs(part) {
      @accepted[part] = acceptance_of(@pair, part, acceptance.note)
    }
  }
}

pub fn Review.set_label(edit self, part: Size, label: Str) {
  claim if (old self).leaves_ungrown_alone() { @leaves_ungrown_alone() }

  @pair.tree.set_label(part, label)

  // Neither the screen as it is now, nor as it came, is judged any differently.
  proof labels_have_no_say(old @pair, @pair)
  proof labels_have_no_say((old self).as_loaded(), @as_loaded())
}
