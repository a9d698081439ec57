// The names that vessels are shown under in the totals.
import bytes { Bytes }

// A vessel that isn't listed is shown as it was logged.
pub type Renamings { shown_by_logged: Map<Text, Text> = Map() }
  // There are no chains or circles, so one lookup finds a name.
  claim every _, shown in @shown_by_logged { not @shown_by_logged.has(shown) }

pub Renamings is Bytes

pub fn Renamings.new() -> Renamings { Renamings {} }

pub fn Renamings.shown(self, logged: Text) -> Text { @shown_by_logged.get(logged) else logged }

// The new name is itself shown under this one.
pub data AlreadyRenamed { shown: Text }

// Returns false if `from` is already shown as `to`, so that it's safe to do again after a crash.
pub fn Renamings.rename(edit self, from: Text, to: Text) -> Bool {
  claim succeeds == (from == to or (old self).shown(to) == to)
  claim if succeeds { has_renamed(old self, self, from, to) }
  claim if succeeds { result == ((old self).shown(from) != to) }
  claim if fails or not result { identical(self, old self) }

  if from != to and @shown(to) != to { fail AlreadyRenamed { shown: @shown(to) } }
  if @shown(from) == to { return false }

  for _, edit shown in @shown_by_logged {
    if shown == from { shown = to }
  }

  if from == to { @shown_by_logged.swap_remove(from) } else { @shown_by_logged[from] = to }
  true
}

pub spec fn has_renamed(was: Renamings, now: Renamings, from: Text, to: Text) -> Bool {
  every logged: Text {
    now.shown(logged) == after_renaming(logged, was.shown(logged), from, to)
  }
}

// Whatever is logged or shown as `from` is shown as `to`, and no other name changes.
pub spec fn after_renaming(logged: Text, shown: Text, from: Text, to: Text) -> Text {
  if logged == from or shown == from { to } else { shown }
}
