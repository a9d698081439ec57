// The names that vessels are shown under in the totals.
import bytes { Bytes }

// A vessel that isn't listed is shown as it was logged.
pub type Renamings { shown_by_logged: Map<Text, Text> = Map() }
  // There are no chains or circles, so one lookup finds a name.
  claim every _, shown in @shown_by_logged { not @shown_by_logged.has(shown) }

pub Renamings is Bytes

pub fn Renamings.new() -> Renamings { Renamings {} }

pub fn Renamings.shown(self, logged: Text) -> Text { @shown_by_logged.get(logged) else logged }

// The new name is itself shown under this one.
pub data AlreadyRenamed { shown: Text }

// Returns false if `from` is already shown as `to`, so that it's safe to do again after a crash.
pub fn Renamings.rename(edit self, from: Text, to: Text) -> Bool {
  if from != to and @shown(to) != to { fail AlreadyRenamed { shown: @shown(to) } }
  if @shown(from) == to { return false }

  for _, edit shown in @shown_by_logged {
    if shown == from { shown = to }
  }

  if from == to { @shown_by_logged.swap_remove(from) } else { @shown_by_logged[from] = to }
  true
}
