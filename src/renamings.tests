// Each step is two letters, such as "AB" for renaming A to B.
fn after(steps: Str) -> Renamings {
  var renamings = Renamings.new()
  for step in steps.words() { _ = renamings.rename(step[..1], step[1..]) }
  renamings
}

// The names that A, B, C and D are shown under.
fn shown_after(steps: Str) -> Text {
  renamings = after(steps)
  ["A", "B", "C", "D"].map(name => renamings.shown(name)).join("")
}

test "a renaming takes along the names that were shown as the old one" {
  expect shown_after("") == "ABCD"
  expect shown_after("AB") == "BBCD"
  expect shown_after("AB BC") == "CCCD"
  expect shown_after("AC BC CD") == "DDDD"
}

test "renaming a name again replaces its own renaming, and no other" {
  expect shown_after("AB AC") == "CBCD"
  expect shown_after("AB BC BD") == "CDCD"
}

test "renaming a name to itself shows it as it was logged" {
  expect after("AB AA") == Renamings.new()
  expect shown_after("AB AA BA") == "AACD"
  expect shown_after("AB BC BB") == "CBCD"
  expect shown_after("AB BB") == "BBCD"
}

test "a new name that's shown under another is refused, and changes nothing" {
  var renamings = after("AB BC")
  (from, to) = each(("D", "A"), ("C", "A"), ("A", "B"))
  expect renamings.rename(from, to) fails AlreadyRenamed { shown: "C" }
  expect renamings == after("AB BC")
}

test "repeating the last renaming changes nothing" {
  var renamings = after("AB")
  (from, to) = each(("B", "C"), ("A", "C"), ("A", "A"))
  expect renamings.rename(from, to)
  expect not renamings.rename(from, to)
  expect renamings == after("AB {from}{to}")
}
