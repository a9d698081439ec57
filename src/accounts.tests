import ./reading { Losses }
import ./runs { Run }
import ./samples { local }

type Few = Int where 1 <= it <= 8

// Reads register a up to `point`, with some versions lost and others in written-off transactions.
data Choice { point: Few, lost: List<Few>, parts: List<Few> }

fn Choice.reading(self) -> Reading {
  found = Runs.between(1, 8, @lost.first_items(2).map(version => Run.of(version)))
  parts = @parts.first_items(2).map(version => Place { register: "a", version })
  losses = Losses {
    versions: Map.of_pairs([("a", Runs.between(1, 8, found.list))]),
    joints: Map.of_pairs([("t1", parts)]),
  }

  Reading { points: Map.of_pairs([("a", @point)]), losses }
}

fn Choice.counts(self, version: Few) -> Bool {
  version <= @point and not (@lost.first_items(2) + @parts.first_items(2)).has(version)
}

// Each version adds its own bit, so a weight says which were counted.
fn eight_versions() -> Histories {
  var histories = Histories()
  for version in 1..=8 {
    add_changes(edit histories, local("a", version, 1 << version))
  }

  histories
}

fn weight(histories: Histories, choice: Choice) -> i128 {
  history.read(histories.values()[0], choice.reading().counted()["a"])
}

test "a reading counts the versions up to its point that aren't among its losses" (choice: Choice) {
  var expected = 0
  for version in 1..=8 {
    if choice.counts(version) { expected += 1 << version }
  }

  expect weight(eight_versions(), choice) == expected
}

test "cleanup keeps a snapshot's weight, and that of any reading which counts more than now" (
  pinned: Choice,
  current: Choice,
) {
  compacted = compact(eight_versions(), [pinned.reading()], current.reading())
  later = Choice { ..current, point: 8, lost: copy current.lost.first_items(1), parts: [] }
  for choice in [pinned, current, later] {
    expect weight(compacted, choice) == weight(eight_versions(), choice)
  }
}

test "cleanup merges a run that has turned up, apart from the versions around it" {
  pinned = Choice { point: 8, lost: [3, 4], parts: [] }
  compacted = compact(eight_versions(), [pinned.reading()], Choice { ..pinned, lost: [] }.reading())
  expect compacted.values()[0].map(entry => entry.version) == [2, 4, 8]
}
