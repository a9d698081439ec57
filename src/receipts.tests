type Few = Int where 1 <= it <= 8

test "the unbroken run ends before the first version that's missing" (versions: List<Few>) {
  var receipts = Receipts.new()
  for version in versions {
    if receipts.fingerprint(version) is none { receipts.add(version, u64(version * 7)) }
  }

  var first_missing = 1
  while versions.any(version => version == first_missing) { first_missing += 1 }
  expect receipts.received_to() == first_missing - 1
  for version in versions { expect receipts.fingerprint(version) == u64(version * 7) }
}

test "the gaps are the runs of missing versions below the latest" {
  var receipts = Receipts.new()
  expect receipts.gaps().is_empty() and receipts.highest() == 0

  for version in [Int.max_value(), 4, 1, 3, 8] { receipts.add(version, 0) }
  expect receipts.highest() == Int.max_value()
  expect receipts.gaps() == [
    Run { first: 2, last: 2 },
    Run { first: 5, last: 7 },
    Run { first: 9, last: Int.max_value() - 1 },
  ]
}

test "a removed version leaves a gap, and the others stay" (versions: List<Few>, removed: Few) {
  var receipts = Receipts.new(), others = Receipts.new()
  for version in versions {
    if receipts.fingerprint(version) is not none { continue }
    receipts.add(version, u64(version * 7))
    if version != removed { others.add(version, u64(version * 7)) }
  }

  receipts.remove(removed)
  expect receipts == others
  expect receipts.is_empty() == versions.all(version => version == removed)
}

type Step = add(Few) | remove(Few) | write_off(Few, Few)

test "each version is missing, written off or lost just as two plain sets say" (steps: List<Step>) {
  var receipts = Receipts.new(), arrived = Set<Int>(), written_off = Set<Int>()
  for step in steps {
    match step {
      :add(version) => if arrived.add(version) { receipts.add(version, 0) }
      :remove(version) => if arrived.swap_remove(version) { receipts.remove(version) }
      :write_off(a, b) => {
        var count = 0
        for version in min(a, b)..=max(a, b) {
          if not arrived.has(version) and written_off.add(version) { count += 1 }
        }

        expect receipts.write_off(Run { first: min(a, b), last: max(a, b) }) == count
      }
    }

    received = arrived.union(written_off)
    expect receipts.highest() == (received.keys().max() else 0)
    var is_unbroken = true
    for version in 1..=9 {
      is_unbroken = is_unbroken and received.has(version)
      expect (version <= receipts.received_to()) == is_unbroken
      expect receipts.lost().has(version) == (written_off.has(version) and not arrived.has(version))
      expect receipts.gaps().any(gap => gap.first <= version <= gap.last)
        == (version < receipts.highest() and not received.has(version))
    }
  }
}
