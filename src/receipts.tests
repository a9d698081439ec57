type Few = Int where 1 <= it <= 8

test "the unbroken run ends before the first version that's missing" (versions: List<Few>) {
  var receipts = Receipts.new()
  for version in versions {
    if receipts.fingerprint(version) is none { receipts.add(version, u64(version * 7)) }
  }

  var first_missing = 1
  while versions.any(version => version == first_missing) { first_missing += 1 }
  expect receipts.unbroken_to() == first_missing - 1
  for version in versions { expect receipts.fingerprint(version) == u64(version * 7) }
}
