// Which versions of one register have arrived, in whatever order they came.
import bytes { Bytes }
import ./cut { Point, Version }
import ./runs { Run, Runs, is_in }

// `unbroken` has the fingerprints of versions 1, 2, 3 and so on up to the first gap, and `early`
// those of the versions beyond it.
pub type Receipts { unbroken: List<u64> = [], early: Map<Version, u64> = Map() }
  claim every version, _ in @early { version > @unbroken.size + 1 }

pub Receipts is Bytes

pub fn Receipts.new() -> Receipts { Receipts {} }

// Returns none if the version hasn't arrived.
pub fn Receipts.fingerprint(self, version: Version) -> u64? { look_up(@unbroken, @early, version) }

fn look_up(unbroken: [u64], early: Map<Version, u64>, version: Version) -> u64? {
  if version <= unbroken.size { unbroken[version - 1] } else { early.get(version) }
}

// The last version before the first gap.
pub fn Receipts.unbroken_to(self) -> Point {
  claim every version in 1..=result { @fingerprint(version) is not none }
  claim @fingerprint(result + 1) is none

  @unbroken.size
}

pub fn Receipts.add(edit self, version: Version, fingerprint: u64) {
  require @fingerprint(version) is none

  claim @fingerprint(version) == fingerprint
  claim every other: Version {
    other == version or @fingerprint(other) == (old self).fingerprint(other)
  }

  claim @unbroken_to() >= (old self).unbroken_to()

  @early[version] = fingerprint
  spec unbroken = @unbroken
  spec early = @early
  while @early.swap_remove(@unbroken.size + 1) is some(next) {
    invariant every each, _ in @early { each > @unbroken.size }
    invariant every each: Version {
      look_up(@unbroken, @early, each) == look_up(unbroken, early, each)
    }

    @unbroken.push(next)
  }
}

// Leaves a gap at the version, so the later ones become early.
pub fn Receipts.remove(edit self, version: Version) {
  claim @fingerprint(version) is none
  claim every other: Version {
    other == version or @fingerprint(other) == (old self).fingerprint(other)
  }

  claim @unbroken_to() == min((old self).unbroken_to(), version - 1)

  for at in version..@unbroken.size {
    invariant every each: Version {
      @early.get(each)
        == if version < each <= at { some(@unbroken[each - 1]) } else { (old @early).get(each) }
    }

    @early[at + 1] = @unbroken[at]
  }

  @unbroken.truncate(version - 1)
  @early.swap_remove(version)
}

pub fn Receipts.is_empty(self) -> Bool {
  claim result == (@latest() == 0)

  @unbroken.is_empty() and @early.is_empty()
}

// The highest version that has arrived.
pub fn Receipts.latest(self) -> Point {
  claim result == 0 or @fingerprint(result) is not none
  claim every version: Version { version <= result or @fingerprint(version) is none }

  @early.keys().max() else @unbroken.size
}

// The runs of versions that haven't arrived, though a later one has.
pub fn Receipts.gaps(self) -> List<Run> {
  claim every version: Version {
    is_in(version, result) == (version < @latest() and @fingerprint(version) is none)
  }

  claim every gap in result { gap.first <= gap.last }
  claim if result.first() is some(gap) {
    gap.first == @unbroken_to() + 1 and gap.first < @latest()
  } else {
    @latest() == @unbroken_to()
  }

  if @early.is_empty() { return [] }
  Runs.between(@unbroken.size + 1, @latest(), @early.map((version, _) => Run.of(version))).list
}
