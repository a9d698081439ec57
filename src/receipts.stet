// Which versions of one register have arrived, in whatever order they came, and which are written
// off. A version is received if it's either of those, and missing otherwise.
import bytes { Bytes }
import ./cut { Point, Version }
import ./runs { Run, Runs, is_in }

// `unbroken` has the fingerprints of versions 1, 2, 3 and so on up to the first gap, and `early`
// those of the versions beyond it. A version stays in `written_off` even if its commit turns up.
pub type Receipts {
  unbroken: List<u64> = [],
  early: Map<Version, u64> = Map(),
  written_off: Runs = Runs.new(),
  bridged: Point = 0,  // how many versions after `unbroken` are received before one is missing
}
  claim every version, _ in @early { version > @unbroken.size + 1 }
  claim @bridged == last_received(@unbroken.size, @early, @written_off) - @unbroken.size

pub Receipts is Bytes

pub fn Receipts.new() -> Receipts { Receipts {} }

// Returns none if the version hasn't arrived.
pub fn Receipts.fingerprint(self, version: Version) -> u64? { look_up(@unbroken, @early, version) }

fn look_up(unbroken: [u64], early: Map<Version, u64>, version: Version) -> u64? {
  if version <= unbroken.size { unbroken[version - 1] } else { early.get(version) }
}

pub fn Receipts.is_written_off(self, version: Version) -> Bool { @written_off.has(version) }

pub spec fn Receipts.is_received(self, version: Version) -> Bool {
  @fingerprint(version) is not none or @is_written_off(version)
}

// The last version before the first that's missing.
pub fn Receipts.received_to(self) -> Point {
  claim every version in 1..=result { @is_received(version) }
  claim result == Int.max_value() or not @is_received(result + 1)

  @unbroken.size + @bridged
}

// Works out `bridged`. If the versions up to `from` are known to be received, they're skipped.
fn count_bridged(
  unbroken: [u64],
  early: Map<Version, u64>,
  written_off: Runs,
  from: Point = 0,
) -> Point {
  last_received(max(from, unbroken.size), early, written_off) - unbroken.size
}

// Goes on from `start` for as long as the next version is early or written off.
fn last_received(start: Point, early: Map<Version, u64>, written_off: Runs) -> Point {
  claim terminates
  claim result >= start
  claim every version: Version {
    if start < version <= result { early.has(version) or is_in(version, written_off.list) }
  }

  claim result == Int.max_value()
    or not (early.has(result + 1) or is_in(result + 1, written_off.list))

  var point = start
  while point < Int.max_value() {
    decreases Int.max_value() - point

    if early.has(point + 1) {
      point += 1
    } else {
      run = written_off.run_with(point + 1) else break
      point = run.last
    }
  }

  point
}

pub fn Receipts.add(edit self, version: Version, fingerprint: u64) {
  require @fingerprint(version) is none

  claim @fingerprint(version) == fingerprint
  claim every other: Version {
    other == version or @fingerprint(other) == (old self).fingerprint(other)
  }

  claim @received_to() >= (old self).received_to()
  claim has_same_write_offs(old self, self)

  was_received_to = @received_to()
  @early[version] = fingerprint
  spec unbroken = @unbroken
  spec early = @early
  while @early.swap_remove(@unbroken.size + 1) is some(next) {
    invariant every each, _ in @early { each > @unbroken.size }
    invariant every each: Version {
      look_up(@unbroken, @early, each) == look_up(unbroken, early, each)
    }

    @unbroken.push(next)
  }

  @bridged = count_bridged(@unbroken, @early, @written_off, from: was_received_to)
}

spec fn has_same_write_offs(was: Receipts, now: Receipts) -> Bool {
  every version: Version { now.is_written_off(version) == was.is_written_off(version) }
}

// Leaves a gap at the version, unless it's written off. The later ones become early.
pub fn Receipts.remove(edit self, version: Version) {
  claim @fingerprint(version) is none
  claim every other: Version {
    other == version or @fingerprint(other) == (old self).fingerprint(other)
  }

  claim has_same_write_offs(old self, self)
  claim @received_to()
    == if @is_written_off(version) {
      (old self).received_to()
    } else {
      min((old self).received_to(), version - 1)
    }

  for at in version..@unbroken.size {
    invariant every each: Version {
      @early.get(each)
        == if version < each <= at { some(@unbroken[each - 1]) } else { (old @early).get(each) }
    }

    @early[at + 1] = @unbroken[at]
  }

  @unbroken.truncate(version - 1)
  @early.swap_remove(version)
  @bridged = count_bridged(@unbroken, @early, @written_off)
}

// Writes off the versions in the range that are missing, and returns how many those were.
pub fn Receipts.write_off(edit self, range: Run) -> Int {
  claim every version: Version {
    @fingerprint(version) == (old self).fingerprint(version)
      and @is_written_off(version)
        == ((old self).is_written_off(version)
          or (range.first <= version <= range.last and @fingerprint(version) is none))
  }

  claim @received_to() >= (old self).received_to()
  claim (result == 0)
    == every version in range.first..=range.last { (old self).is_received(version) }
  claim if result == 0 { identical(self, old self) }

  missing = @missing(range.first, range.last)
  if missing.list.is_empty() { return 0 }
  spec first = missing.list[0].first
  prove is_in(first, missing.list) and not @is_received(first)
  @written_off = @written_off.union(missing)
  @bridged = count_bridged(@unbroken, @early, @written_off)
  missing.version_count()
}

fn Receipts.missing(self, first: Version, last: Point) -> Runs {
  claim every version: Version {
    is_in(version, result.list) == (first <= version <= last and not @is_received(version))
  }

  arrived = @early.keys().filter(version => first <= version <= last)
  taken = arrived.map(version => Run.of(version)) + @written_off.list
  Runs.between(max(first, @unbroken.size + 1), last, taken)
}

// The written-off versions that have no commit.
pub fn Receipts.lost(self) -> Runs {
  claim every version: Version {
    is_in(version, result.list) == (@is_written_off(version) and @fingerprint(version) is none)
  }

  if @written_off.list.is_empty() { return Runs.new() }
  found = @early.keys().filter(version => @written_off.has(version))
  others = found.map(version => Run.of(version)) + Runs.outside(@written_off.list).list
  Runs.between(@unbroken.size + 1, Int.max_value(), others)
}

pub fn Receipts.is_empty(self) -> Bool {
  claim result == (@highest() == 0)

  @unbroken.is_empty() and @early.is_empty() and @written_off.list.is_empty()
}

// The highest version that has arrived or is written off.
pub fn Receipts.highest(self) -> Point {
  claim result == 0 or @is_received(result)
  claim every version: Version { version <= result or not @is_received(version) }

  max(@early.keys().max() else @unbroken.size, @written_off.list.last()?.last else 0)
}

// The runs of versions that are missing, though a later one is received.
pub fn Receipts.gaps(self) -> List<Run> {
  claim every version: Version {
    is_in(version, result) == (version < @highest() and not @is_received(version))
  }

  claim if result.first() is some(gap) {
    gap.first == @received_to() + 1 and gap.first < @highest()
  } else {
    @highest() == @received_to()
  }

  @missing(1, @highest()).list
}
