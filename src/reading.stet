// Says which commits count: those up to the reading points, except for what's written off.
import bytes { Bytes }
import ./cut { Place, Points, Version, includes }
import ./renamings { Renamings }
import ./runs { Run, Runs, is_in }

// What's written off and isn't counted.
pub data Losses {
  versions: Map<Text, Runs> = Map(),       // those that have no commit, by register
  joints: Map<Text, List<Place>> = Map(),  // the parts that have arrived, in order, by id
}

pub fn Losses.text(self) -> Text {
  var text = ""
  for register in @versions.keys().sorted() {
    for run in @versions[register].list { text.add("{register} {run.text()}\n") }
  }

  for id in @joints.keys().sorted() { text.add("{cut.describe_parts(id, @joints[id])}\n") }
  if text.is_empty() { "Nothing is written off.\n" } else { text }
}

// This is all that a snapshot has to pin, since whatever turns up later is among its losses.
pub data Reading {
  points: Points,
  losses: Losses = Losses {},
  renamings: Renamings = Renamings.new(),
}

pub Reading is Bytes {
  version = 2

  // Before there were write-offs, a snapshot was just its points.
  fn upgrade(take old: Points) -> Reading { Reading { points: old } }
}

pub spec fn is_lost_version(losses: Losses, place: Place) -> Bool {
  losses.versions.get(place.register) is some(lost) and is_in(place.version, lost.list)
}

pub spec fn is_lost_part(losses: Losses, place: Place) -> Bool {
  any _, parts in losses.joints { parts.has(place) }
}

pub spec fn counts(reading: Reading, place: Place) -> Bool {
  includes(reading.points, place)
    and not is_lost_version(reading.losses, place)
    and not is_lost_part(reading.losses, place)
}

pub fn Reading.leaves_out(self, place: Place) -> Bool {
  claim result == not counts(self, place)

  cut.point_of(@points, place.register) < place.version
    or (@losses.versions.get(place.register) is some(lost) and lost.has(place.version))
    or @losses.joints.any((_, parts) => parts.has(place))
}

// The later reading counts all that the earlier one does.
pub spec fn covers(late: Reading, early: Reading) -> Bool {
  every place: Place {
    if counts(early, place) { counts(late, place) }
  }
}

// The versions that count, by register. Nothing counts in a register that isn't listed.
pub type Counted = Map<Text, Runs>

pub spec fn is_listed(counted: Counted, place: Place) -> Bool {
  counted.get(place.register) is some(versions) and is_in(place.version, versions.list)
}

pub spec fn is_index_of(counted: Counted, reading: Reading) -> Bool {
  every place: Place { counts(reading, place) == is_listed(counted, place) }
}

pub fn Reading.counted(self) -> Counted {
  claim is_index_of(result, self)

  parts = lost_parts(@losses)
  var counted = Counted()
  for register, point in @points {
    invariant every name, _ in counted { @points.has(name) and not _rest.has(name) }
    invariant every place: Place {
      _rest.has(place.register) or counts(self, place) == is_listed(counted, place)
    }

    left_out = (@losses.versions.get(register)?.list else [])
      + (parts.get(register) else []).map(version => Run.of(version))
    prove every version: Version {
      is_in(version, left_out)
        == (is_lost_version(@losses, Place { register, version })
          or has_version(parts, Place { register, version }))
    }

    counted[register] = Runs.between(1, point, left_out)
  }

  counted
}

spec fn has_version(by_register: Map<Text, List<Version>>, place: Place) -> Bool {
  by_register.get(place.register) is some(versions) and versions.has(place.version)
}

// The versions of the parts that aren't counted, by register.
fn lost_parts(losses: Losses) -> Map<Text, List<Version>> {
  claim every place: Place { is_lost_part(losses, place) == has_version(result, place) }

  var by_register = Map<Text, List<Version>>()
  for _, parts in losses.joints {
    invariant every place: Place {
      if has_version(by_register, place) { is_lost_part(losses, place) }
    }

    invariant every id, done in losses.joints {
      _rest.has(id) or every place in done { has_version(by_register, place) }
    }

    spec before = by_register
    for at, part in parts {
      invariant every place: Place {
        has_version(by_register, place) == (has_version(before, place) or parts[..at].has(place))
      }

      by_register.get_or_insert(part.register, []).push(part.version)
    }
  }

  by_register
}
