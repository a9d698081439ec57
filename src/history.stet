// The stored versions of one catch, which is one vessel's of one species in one register.
import ./cut { Place, Point, Version }
import ./reading { Reading, counts }
import ./runs { Runs, is_in }

// What a version added to the catch. An i128 has room for any sum of the logs' 64-bit weights.
pub data Entry { version: Version, kg: i128 }

// The entries are in no particular order, since logs may come in any.
pub type History = List<Entry>

// What a reading counts of a catch in this register.
pub spec fn kg_at(history: [Entry], reading: Reading, register: Text) -> Int {
  history.sum(entry => if counts(reading, Place { register, version: entry.version }) {
    entry.kg
  } else {
    0
  })
}

pub spec fn kg_under(history: [Entry], version: Version) -> Int {
  history.sum(entry => if entry.version == version { entry.kg } else { 0 })
}

pub fn read(history: [Entry], counted: Runs) -> i128 {
  claim every reading: Reading {
    every register: Text {
      if counts_just(reading, register, counted) { result == kg_at(history, reading, register) }
    }
  }

  history.sum(entry => if counted.has(entry.version) { entry.kg } else { 0 })
}

pub spec fn counts_just(reading: Reading, register: Text, counted: Runs) -> Bool {
  every version: Version {
    counts(reading, Place { register, version }) == is_in(version, counted.list)
  }
}

// Merges the entries of the `current` versions that have no point in `kept` between them.
pub fn compact(history: [Entry], kept: [Point], current: Runs) -> History {
  proved require kept.is_sorted()

  claim every reading: Reading {
    every register: Text {
      if is_readable(reading, register, kept, current) {
        kg_at(result, reading, register) == kg_at(history, reading, register)
      }
    }
  }

  entries = history.sorted_by(entry => entry.version)
  var merged = History()
  for done, entry in entries {
    invariant every reading: Reading {
      every register: Text {
        if is_readable(reading, register, kept, current) {
          kg_at(merged, reading, register) == kg_at(entries[..done], reading, register)
        }
      }
    }

    version = merged_version(entry.version, kept, current)
    if edit merged.last() is some(last) and last.version == version {
      last.kg += entry.kg
    } else {
      merged.push(Entry { version, kg: entry.kg })
    }
  }

  merged.filter(entry => entry.kg != 0)
}

// The reading can't tell apart any two versions that may be merged.
pub spec fn is_readable(reading: Reading, register: Text, kept: [Point], current: Runs) -> Bool {
  every early: Version {
    every late: Version {
      if may_merge(early, late, kept, current) {
        counts(reading, Place { register, version: early })
          == counts(reading, Place { register, version: late })
      }
    }
  }
}

pub spec fn may_merge(early: Version, late: Version, kept: [Point], current: Runs) -> Bool {
  early < late
    and is_in(early, current.list)
    and every point in kept { not (early <= point < late) }
}

// The version that an entry is stored under after cleanup. One that doesn't count yet keeps its
// own.
fn merged_version(version: Version, kept: [Point], current: Runs) -> Version {
  proved require kept.is_sorted()

  claim result == version or may_merge(version, result, kept, current)

  if not current.has(version) { return version }
  kept.get(kept.partition_point(point => point < version)) else version
}
