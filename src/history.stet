// The stored versions of one catch, which is one vessel's of one species in one register.
import ./cut { Point, Version }

// What a version added to the catch. An i128 has room for any sum of the logs' 64-bit weights.
pub data Entry { version: Version, kg: i128 }

// The entries are in no particular order, since logs may come in any.
pub type History = List<Entry>

pub spec fn kg_at(history: [Entry], point: Int) -> Int {
  history.sum(entry => if entry.version <= point { entry.kg } else { 0 })
}

pub fn read_at(history: [Entry], point: Point) -> i128 {
  claim result == kg_at(history, point)

  history.sum(entry => if entry.version <= point { entry.kg } else { 0 })
}

// Merges the entries that no reader can tell apart, if readers only stop at the points in `kept`
// or after the last of them.
pub fn compact(history: [Entry], kept: [Point]) -> History {
  proved require kept.is_sorted()

  claim every point: Point {
    if is_readable(point, kept) { kg_at(result, point) == kg_at(history, point) }
  }

  entries = history.sorted_by(entry => entry.version)
  var merged = History()
  for done, entry in entries {
    invariant every point: Point {
      if is_readable(point, kept) { kg_at(merged, point) == kg_at(entries[..done], point) }
    }

    version = first_reader(entry.version, kept)
    if edit merged.last() is some(last) and last.version == version {
      last.kg += entry.kg
    } else {
      merged.push(Entry { version, kg: entry.kg })
    }
  }

  merged.filter(entry => entry.kg != 0)
}

pub spec fn is_readable(point: Point, kept: [Point]) -> Bool {
  kept.has(point) or every each in kept { each <= point }
}

// The earliest point that a reader may stop at and see this version.
fn first_reader(version: Version, kept: [Point]) -> Version {
  proved require kept.is_sorted()

  claim every point: Point {
    if is_readable(point, kept) { (result <= point) == (version <= point) }
  }

  kept.get(kept.partition_point(point => point < version)) else version
}
