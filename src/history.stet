// The stored versions of one catch, which is one vessel's of one species in one register.
import ./cut { Point, Version }

// What a version added to the catch. An i128 has room for any sum of the logs' 64-bit weights.
pub data Entry { version: Version, kg: i128 }

// The entries are in the order that they arrived.
pub type History = List<Entry>

pub spec fn kg_at(history: [Entry], point: Int) -> Int {
  history.sum(entry => if entry.version <= point { entry.kg } else { 0 })
}

pub fn read_at(history: [Entry], point: Point) -> i128 {
  claim result == kg_at(history, point)

  history.sum(entry => if entry.version <= point { entry.kg } else { 0 })
}
