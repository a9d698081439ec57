// The histories of all the catches, and how commits, withdrawals and cleanup change them.
part proofs/accounts

import ./cut { Place, Point, Version }
import ./history { Entry, History }
import ./logs { Change, Commit }
import ./reading { Counted, Reading, counts, covers, is_index_of }
import ./runs { Run, Runs, is_in }

// Says whose catch a history or a weight is.
pub data Account { register: Text, vessel: Text, species: Text }

// Kilograms by account. An account that has none isn't listed.
pub type Balances = Map<Account, i128>

pub type Histories = Map<Account, History>

// The sum of an account's changes in the versions that the reading counts.
pub spec fn kg_of(histories: Histories, account: Account, reading: Reading) -> Int {
  entries = histories.get(account) else return 0
  history.kg_at(entries, reading, account.register)
}

// What a commit's changes add to an account.
pub spec fn kg_added(changes: [Change], account: Account) -> Int {
  changes.sum(change => if change.vessel == account.vessel and change.species == account.species {
    change.kg
  } else {
    0
  })
}

pub spec fn reads_the_same(reading: Reading, was: Histories, now: Histories) -> Bool {
  every account: Account { kg_of(now, account, reading) == kg_of(was, account, reading) }
}

// Each change counts once wherever the commit's version does, and nothing else is different.
pub spec fn has_added(was: Histories, now: Histories, commit: Commit, changes: [Change]) -> Bool {
  place = Place { register: commit.register, version: commit.version }
  every account: Account {
    every reading: Reading {
      kg_of(now, account, reading)
        == kg_of(was, account, reading)
          + if account.register == commit.register and counts(reading, place) {
            kg_added(changes, account)
          } else {
            0
          }
    }
  }
}

pub fn add_changes(edit histories: Histories, commit: Commit) {
  claim has_added(old histories, histories, commit, commit.changes)

  for done, change in commit.changes {
    invariant has_added(old histories, histories, commit, commit.changes[..done])

    account = Account { register: commit.register, vessel: change.vessel, species: change.species }
    histories.get_or_insert(account, []).push(Entry { version: commit.version, kg: change.kg })
  }
}

// What the version added no longer counts, and nothing else is different.
pub spec fn has_removed_changes(was: Histories, now: Histories, place: Place) -> Bool {
  every account: Account {
    every reading: Reading {
      kg_of(now, account, reading)
        == kg_of(was, account, reading)
          - if counts(reading, place) { kg_stored_at(was, account, place) } else { 0 }
    }
  }
}

// What an account has under just this version.
pub spec fn kg_stored_at(histories: Histories, account: Account, place: Place) -> Int {
  entries = histories.get(account) else return 0
  if account.register == place.register { history.kg_under(entries, place.version) } else { 0 }
}

// Cleanup merges only versions that count, so any other commit still has its own entries.
pub fn remove_changes(edit histories: Histories, place: Place) {
  claim has_removed_changes(old histories, histories, place)

  for account, edit entries in histories {
    if account.register == place.register {
      entries.retain(entry => entry.version != place.version)
    }
  }

  histories.retain((_, entries) => not entries.is_empty())
}

// Keeps what the `pinned` readings count, and the `current` one or any that counts more.
pub fn compact(histories: Histories, pinned: [Reading], current: Reading) -> Histories {
  claim every reading: Reading {
    if may_be_read(reading, pinned, current) { reads_the_same(reading, histories, result) }
  }

  counted = current.counted()
  readers = pinned.map(reading => reading.counted()) + [counted]
  kept_by_register = kept_points(readers)
  prove keeps_edges(kept_by_register, counted)
  prove every at in 0..pinned.size {
    is_index_of(readers[at], pinned[at]) and keeps_edges(kept_by_register, readers[at])
  }

  none_counted = Runs.new()
  var compacted = Histories()
  for account, entries in histories {
    invariant every each, _ in compacted { histories.has(each) and not _rest.has(each) }
    invariant every each: Account {
      every reading: Reading {
        if not _rest.has(each) and may_be_read(reading, pinned, current) {
          kg_of(compacted, each, reading) == kg_of(histories, each, reading)
        }
      }
    }

    kept = kept_by_register.get(account.register) else []
    versions = counted.get(account.register) else none_counted
    prove every reading: Reading {
      if covers(reading, current) {
        history.is_readable(reading, account.register, kept, versions)
      }
    } by {
      later_is_readable(reading, current, account.register, kept, versions)
    }

    prove every at in 0..pinned.size {
      history.is_readable(pinned[at], account.register, kept, versions)
    } by {
      pinned_is_readable(pinned[at], readers[at], kept_by_register, account.register, versions)
    }

    merged = history.compact(entries, kept, versions)
    if not merged.is_empty() { compacted[account] = merged }
  }

  compacted
}

pub spec fn may_be_read(reading: Reading, pinned: [Reading], current: Reading) -> Bool {
  covers(reading, current) or any each in pinned { identical(each, reading) }
}

// `kept` has the point before each run that's counted, and the one at its end.
spec fn has_edges(kept: [Point], runs: [Run]) -> Bool {
  every run in runs { kept.has(run.first - 1) and kept.has(run.last) }
}

spec fn keeps_edges(kept: Map<Text, List<Point>>, counted: Counted) -> Bool {
  every register, versions in counted { has_edges(kept.get(register) else [], versions.list) }
}

// The points in each register where one of the readers starts or stops counting, in order.
fn kept_points(readers: [Counted]) -> Map<Text, List<Point>> {
  claim every _, points in result { points.is_sorted() }
  claim every counted in readers { keeps_edges(result, counted) }

  var kept = Map<Text, List<Point>>()
  for done, counted in readers {
    invariant every each in readers[..done] { keeps_edges(kept, each) }

    for register, versions in counted {
      invariant every each in readers[..done] { keeps_edges(kept, each) }
      invariant every name, each in counted {
        _rest.has(name) or has_edges(kept.get(name) else [], each.list)
      }

      kept.get_or_insert(register, []).append(edges(versions.list))
    }
  }

  for _, edit points in kept { points.sort() }
  kept
}

fn edges(runs: [Run]) -> List<Point> {
  claim has_edges(result, runs)

  var points = List<Point>()
  for run in runs { points.extend([run.first - 1, run.last]) }
  points
}
