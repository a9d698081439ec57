// The histories of all the catches, and how commits, withdrawals and cleanup change them.
import ./cut { Place, Point, Points, point_of }
import ./history { Entry, History }
import ./logs { Change, Commit }

// Says whose catch a history or a weight is.
pub data Account { register: Text, vessel: Text, species: Text }

// Kilograms by account. An account that has none isn't listed.
pub type Balances = Map<Account, i128>

pub type Histories = Map<Account, History>

// The sum of an account's changes in the versions up to `point`.
pub spec fn kg_of(histories: Histories, account: Account, point: Int) -> Int {
  if histories.get(account) is some(entries) { history.kg_at(entries, point) } else { 0 }
}

// What a commit's changes add to an account.
pub spec fn kg_added(changes: [Change], account: Account) -> Int {
  changes.sum(change => if change.vessel == account.vessel and change.species == account.species {
    change.kg
  } else {
    0
  })
}

pub spec fn reads_the_same(points: Points, was: Histories, now: Histories) -> Bool {
  every account: Account {
    kg_of(now, account, point_of(points, account.register))
      == kg_of(was, account, point_of(points, account.register))
  }
}

// Each change counts once from the commit's version on, and nothing else is different.
pub spec fn has_added(was: Histories, now: Histories, commit: Commit, changes: [Change]) -> Bool {
  every account: Account {
    every point: Point {
      kg_of(now, account, point)
        == kg_of(was, account, point)
          + if account.register == commit.register and commit.version <= point {
            kg_added(changes, account)
          } else {
            0
          }
    }
  }
}

pub fn add_changes(edit histories: Histories, commit: Commit) {
  claim has_added(old histories, histories, commit, commit.changes)

  for done, change in commit.changes {
    invariant has_added(old histories, histories, commit, commit.changes[..done])

    account = Account { register: commit.register, vessel: change.vessel, species: change.species }
    histories.get_or_insert(account, []).push(Entry { version: commit.version, kg: change.kg })
  }
}

// What the version added no longer counts, and nothing else is different.
pub spec fn has_removed_changes(was: Histories, now: Histories, place: Place) -> Bool {
  every account: Account {
    every point: Point {
      kg_of(now, account, point)
        == kg_of(was, account, point)
          - if account.register == place.register and place.version <= point {
            kg_of(was, account, place.version) - kg_of(was, account, place.version - 1)
          } else {
            0
          }
    }
  }
}

// Cleanup merges no version beyond a reading point, so an unread commit still has its own entries.
pub fn remove_changes(edit histories: Histories, place: Place) {
  claim has_removed_changes(old histories, histories, place)

  for account, edit entries in histories {
    if account.register == place.register {
      entries.retain(entry => entry.version != place.version)
    }
  }

  histories.retain((_, entries) => not entries.is_empty())
}

// Keeps what can be read at the `pinned` points, and at the `current` ones or any later.
pub fn compact(histories: Histories, pinned: [Points], current: Points) -> Histories {
  claim every account: Account {
    every point: Point {
      if may_be_read(point, account.register, pinned, current) {
        kg_of(result, account, point) == kg_of(histories, account, point)
      }
    }
  }

  var compacted = Histories(), kept_by_register = Map<Text, List<Point>>()
  for account, entries in histories {
    invariant every register, kept in kept_by_register {
      keeps_all_readers(kept, register, pinned, current)
    }

    invariant every each, _ in compacted { histories.has(each) and not _rest.has(each) }
    invariant every each: Account {
      every point: Point {
        if not _rest.has(each) and may_be_read(point, each.register, pinned, current) {
          kg_of(compacted, each, point) == kg_of(histories, each, point)
        }
      }
    }

    kept = kept_by_register.get_or_insert_by(
      account.register,
      () => kept_points(account.register, pinned, current),
    )
    merged = history.compact(entries, kept)
    if not merged.is_empty() { compacted[account] = merged }
  }

  compacted
}

pub spec fn may_be_read(point: Point, register: Str, pinned: [Points], current: Points) -> Bool {
  point >= point_of(current, register)
    or any points in pinned { point == point_of(points, register) }
}

spec fn keeps_all_readers(kept: [Point], register: Str, pinned: [Points], current: Points) -> Bool {
  kept.is_sorted() and every point: Point {
    if may_be_read(point, register, pinned, current) { history.is_readable(point, kept) }
  }
}

// The points at which snapshots read a register, up to its current one, in order.
fn kept_points(register: Str, pinned: [Points], current: Points) -> List<Point> {
  claim keeps_all_readers(result, register, pinned, current)

  last = point_of(current, register)
  earlier = pinned.map(points => point_of(points, register)).filter(point => point < last)
  (earlier + [last]).sorted()
}
