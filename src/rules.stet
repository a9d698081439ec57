// The spec's rules, in terms of nothing but the commits that a store has accepted, and the proofs
// that a ledger keeps them. Nothing here runs.
//
// A new ledger stands for no commits, and goes on standing for those that it has accepted and not
// withdrawn, whichever of its methods are called. The lemmas at the end say what follows.
part proofs/rules

import ./accounts {
  Account, Histories, counts_all_but, has_added, has_removed_changes, kg_added, kg_of,
  reads_the_same,
}
import ./cut { Joints, Place, Points, includes, is_at_or_before, point_of, splits_none }
import ./ledger {
  Ledger, has_accepted, has_arrived, has_cleaned_up, has_part_from, has_pinned, has_removed,
  has_removed_part, is_between, place_of, unbroken_to,
}
import ./logs { Commit }
import ./reading { Reading, counts }

pub spec fn is_part_of(commit: Commit, id: Str) -> Bool {
  commit.joint is some(mark) and mark.id == id
}

// Every version that the points read is among the commits.
pub spec fn skips_none(commits: [Commit], points: Points) -> Bool {
  every place: Place {
    if includes(points, place) {
      any commit in commits { place_of(commit) == place }
    }
  }
}

// The points read the part that this register has in the transaction.
pub spec fn reads_part(commits: [Commit], points: Points, id: Str, register: Str) -> Bool {
  any part in commits {
    part.register == register and is_part_of(part, id) and includes(points, place_of(part))
  }
}

// Rule 1: a joint transaction that's read in one register is read in all that it names.
pub spec fn reads_whole(commits: [Commit], points: Points) -> Bool {
  every commit in commits {
    if includes(points, place_of(commit)) and commit.joint is some(mark) {
      every register in mark.registers { reads_part(commits, points, mark.id, register) }
    }
  }
}

pub spec fn is_consistent(commits: [Commit], points: Points) -> Bool {
  skips_none(commits, points) and reads_whole(commits, points)
}

// Rule 2: no consistent points read further in any register.
pub spec fn is_latest(commits: [Commit], points: Points) -> Bool {
  is_consistent(commits, points) and every other: Points {
    if is_consistent(commits, other) { is_at_or_before(other, points) }
  }
}

// Rule 4: an account's catch is the sum of its changes in the commits that are read.
pub spec fn kg_caught(commits: [Commit], reading: Reading, account: Account) -> Int {
  commits.sum(
    commit => if commit.register == account.register and counts(reading, place_of(commit)) {
      kg_added(commit.changes, account)
    } else {
      0
    }
  )
}

// No consistent points read this version.
pub spec fn is_unread(commits: [Commit], place: Place) -> Bool {
  every points: Points {
    if is_consistent(commits, points) { not includes(points, place) }
  }
}

// The commits that there would be if this one had never been sent.
pub spec fn without(commits: [Commit], place: Place) -> [Commit] {
  commits.filter(commit => place_of(commit) != place)
}

// Two commits that no store could hold together.
pub spec fn clashes(earlier: Commit, commit: Commit) -> Bool {
  if place_of(earlier) == place_of(commit) {
    earlier.fingerprint() != commit.fingerprint()
  } else {
    earlier.joint is some(first)
      and commit.joint is some(mark)
      and first.id == mark.id
      and (earlier.register == commit.register
        or not has_same_names(first.registers, mark.registers))
  }
}

pub spec fn has_same_names(a: [Text], b: [Text]) -> Bool {
  every name: Text { a.has(name) == b.has(name) }
}

// The ledger has a receipt for each of these commits, and for no other.
pub spec fn has_receipts(ledger: Ledger, commits: [Commit]) -> Bool {
  (every commit in commits { ledger.fingerprint(place_of(commit)) == commit.fingerprint() })
    and every place: Place {
      if ledger.fingerprint(place) is not none {
        any commit in commits { place_of(commit) == place }
      }
    }
}

// Each joint commit is a part of the transaction that it names, which is between its registers.
pub spec fn has_every_part(joints: Joints, commits: [Commit]) -> Bool {
  every commit in commits {
    if commit.joint is some(mark) {
      joints.get(mark.id) is some(joint)
        and joint.arrived.has(place_of(commit))
        and is_between(joint, mark.registers)
    }
  }
}

// No transaction has any other part.
pub spec fn has_no_other_part(joints: Joints, commits: [Commit]) -> Bool {
  every id, joint in joints {
    every part in joint.arrived {
      any commit in commits { place_of(commit) == part and is_part_of(commit, id) }
    }
  }
}

// A transaction is only known by a part, and each register's one part has arrived or is awaited.
pub spec fn has_one_part_each(joints: Joints) -> Bool {
  every _, joint in joints {
    not joint.arrived.is_empty() and every part in joint.arrived {
      not joint.awaited.has(part.register)
        and every other in joint.arrived { other.register != part.register or other == part }
    }
  }
}

// The ledger's receipts and transactions are those of just these commits.
pub spec fn records(ledger: Ledger, commits: [Commit]) -> Bool {
  has_receipts(ledger, commits)
    and has_every_part(ledger.joints, commits)
    and has_no_other_part(ledger.joints, commits)
    and has_one_part_each(ledger.joints)
}

pub spec fn weighs(histories: Histories, commits: [Commit], reading: Reading) -> Bool {
  every account: Account {
    kg_of(histories, account, reading) == kg_caught(commits, reading, account)
  }
}

// The ledger knows of just these commits, and has their weights wherever it can still be read.
pub spec fn stands_for(ledger: Ledger, commits: [Commit]) -> Bool {
  opaque

  records(ledger, commits)
    and commits.all_distinct(commit => place_of(commit))
    and (every _, pinned in ledger.snapshots {
      ledger.is_consistent(pinned.points) and weighs(ledger.histories, commits, pinned)
    })
    and every reading: Reading {
      if ledger.is_current_or_later(reading.points) { weighs(ledger.histories, commits, reading) }
    }
}

pub proof fn starts_empty() { claim stands_for(Ledger.new(), []) }

pub proof fn holds_after_add(was: Ledger, now: Ledger, commits: [Commit], commit: Commit) {
  require stands_for(was, commits), has_accepted(was, now, commit)

  claim stands_for(now, commits + [commit])

  add_is_recorded(was, now, commits, commit)
  add_is_weighed(was.histories, now.histories, commits, commit)
}

// A list of commits, which unlike the code's lists may have any length.
pub spec data Accepted { commits: List<Commit> }

// The ledger has accepted just these commits since, in this order.
pub spec fn has_ingested(was: Ledger, now: Ledger, commits: [Commit]) -> Bool {
  identical(now.snapshots, was.snapshots) and every earlier: Accepted {
    if stands_for(was, earlier.commits) { stands_for(now, earlier.commits + commits) }
  }
}

pub proof fn ingests_one_more(
  first: Ledger,
  was: Ledger,
  now: Ledger,
  commits: [Commit],
  commit: Commit,
) {
  require has_ingested(first, was, commits), has_accepted(was, now, commit)

  claim has_ingested(first, now, commits + [commit])

  prove every earlier: Accepted {
    if stands_for(first, earlier.commits) {
      stands_for(now, earlier.commits + (commits + [commit]))
    }
  } by {
    holds_after_add(was, now, earlier.commits + commits, commit)
  }
}

pub proof fn holds_after_pin(
  was: Ledger,
  now: Ledger,
  commits: [Commit],
  name: Str,
  reading: Reading,
) {
  require stands_for(was, commits),
    has_pinned(was, now, name, reading),
    is_latest(commits, reading.points)

  claim stands_for(now, commits)

  agrees_on_consistency(was, commits)
}

pub proof fn holds_after_cleanup(was: Ledger, now: Ledger, commits: [Commit]) {
  require stands_for(was, commits), has_cleaned_up(was, now)

  claim stands_for(now, commits)
}

// Rule 9: all that's proved of a ledger goes on as if the commit had never been sent.
pub proof fn holds_after_removal(was: Ledger, now: Ledger, commits: [Commit], place: Place) {
  require stands_for(was, commits), has_removed(was, now, place), is_unread(commits, place)

  claim stands_for(now, without(commits, place))

  agrees_on_consistency(was, commits)
  removal_is_recorded(was, now, commits, place)
  prove every reading: Reading {
    if now.is_current_or_later(reading.points) {
      weighs(now.histories, without(commits, place), reading)
    }
  } by {
    removal_is_weighed(was, now, commits, place, reading)
  }
}

// Rule 4: a commit is only refused if it clashes with an earlier one, however late it comes.
pub proof fn refuses_only_a_clash(ledger: Ledger, commits: [Commit], commit: Commit) {
  require records(ledger, commits)
  require commit.fingerprint() returns _,
    every earlier in commits { earlier.fingerprint() returns _ }

  claim if ledger.is_contradicted_by(commit) {
    any earlier in commits { clashes(earlier, commit) }
  }

  if ledger.fingerprint(place_of(commit)) is none
      and commit.joint is some(mark)
      and ledger.joints.get(mark.id) is some(joint) {
    prove any earlier in commits {
      place_of(earlier) == joint.arrived[0] and is_part_of(earlier, mark.id)
    }
  }
}

// Rules 1 and 2.
pub proof fn reads_the_latest(ledger: Ledger, commits: [Commit]) {
  require records(ledger, commits)

  claim is_latest(commits, ledger.reading_points())

  // So the points that a command may pin are the ones that a replay takes for granted.
  claim every points: Points { ledger.is_latest(points) == is_latest(commits, points) }

  // And so are the commits that it may withdraw.
  claim every place: Place { ledger.is_unread(place) == is_unread(commits, place) }

  agrees_on_consistency(ledger, commits)
}

// Rule 1, for a snapshot of any age.
pub proof fn snapshots_are_consistent(ledger: Ledger, commits: [Commit]) {
  require stands_for(ledger, commits)

  claim every _, pinned in ledger.snapshots { is_consistent(commits, pinned.points) }

  agrees_on_consistency(ledger, commits)
}

// Rule 4.
pub proof fn counts_each_catch_once(
  ledger: Ledger,
  commits: [Commit],
  reading: Reading,
  account: Account,
) {
  require stands_for(ledger, commits)
  require ledger.is_latest(reading.points) or any name: Text { ledger.has_snapshot(name, reading) }

  claim if ledger.balances(reading) returns balances {
    (balances.get(account) else 0) == kg_caught(commits, reading, account)
  }

  claim commits.all_distinct(commit => place_of(commit))
}

// Rule 3, however the later ledger was rebuilt: what came after a snapshot lies beyond its points.
pub proof fn later_commits_change_no_snapshot(
  was: Ledger,
  now: Ledger,
  commits: [Commit],
  later: [Commit],
  name: Str,
  reading: Reading,
) {
  require stands_for(was, commits), was.has_snapshot(name, reading)
  require stands_for(now, commits + later), now.has_snapshot(name, reading)

  claim reads_the_same(reading, was.histories, now.histories)

  prove every at in 0..later.size { not counts(reading, place_of(later[at])) }

  prove every account: Account {
    kg_caught(commits + later, reading, account) == kg_caught(commits, reading, account)
  }
}

// Rule 8, however the later ledger was rebuilt.
pub proof fn withdrawing_changes_no_reading(
  was: Ledger,
  now: Ledger,
  commits: [Commit],
  place: Place,
  reading: Reading,
) {
  require stands_for(was, commits), is_unread(commits, place)
  require stands_for(now, without(commits, place))

  claim now.is_latest(reading.points) == was.is_latest(reading.points)
  claim if was.is_latest(reading.points) { reads_the_same(reading, was.histories, now.histories) }
  claim every name: Text {
    if was.has_snapshot(name, reading) and now.has_snapshot(name, reading) {
      reads_the_same(reading, was.histories, now.histories)
    }
  }

  agrees_on_consistency(was, commits)
  agrees_on_consistency(now, without(commits, place))
  prove every other: Points {
    is_consistent(without(commits, place), other) == is_consistent(commits, other)
  } by {
    removal_keeps_consistency(commits, place, other)
  }

  prove every account: Account {
    counts(reading, place)
      or kg_caught(without(commits, place), reading, account)
        == kg_caught(commits, reading, account)
  }
}
