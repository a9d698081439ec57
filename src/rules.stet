// The spec's rules, in terms of nothing but the commits and write-offs that a store has accepted,
// and the proofs that a ledger keeps them. Nothing here runs.
//
// A new ledger stands for nothing, and goes on standing for what it has accepted and not withdrawn,
// whichever of its methods are called. The lemmas at the end say what follows.
part proofs/rules

import ./accounts {
  Account, Histories, has_added, has_removed_changes, kg_added, kg_of, kg_stored_at, reads_the_same,
}
import ./cut { Joints, Place, Points, Version, includes, is_at_or_before, point_of, splits_none }
import ./history { Entry }
import ./ledger {
  Ledger, has_accepted, are_received, has_cleaned_up, has_pinned, has_removed, has_renamed_vessel,
  has_written_off, has_written_off_joint, place_of, received_to,
}
import ./logs { Commit }
import ./reading { Reading, counts, covers, is_lost_part, is_lost_version }
import ./runs { Run }
import ./transactions {
  has_part_from, has_removed_part, is_between, is_joint_written_off, is_uncounted_part,
  lists_uncounted,
}

// `ids` has the written-off transactions. Unlike the code's lists, these may have any length.
pub spec data Accepted { commits: List<Commit>, write_offs: List<WriteOff>, ids: List<Text> }

// `spared` has the commits that had arrived by then.
pub spec data WriteOff { register: Text, range: Run, spared: List<Commit> }

pub spec fn has_commit(commits: [Commit], place: Place) -> Bool {
  any commit in commits { place_of(commit) == place }
}

pub spec fn is_written_off(write_offs: [WriteOff], place: Place) -> Bool {
  any each in write_offs {
    each.register == place.register
      and each.range.first <= place.version <= each.range.last
      and not has_commit(each.spared, place)
  }
}

pub spec fn is_part_of(commit: Commit, id: Str) -> Bool {
  commit.joint is some(mark) and mark.id == id
}

// A part that arrives at a written-off version writes its transaction off too.
pub spec fn after_commit(before: Accepted, commit: Commit) -> Accepted {
  ids = if commit.joint is some(mark) and is_written_off(before.write_offs, place_of(commit)) {
    before.ids + [mark.id]
  } else {
    before.ids
  }

  Accepted { ..before, commits: before.commits + [commit], ids }
}

pub spec fn after_commits(before: Accepted, commits: [Commit]) -> Accepted {
  last = commits.last() else return before
  after_commit(after_commits(before, commits[..commits.size - 1]), last)
}

// No write-off is taken back, except that a forgotten transaction's goes with it.
pub spec fn after_withdrawal(before: Accepted, place: Place) -> Accepted {
  commits = without(before.commits, place)
  Accepted { ..before, commits, ids: before.ids.filter(id => is_known(commits, id)) }
}

pub spec fn is_known(commits: [Commit], id: Str) -> Bool {
  any commit in commits { is_part_of(commit, id) }
}

pub spec fn after_write_off(before: Accepted, register: Text, range: Run) -> Accepted {
  write_off = WriteOff { register, range, spared: before.commits }
  Accepted { ..before, write_offs: before.write_offs + [write_off] }
}

pub spec fn after_joint_write_off(before: Accepted, id: Text) -> Accepted {
  Accepted { ..before, ids: before.ids + [id] }
}

// Every version that the points read is among the commits, or is written off.
pub spec fn skips_none(accepted: Accepted, points: Points) -> Bool {
  every place: Place {
    if includes(points, place) {
      has_commit(accepted.commits, place) or is_written_off(accepted.write_offs, place)
    }
  }
}

// The points read the part that this register has in the transaction.
pub spec fn reads_part(commits: [Commit], points: Points, id: Str, register: Str) -> Bool {
  any part in commits {
    part.register == register and is_part_of(part, id) and includes(points, place_of(part))
  }
}

// The points read every part of the commit's transaction, if it has one.
pub spec fn reads_all_parts(commits: [Commit], points: Points, commit: Commit) -> Bool {
  mark = commit.joint else return true
  every register in mark.registers { reads_part(commits, points, mark.id, register) }
}

pub spec fn is_written_off_part(commit: Commit, ids: [Text]) -> Bool {
  commit.joint is some(mark) and ids.has(mark.id)
}

// A joint transaction that's read in one register is read in all, unless it's written off.
pub spec fn reads_whole(accepted: Accepted, points: Points) -> Bool {
  every commit in accepted.commits {
    if includes(points, place_of(commit)) and not is_written_off_part(commit, accepted.ids) {
      reads_all_parts(accepted.commits, points, commit)
    }
  }
}

pub spec fn is_consistent(accepted: Accepted, points: Points) -> Bool {
  skips_none(accepted, points) and reads_whole(accepted, points)
}

// Rule 2: no consistent points read further in any register.
pub spec fn is_latest(accepted: Accepted, points: Points) -> Bool {
  is_consistent(accepted, points) and every other: Points {
    if is_consistent(accepted, other) { is_at_or_before(other, points) }
  }
}

pub spec fn counts_only(commits: [Commit], reading: Reading) -> Bool {
  every place: Place {
    if counts(reading, place) { has_commit(commits, place) }
  }
}

// The reading has the latest points, and counts just the commits that are read with all their
// parts.
pub spec fn is_current(accepted: Accepted, reading: Reading) -> Bool {
  is_latest(accepted, reading.points)
    and counts_only(accepted.commits, reading)
    and every commit in accepted.commits {
      counts(reading, place_of(commit))
        == (includes(reading.points, place_of(commit))
          and reads_all_parts(accepted.commits, reading.points, commit))
    }
}

pub spec fn counts_part(commits: [Commit], reading: Reading, id: Str, register: Str) -> Bool {
  any part in commits {
    part.register == register and is_part_of(part, id) and counts(reading, place_of(part))
  }
}

// Rule 1: a transaction that's counted in one register is counted in all, written off or not.
pub spec fn counts_whole(commits: [Commit], reading: Reading) -> Bool {
  every commit in commits {
    if counts(reading, place_of(commit)) and commit.joint is some(mark) {
      every register in mark.registers { counts_part(commits, reading, mark.id, register) }
    }
  }
}

// A snapshot stays so, whatever comes after it.
pub spec fn is_sound(accepted: Accepted, reading: Reading) -> Bool {
  opaque

  is_consistent(accepted, reading.points)
    and counts_only(accepted.commits, reading)
    and counts_whole(accepted.commits, reading)
}

pub spec fn is_current_or_later(accepted: Accepted, reading: Reading) -> Bool {
  every other: Reading {
    if is_sound(accepted, other) { covers(reading, other) }
  }
}

// Whatever could be read or counted before still can be.
pub spec fn takes_nothing_back(before: Accepted, after: Accepted) -> Bool {
  (every points: Points {
    if is_consistent(before, points) { is_consistent(after, points) }
  })
    and every reading: Reading {
      if is_sound(before, reading) { is_sound(after, reading) }
    }
}

// Rule 4: an account's catch is the sum of its changes in the commits that are counted.
pub spec fn kg_caught(commits: [Commit], reading: Reading, account: Account) -> Int {
  commits.sum(
    commit => if commit.register == account.register and counts(reading, place_of(commit)) {
      kg_added(commit.changes, account)
    } else {
      0
    }
  )
}

// No consistent points read this version, unless it's written off and they don't read all the parts
// of its commit.
pub spec fn may_withdraw(accepted: Accepted, place: Place) -> Bool {
  every points: Points {
    if is_consistent(accepted, points) and includes(points, place) {
      is_written_off(accepted.write_offs, place) and every commit in accepted.commits {
        place_of(commit) != place or not reads_all_parts(accepted.commits, points, commit)
      }
    }
  }
}

// The commits that there would be if this one had never been sent.
pub spec fn without(commits: [Commit], place: Place) -> [Commit] {
  commits.filter(commit => place_of(commit) != place)
}

// Two commits that no store could hold together.
pub spec fn clashes(earlier: Commit, commit: Commit) -> Bool {
  if place_of(earlier) == place_of(commit) {
    earlier.fingerprint() != commit.fingerprint()
  } else {
    earlier.joint is some(first)
      and commit.joint is some(mark)
      and first.id == mark.id
      and (earlier.register == commit.register
        or not has_same_names(first.registers, mark.registers))
  }
}

pub spec fn has_same_names(a: [Text], b: [Text]) -> Bool {
  every name: Text { a.has(name) == b.has(name) }
}

// The ledger has a receipt for each of these commits, and for no other.
pub spec fn has_receipts(ledger: Ledger, commits: [Commit]) -> Bool {
  (every commit in commits { ledger.fingerprint(place_of(commit)) == commit.fingerprint() })
    and every place: Place {
      if ledger.fingerprint(place) is not none { has_commit(commits, place) }
    }
}

// Each joint commit is a part of the transaction that it names, which is between its registers.
pub spec fn has_every_part(joints: Joints, commits: [Commit]) -> Bool {
  every commit in commits {
    if commit.joint is some(mark) {
      joints.get(mark.id) is some(joint)
        and joint.arrived.has(place_of(commit))
        and is_between(joint, mark.registers)
    }
  }
}

// No transaction has any other part.
pub spec fn has_no_other_part(joints: Joints, commits: [Commit]) -> Bool {
  every id, joint in joints {
    every part in joint.arrived {
      any commit in commits { place_of(commit) == part and is_part_of(commit, id) }
    }
  }
}

// A transaction is only known by a part, and each register's one part has arrived or is awaited.
pub spec fn has_one_part_each(joints: Joints) -> Bool {
  every _, joint in joints {
    not joint.arrived.is_empty() and every part in joint.arrived {
      not joint.awaited.has(part.register)
        and every other in joint.arrived { other.register != part.register or other == part }
    }
  }
}

// The ledger has written off just these versions and transactions.
pub spec fn has_write_offs(ledger: Ledger, accepted: Accepted) -> Bool {
  (every place: Place {
    ledger.is_written_off(place) == is_written_off(accepted.write_offs, place)
  })
    and every id: Text {
      is_joint_written_off(ledger.joints, id) == accepted.ids.has(id)
    }
}

// Each part at a written-off version is of a written-off transaction.
pub spec fn has_marked_late_parts(accepted: Accepted) -> Bool {
  every commit in accepted.commits {
    if commit.joint is some(mark) and is_written_off(accepted.write_offs, place_of(commit)) {
      accepted.ids.has(mark.id)
    }
  }
}

// The ledger's receipts and transactions are those of just these commits.
pub spec fn has_commits(ledger: Ledger, commits: [Commit]) -> Bool {
  has_receipts(ledger, commits)
    and has_every_part(ledger.joints, commits)
    and has_no_other_part(ledger.joints, commits)
    and has_one_part_each(ledger.joints)
}

pub spec fn records(ledger: Ledger, accepted: Accepted) -> Bool {
  has_commits(ledger, accepted.commits)
    and accepted.commits.all_distinct(commit => place_of(commit))
    and has_write_offs(ledger, accepted)
    and has_marked_late_parts(accepted)
}

pub spec fn weighs(histories: Histories, commits: [Commit], reading: Reading) -> Bool {
  every account: Account {
    kg_of(histories, account, reading) == kg_caught(commits, reading, account)
  }
}

// The ledger knows of just what was accepted, and has its weights wherever it can still be read.
pub spec fn stands_for(ledger: Ledger, accepted: Accepted) -> Bool {
  opaque

  records(ledger, accepted)
    and (every _, pinned in ledger.snapshots {
      is_sound(accepted, pinned) and weighs(ledger.histories, accepted.commits, pinned)
    })
    and every reading: Reading {
      if is_current_or_later(accepted, reading) {
        weighs(ledger.histories, accepted.commits, reading)
      }
    }
}

pub proof fn starts_empty() {
  claim stands_for(Ledger.new(), Accepted { commits: [], write_offs: [], ids: [] })
}

pub proof fn holds_after_add(was: Ledger, now: Ledger, before: Accepted, commit: Commit) {
  require stands_for(was, before), has_accepted(was, now, commit)

  claim stands_for(now, after_commit(before, commit))
  claim takes_nothing_back(before, after_commit(before, commit))

  add_is_recorded(was, now, before.commits, commit)
  add_is_marked(was, now, before, commit)
  add_is_weighed(was.histories, now.histories, before.commits, commit)
  add_takes_nothing_back(before, commit)
}

// The ledger has accepted just these commits since, in this order.
pub spec fn has_ingested(was: Ledger, now: Ledger, commits: [Commit]) -> Bool {
  identical(now.snapshots, was.snapshots)
    and identical(now.renamings, was.renamings)
    and every earlier: Accepted {
      if stands_for(was, earlier) { stands_for(now, after_commits(earlier, commits)) }
    }
}

pub proof fn ingests_one_more(
  first: Ledger,
  was: Ledger,
  now: Ledger,
  commits: [Commit],
  commit: Commit,
) {
  require has_ingested(first, was, commits), has_accepted(was, now, commit)

  claim has_ingested(first, now, commits + [commit])

  prove every earlier: Accepted {
    if stands_for(first, earlier) { stands_for(now, after_commits(earlier, commits + [commit])) }
  } by {
    holds_after_add(was, now, after_commits(earlier, commits), commit)
  }
}

pub proof fn holds_after_pin(
  was: Ledger,
  now: Ledger,
  accepted: Accepted,
  name: Str,
  reading: Reading,
) {
  require stands_for(was, accepted), has_pinned(was, now, name, reading)
  require is_current(accepted, reading)

  claim stands_for(now, accepted)

  current_is_greatest(was, accepted, reading)
}

pub proof fn holds_after_cleanup(was: Ledger, now: Ledger, accepted: Accepted) {
  require stands_for(was, accepted), has_cleaned_up(was, now)

  claim stands_for(now, accepted)

  prove every _, pinned in was.snapshots { was.has_commits_of(pinned) }
  prove every current: Reading {
    if was.is_current(current) { is_sound(accepted, current) }
  } by {
    agrees_on_current(was, accepted, current)
    current_is_greatest(was, accepted, current)
  }
}

// Rule 8: all that's proved of a ledger goes on as if the commit had never been sent.
pub proof fn holds_after_removal(was: Ledger, now: Ledger, before: Accepted, place: Place) {
  require stands_for(was, before), has_removed(was, now, place), may_withdraw(before, place)

  claim stands_for(now, after_withdrawal(before, place))
  claim takes_nothing_back(before, after_withdrawal(before, place))

  after = after_withdrawal(before, place)
  removal_is_recorded(was, now, before.commits, place)
  removal_is_marked(was, now, before, place)
  removal_takes_nothing_back(before, place)
  prove every _, pinned in was.snapshots { weighs(now.histories, after.commits, pinned) } by {
    prove not counts(pinned, place)
    leaves_out_one(before.commits, place, pinned, pinned)
  }

  prove every reading: Reading {
    if is_current_or_later(after, reading) { weighs(now.histories, after.commits, reading) }
  } by {
    removal_is_weighed(was.histories, now.histories, before, place, reading)
  }
}

// Rule 4: a write-off leaves the commits as they were, and nothing that was counted is lost.
pub proof fn holds_after_write_off(
  was: Ledger,
  now: Ledger,
  before: Accepted,
  register: Text,
  range: Run,
) {
  require stands_for(was, before), has_written_off(was, now, register, range)

  claim stands_for(now, after_write_off(before, register, range))
  claim takes_nothing_back(before, after_write_off(before, register, range))

  prove takes_nothing_back(before, after_write_off(before, register, range))
}

pub proof fn holds_after_joint_write_off(was: Ledger, now: Ledger, before: Accepted, id: Text) {
  require stands_for(was, before), has_written_off_joint(was, now, id)

  claim stands_for(now, after_joint_write_off(before, id))
  claim takes_nothing_back(before, after_joint_write_off(before, id))

  prove records(now, after_joint_write_off(before, id))
  prove takes_nothing_back(before, after_joint_write_off(before, id))
}

// Rule 4: every catch is still counted once, under the name that it was logged with.
pub proof fn holds_after_renaming(
  was: Ledger,
  now: Ledger,
  accepted: Accepted,
  from: Text,
  to: Text,
) {
  require stands_for(was, accepted), has_renamed_vessel(was, now, from, to)

  claim stands_for(now, accepted)
}

// Rule 4: a commit is only refused if it clashes with an earlier one, however late it comes.
pub proof fn refuses_only_a_clash(ledger: Ledger, commits: [Commit], commit: Commit) {
  require has_commits(ledger, commits)
  require commit.fingerprint() returns _,
    every earlier in commits { earlier.fingerprint() returns _ }

  claim if ledger.is_contradicted_by(commit) {
    any earlier in commits { clashes(earlier, commit) }
  }

  if ledger.fingerprint(place_of(commit)) is none
      and commit.joint is some(mark)
      and ledger.joints.get(mark.id) is some(joint) {
    prove any earlier in commits {
      place_of(earlier) == joint.arrived[0] and is_part_of(earlier, mark.id)
    }
  }
}

// Rules 1 and 2.
pub proof fn reads_the_latest(ledger: Ledger, accepted: Accepted) {
  require records(ledger, accepted)

  claim is_latest(accepted, ledger.reading_points())
  claim every points: Points { ledger.is_latest(points) == is_latest(accepted, points) }

  // So the reading that a command may pin is one that a replay takes for granted.
  claim every reading: Reading {
    if ledger.is_current(reading) {
      is_current(accepted, reading) and counts_whole(accepted.commits, reading)
    }
  } by {
    agrees_on_current(ledger, accepted, reading)
    current_is_greatest(ledger, accepted, reading)
  }

  // And so are the commits that it may withdraw.
  claim every place: Place { ledger.may_withdraw(place) == may_withdraw(accepted, place) } by {
    agrees_on_withdrawal(ledger, accepted, place)
  }

  agrees_on_consistency(ledger, accepted)
}

// Rule 1, for a snapshot of any age. It has all its commits, so every method keeps its weights.
pub proof fn snapshots_are_consistent(ledger: Ledger, accepted: Accepted) {
  require stands_for(ledger, accepted)

  claim every _, pinned in ledger.snapshots {
    is_consistent(accepted, pinned.points)
      and counts_whole(accepted.commits, pinned)
      and ledger.has_commits_of(pinned)
  }
}

// Rule 4.
pub proof fn counts_each_catch_once(
  ledger: Ledger,
  accepted: Accepted,
  reading: Reading,
  account: Account,
) {
  require stands_for(ledger, accepted)
  require ledger.is_current(reading) or any name: Text { ledger.has_snapshot(name, reading) }

  claim if ledger.balances(reading) returns balances {
    (balances.get(account) else 0) == kg_caught(accepted.commits, reading, account)
  }

  claim accepted.commits.all_distinct(commit => place_of(commit))

  if ledger.is_current(reading) {
    agrees_on_current(ledger, accepted, reading)
    current_is_greatest(ledger, accepted, reading)
  }
}

// Rule 3, however the later ledger was rebuilt, and whatever it has written off: a snapshot counts
// nothing that came after it.
pub proof fn later_commits_change_no_snapshot(
  was: Ledger,
  now: Ledger,
  before: Accepted,
  after: Accepted,
  later: [Commit],
  name: Str,
  reading: Reading,
) {
  require stands_for(was, before), was.has_snapshot(name, reading)
  require stands_for(now, after), now.has_snapshot(name, reading)
  require identical(after.commits, before.commits + later)

  claim reads_the_same(reading, was.histories, now.histories)

  prove counts_only(before.commits, reading)
  prove every at in 0..later.size { not counts(reading, place_of(later[at])) }

  prove every account: Account {
    kg_caught(before.commits + later, reading, account)
      == kg_caught(before.commits, reading, account)
  }
}

// Rules 3 and 8, however the later ledger was rebuilt.
pub proof fn withdrawing_changes_no_reading(
  was: Ledger,
  now: Ledger,
  before: Accepted,
  place: Place,
  points: Points,
) {
  require stands_for(was, before), may_withdraw(before, place)
  require stands_for(now, after_withdrawal(before, place))

  claim now.is_latest(points) == was.is_latest(points)

  // The losses may differ, but what they leave to be counted doesn't.
  claim every earlier: Reading {
    every later: Reading {
      if was.is_current(earlier) and now.is_current(later) {
        every account: Account {
          kg_of(now.histories, account, later) == kg_of(was.histories, account, earlier)
        }
      }
    }
  } by {
    removal_keeps_totals(was, now, before, place, earlier, later)
  }

  claim every name, pinned in was.snapshots {
    if now.has_snapshot(name, pinned) { reads_the_same(pinned, was.histories, now.histories) }
  } by {
    leaves_out_one(before.commits, place, pinned, pinned)
  }

  agrees_on_consistency(was, before)
  agrees_on_consistency(now, after_withdrawal(before, place))
  removal_takes_nothing_back(before, place)
}

// Every version up to the last commit or write-off has its commit, and every transaction its parts.
pub spec fn is_complete(accepted: Accepted) -> Bool {
  (every place: Place {
    if is_written_off(accepted.write_offs, place) { has_commit(accepted.commits, place) }
  })
    and (every commit in accepted.commits {
      every version: Version {
        version > commit.version
          or has_commit(accepted.commits, Place { register: commit.register, version })
      }
    })
    and every commit in accepted.commits {
      if commit.joint is some(mark) {
        every register in mark.registers {
          any part in accepted.commits { part.register == register and is_part_of(part, mark.id) }
        }
      }
    }
}

// Rule 9: once every log has arrived, just the commits are read and counted, whatever was written
// off.
pub proof fn complete_logs_lose_nothing(ledger: Ledger, accepted: Accepted, reading: Reading) {
  require records(ledger, accepted), is_complete(accepted), ledger.is_current(reading)
  require ledger.received() returns _

  claim every place: Place {
    includes(reading.points, place) == has_commit(accepted.commits, place)
      and counts(reading, place) == has_commit(accepted.commits, place)
  }

  agrees_on_current(ledger, accepted, reading)
  received = ledger.received()
  complete_logs_are_read(ledger, accepted, received)
  prove every commit in accepted.commits { includes(reading.points, place_of(commit)) }
}
