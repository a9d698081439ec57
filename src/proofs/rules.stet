// The lemmas that relate a ledger's own records to the commits that they came from.
part of rules

proof fn agrees_on_gaps(ledger: Ledger, accepted: Accepted, points: Points) {
  require has_receipts(ledger, accepted.commits), has_write_offs(ledger, accepted)

  claim are_received(points, ledger.registers) == skips_none(accepted, points)

  prove every register, point in points {
    if skips_none(accepted, points) { point <= received_to(ledger.registers, register) }
  } by {
    end = received_to(ledger.registers, register)
    if end < point {
      gap = Place { register, version: end + 1 }
      prove includes(points, gap)
        and ledger.fingerprint(gap) is none
        and not ledger.is_written_off(gap)
    }
  }
}

// A commit's transaction is all in just when the points read a part in each register that it names.
proof fn agrees_on_parts(joints: Joints, commits: [Commit], points: Points, commit: Commit) {
  require has_every_part(joints, commits),
    has_no_other_part(joints, commits),
    has_one_part_each(joints)
  require commits.has(commit)

  claim if commit.joint is some(mark) {
    joints.get(mark.id) is some(joint)
      and cut.is_all_in(joint, points) == reads_all_parts(commits, points, commit)
  }

  if commit.joint is some(joined) {
    known = joints[joined.id]
    if cut.is_all_in(known, points) {
      prove every register in joined.registers {
        reads_part(commits, points, joined.id, register)
      } by {
        prove has_part_from(known, register)
      }
    }

    if reads_all_parts(commits, points, commit) {
      prove every register: Text {
        if known.awaited.has(register) or has_part_from(known, register) {
          any each in known.arrived { each.register == register and includes(points, each) }
        }
      } by {
        prove is_between(known, joined.registers)
        prove reads_part(commits, points, joined.id, register)
      }

      if known.awaited.first() is some(register) { prove known.awaited.has(register) }
    }
  }
}

proof fn agrees_on_splits(ledger: Ledger, accepted: Accepted, points: Points) {
  require has_commits(ledger, accepted.commits), has_write_offs(ledger, accepted)

  claim splits_none(points, ledger.joints) == reads_whole(accepted, points)

  prove every commit in accepted.commits {
    if commit.joint is some(mark) {
      ledger.joints.get(mark.id) is some(joint)
        and cut.is_all_in(joint, points) == reads_all_parts(accepted.commits, points, commit)
    }
  } by {
    agrees_on_parts(ledger.joints, accepted.commits, points, commit)
  }
}

proof fn agrees_on_consistency(ledger: Ledger, accepted: Accepted) {
  require records(ledger, accepted)

  claim every other: Points {
    ledger.is_consistent(other) == is_consistent(accepted, other)
  } by {
    agrees_on_gaps(ledger, accepted, other)
    agrees_on_splits(ledger, accepted, other)
  }
}

proof fn agrees_on_uncounted(ledger: Ledger, accepted: Accepted, points: Points, place: Place) {
  require records(ledger, accepted), is_written_off(accepted.write_offs, place)

  claim (ledger.is_lost(place) or is_uncounted_part(ledger.joints, place, points))
    == (every commit in accepted.commits {
      place_of(commit) != place or not reads_all_parts(accepted.commits, points, commit)
    })

  prove is_one_to_a_place(accepted.commits)
  prove every commit in accepted.commits {
    if commit.joint is some(mark) {
      ledger.joints.get(mark.id) is some(joint)
        and cut.is_all_in(joint, points) == reads_all_parts(accepted.commits, points, commit)
    }
  } by {
    agrees_on_parts(ledger.joints, accepted.commits, points, commit)
  }
}

proof fn agrees_on_withdrawal(ledger: Ledger, accepted: Accepted, place: Place) {
  require records(ledger, accepted)

  claim ledger.may_withdraw(place) == may_withdraw(accepted, place)

  agrees_on_consistency(ledger, accepted)
  if is_written_off(accepted.write_offs, place) {
    prove every points: Points {
      (ledger.is_lost(place) or is_uncounted_part(ledger.joints, place, points))
        == (every commit in accepted.commits {
          place_of(commit) != place or not reads_all_parts(accepted.commits, points, commit)
        })
    } by {
      agrees_on_uncounted(ledger, accepted, points, place)
    }
  }
}

spec fn is_one_to_a_place(commits: [Commit]) -> Bool {
  every a in commits {
    every b in commits { place_of(a) != place_of(b) or identical(a.joint, b.joint) }
  }
}

// A commit that's read is among the losses just when a part of its transaction isn't read.
proof fn agrees_on_losses(ledger: Ledger, accepted: Accepted, reading: Reading, commit: Commit) {
  require has_commits(ledger, accepted.commits), is_one_to_a_place(accepted.commits)
  require splits_none(reading.points, ledger.joints),
    lists_uncounted(reading.losses.joints, ledger.joints, reading.points)
  require accepted.commits.has(commit), includes(reading.points, place_of(commit))

  claim is_lost_part(reading.losses, place_of(commit))
    == not reads_all_parts(accepted.commits, reading.points, commit)

  agrees_on_parts(ledger.joints, accepted.commits, reading.points, commit)

  if commit.joint is some(mark) and not reads_all_parts(accepted.commits, reading.points, commit) {
    prove reading.losses.joints.get(mark.id) is some(parts) and parts.has(place_of(commit))
  }
}

proof fn agrees_on_current(ledger: Ledger, accepted: Accepted, reading: Reading) {
  require records(ledger, accepted), ledger.is_current(reading)

  claim is_current(accepted, reading)

  agrees_on_consistency(ledger, accepted)
  prove every commit in accepted.commits {
    if includes(reading.points, place_of(commit)) {
      counts(reading, place_of(commit)) == reads_all_parts(accepted.commits, reading.points, commit)
    }
  } by {
    agrees_on_losses(ledger, accepted, reading, commit)
  }
}

proof fn current_counts_whole(joints: Joints, accepted: Accepted, reading: Reading) {
  require has_every_part(joints, accepted.commits), is_current(accepted, reading)

  claim counts_whole(accepted.commits, reading)

  prove every commit in accepted.commits {
    every part in accepted.commits {
      if commit.joint is some(mark)
          and is_part_of(part, mark.id)
          and reads_all_parts(accepted.commits, reading.points, commit) {
        reads_all_parts(accepted.commits, reading.points, part)
      }
    }
  }
}

proof fn current_covers(accepted: Accepted, reading: Reading, other: Reading) {
  require is_current(accepted, reading), is_sound(accepted, other)

  claim covers(reading, other)

  prove is_at_or_before(other.points, reading.points)
  prove every commit in accepted.commits {
    if counts(other, place_of(commit)) { reads_all_parts(accepted.commits, reading.points, commit) }
  }
}

proof fn current_is_greatest(ledger: Ledger, accepted: Accepted, reading: Reading) {
  require records(ledger, accepted), is_current(accepted, reading)

  claim is_sound(accepted, reading) and counts_whole(accepted.commits, reading)
  claim every other: Reading {
    if is_sound(accepted, other) { covers(reading, other) }
  } by {
    current_covers(accepted, reading, other)
  }

  current_counts_whole(ledger.joints, accepted, reading)
}

proof fn complete_logs_are_read(ledger: Ledger, accepted: Accepted, received: Points) {
  require records(ledger, accepted), is_complete(accepted)
  require every register: Text {
    point_of(received, register) == received_to(ledger.registers, register)
  }

  claim every commit in accepted.commits { includes(received, place_of(commit)) }
  claim is_consistent(accepted, received)

  prove every commit in accepted.commits { includes(received, place_of(commit)) } by {
    end = received_to(ledger.registers, commit.register)
    if end < commit.version {
      prove has_commit(accepted.commits, Place { register: commit.register, version: end + 1 })
    }
  }
}

proof fn add_is_recorded(was: Ledger, now: Ledger, commits: [Commit], commit: Commit) {
  require has_commits(was, commits), has_accepted(was, now, commit)

  claim has_commits(now, commits + [commit])
}

proof fn add_is_marked(was: Ledger, now: Ledger, before: Accepted, commit: Commit) {
  require has_write_offs(was, before), has_marked_late_parts(before), has_accepted(was, now, commit)

  claim has_write_offs(now, after_commit(before, commit))
  claim has_marked_late_parts(after_commit(before, commit))
}

proof fn add_takes_nothing_back(before: Accepted, commit: Commit) {
  require not has_commit(before.commits, place_of(commit))

  claim takes_nothing_back(before, after_commit(before, commit))

  after = after_commit(before, commit)
  prove every points: Points {
    if is_consistent(before, points) { is_consistent(after, points) }
  }
}

proof fn add_is_weighed(was: Histories, now: Histories, commits: [Commit], commit: Commit) {
  require has_added(was, now, commit, commit.changes)

  claim every reading: Reading {
    if weighs(was, commits, reading) { weighs(now, commits + [commit], reading) }
  }
}

proof fn other_parts_stay(was: Joints, now: Joints, commits: [Commit], place: Place) {
  require has_every_part(was, commits), has_removed_part(was, now, place)

  claim has_every_part(now, without(commits, place))

  prove every commit in commits {
    if place_of(commit) != place and commit.joint is some(mark) {
      now.get(mark.id) is some(joint)
        and joint.arrived.has(place_of(commit))
        and is_between(joint, mark.registers)
    }
  } by {
    if commit.joint is some(joined) and was[joined.id].arrived.has(place) {
      prove was[joined.id].arrived.filter(part => part != place).has(place_of(commit))
      prove every register: Text {
        (now[joined.id].awaited.has(register) or has_part_from(now[joined.id], register))
          == (was[joined.id].awaited.has(register) or has_part_from(was[joined.id], register))
      }
    }
  }
}

proof fn still_one_part_each(was: Joints, now: Joints, place: Place) {
  require has_one_part_each(was), has_removed_part(was, now, place)

  claim has_one_part_each(now)
}

proof fn removal_is_recorded(was: Ledger, now: Ledger, commits: [Commit], place: Place) {
  require has_commits(was, commits), has_removed(was, now, place)

  claim has_commits(now, without(commits, place))

  other_parts_stay(was.joints, now.joints, commits, place)
  still_one_part_each(was.joints, now.joints, place)
}

proof fn removal_is_marked(was: Ledger, now: Ledger, before: Accepted, place: Place) {
  require has_write_offs(was, before), has_marked_late_parts(before), has_removed(was, now, place)
  require has_commits(now, without(before.commits, place))

  claim has_write_offs(now, after_withdrawal(before, place))
  claim has_marked_late_parts(after_withdrawal(before, place))

  left = without(before.commits, place)
  prove every id: Text { now.joints.has(id) == is_known(left, id) } by {
    if now.joints.get(id) is some(joint) {
      prove any commit in left {
        place_of(commit) == joint.arrived[0] and is_part_of(commit, id)
      }
    }
  }

  prove every id: Text {
    is_joint_written_off(now.joints, id)
      == (is_joint_written_off(was.joints, id) and now.joints.has(id))
  }
}

proof fn removal_keeps_consistency(before: Accepted, place: Place, points: Points) {
  require has_marked_late_parts(before), may_withdraw(before, place)

  claim is_consistent(after_withdrawal(before, place), points) == is_consistent(before, points)

  after = after_withdrawal(before, place)
  prove every commit in after.commits {
    is_written_off_part(commit, after.ids) == is_written_off_part(commit, before.ids)
  }

  if is_consistent(after, points) {
    prove includes(points, place)
      == (includes(points, place) and is_written_off(before.write_offs, place))
    prove every commit in before.commits {
      if includes(points, place_of(commit)) and not is_written_off_part(commit, before.ids) {
        reads_all_parts(before.commits, points, commit)
      }
    } by {
      // A withdrawn part that's read had a written-off version, so its transaction is written off.
      prove after.commits.has(commit)
      prove reads_all_parts(after.commits, points, commit)
    }
  }

  if is_consistent(before, points) {
    prove skips_none(after, points)

    // If the withdrawn part was read, its transaction is written off.
    prove every id: Text {
      every register: Text {
        if not before.ids.has(id) and reads_part(before.commits, points, id, register) {
          reads_part(after.commits, points, id, register)
        }
      }
    }
  }
}

proof fn removal_keeps_soundness(before: Accepted, place: Place, reading: Reading) {
  require has_marked_late_parts(before), may_withdraw(before, place)

  claim is_sound(after_withdrawal(before, place), reading) == is_sound(before, reading)
  claim if is_sound(before, reading) { not counts(reading, place) }

  removal_keeps_consistency(before, place, reading.points)
  left = without(before.commits, place)
  if not counts(reading, place) {
    prove every id: Text {
      every register: Text {
        counts_part(left, reading, id, register)
          == counts_part(before.commits, reading, id, register)
      }
    }

    prove counts_only(left, reading) == counts_only(before.commits, reading)
  }
}

proof fn removal_takes_nothing_back(before: Accepted, place: Place) {
  require has_marked_late_parts(before), may_withdraw(before, place)

  claim every points: Points {
    is_consistent(after_withdrawal(before, place), points) == is_consistent(before, points)
  } by {
    removal_keeps_consistency(before, place, points)
  }

  claim every reading: Reading {
    is_sound(after_withdrawal(before, place), reading) == is_sound(before, reading)
      and not (is_sound(before, reading) and counts(reading, place))
  } by {
    removal_keeps_soundness(before, place, reading)
  }
}

spec fn counts_all_but(rest: Reading, reading: Reading, place: Place) -> Bool {
  every other: Place {
    counts(rest, other) == (counts(reading, other) and other != place)
  }
}

proof fn leaves_out_one(commits: [Commit], place: Place, reading: Reading, rest: Reading) {
  require counts_all_but(rest, reading, place)

  claim every account: Account {
    kg_caught(without(commits, place), reading, account) == kg_caught(commits, rest, account)
  }
}

// A reading that counts every version up to the points, except for one. Only proofs call this, but
// a spec function couldn't edit the Map in place.
fn all_but(points: Points, place: Place) -> Reading {
  claim counts_all_but(result, Reading { points }, place)

  // A reading can only skip a version by having it among its losses. The simplest way is to list it
  // as the part of a made-up transaction. `counts` ignores the id, so any would do.
  var reading = Reading { points }
  reading.losses.joints[""] = [place]
  reading
}

// A reading could count all up to its points, with the commit or without it. Cleanup keeps the
// weights for both, and they differ by that commit alone.
proof fn removal_is_weighed(
  was: Histories,
  now: Histories,
  accepted: Accepted,
  place: Place,
  reading: Reading,
) {
  require has_removed_changes(was, now, place)
  require every other: Reading { not (is_sound(accepted, other) and counts(other, place)) }
  require every other: Reading {
    if is_current_or_later(accepted, other) { weighs(was, accepted.commits, other) }
  }

  require is_current_or_later(accepted, reading)

  claim weighs(now, without(accepted.commits, place), reading)

  commits = accepted.commits
  if counts(reading, place) {
    at = Reading { points: reading.points }
    before = all_but(reading.points, place)
    prove is_current_or_later(accepted, before) and is_current_or_later(accepted, at)
    prove every account: Account {
      kg_caught(without(commits, place), reading, account)
        == kg_caught(commits, reading, account) - kg_stored_at(was, account, place)
    } by {
      differs_by_one_version(was.get(account) else [], place, at, before, account.register)
    }
  }
}

proof fn differs_by_one_version(
  entries: [Entry],
  place: Place,
  at: Reading,
  before: Reading,
  register: Text,
) {
  require counts(at, place), counts_all_but(before, at, place)

  claim history.kg_at(entries, at, register) - history.kg_at(entries, before, register)
    == if register == place.register { history.kg_under(entries, place.version) } else { 0 }

  if not entries.is_empty() {
    differs_by_one_version(entries[..entries.size - 1], place, at, before, register)
  }
}

proof fn removal_keeps_totals(
  was: Ledger,
  now: Ledger,
  before: Accepted,
  place: Place,
  earlier: Reading,
  later: Reading,
) {
  require stands_for(was, before), may_withdraw(before, place), was.is_current(earlier)
  require stands_for(now, after_withdrawal(before, place)), now.is_current(later)

  claim every account: Account {
    kg_of(now.histories, account, later) == kg_of(was.histories, account, earlier)
  }

  after = after_withdrawal(before, place)
  agrees_on_current(was, before, earlier)
  current_is_greatest(was, before, earlier)
  agrees_on_current(now, after, later)
  current_is_greatest(now, after, later)
  removal_takes_nothing_back(before, place)

  // Each is the greatest of the same sound readings, so they count the same commits.
  prove covers(earlier, later) and covers(later, earlier)
  leaves_out_one(before.commits, place, later, earlier)
}
