// The lemmas that relate a ledger's own records to the commits that they came from.
part of rules

proof fn agrees_on_gaps(ledger: Ledger, commits: [Commit], points: Points) {
  require has_receipts(ledger, commits)

  claim has_arrived(points, ledger.registers) == skips_none(commits, points)

  prove every register, point in points {
    if skips_none(commits, points) { point <= unbroken_to(ledger.registers, register) }
  } by {
    end = unbroken_to(ledger.registers, register)
    if end < point {
      gap = Place { register, version: end + 1 }
      prove includes(points, gap) and ledger.fingerprint(gap) is none
    }
  }
}

proof fn whole_splits_none(joints: Joints, commits: [Commit], points: Points) {
  require has_every_part(joints, commits),
    has_no_other_part(joints, commits),
    has_one_part_each(joints)
  require reads_whole(commits, points)

  claim splits_none(points, joints)

  prove every id, joint in joints {
    every part in joint.arrived {
      if includes(points, part) { cut.is_all_in(joint, points) }
    }
  } by {
    prove any commit in commits { place_of(commit) == part and is_part_of(commit, id) }
    prove every register: Text {
      if joint.awaited.has(register) or has_part_from(joint, register) {
        any each in joint.arrived { each.register == register and includes(points, each) }
      }
    }

    if joint.awaited.first() is some(register) { prove joint.awaited.has(register) }
  }
}

proof fn unsplit_is_whole(joints: Joints, commits: [Commit], points: Points) {
  require has_every_part(joints, commits), has_no_other_part(joints, commits)
  require splits_none(points, joints)

  claim reads_whole(commits, points)

  prove every commit in commits {
    if includes(points, place_of(commit)) and commit.joint is some(mark) {
      every register in mark.registers { reads_part(commits, points, mark.id, register) }
    }
  } by {
    if commit.joint is some(joined) {
      prove cut.is_all_in(joints[joined.id], points)
      prove every register in joined.registers {
        reads_part(commits, points, joined.id, register)
      } by {
        prove has_part_from(joints[joined.id], register)
      }
    }
  }
}

proof fn agrees_on_consistency(ledger: Ledger, commits: [Commit]) {
  require records(ledger, commits)

  claim every other: Points { ledger.is_consistent(other) == is_consistent(commits, other) } by {
    agrees_on_gaps(ledger, commits, other)
    if splits_none(other, ledger.joints) { unsplit_is_whole(ledger.joints, commits, other) }
    if reads_whole(commits, other) { whole_splits_none(ledger.joints, commits, other) }
  }
}

proof fn add_is_recorded(was: Ledger, now: Ledger, commits: [Commit], commit: Commit) {
  require records(was, commits), has_accepted(was, now, commit)

  claim records(now, commits + [commit])
}

proof fn add_is_weighed(was: Histories, now: Histories, commits: [Commit], commit: Commit) {
  require has_added(was, now, commit, commit.changes)

  claim every reading: Reading {
    if weighs(was, commits, reading) { weighs(now, commits + [commit], reading) }
  }
}

proof fn other_parts_stay(was: Joints, now: Joints, commits: [Commit], place: Place) {
  require has_every_part(was, commits), has_removed_part(was, now, place)

  claim has_every_part(now, without(commits, place))

  prove every commit in commits {
    if place_of(commit) != place and commit.joint is some(mark) {
      now.get(mark.id) is some(joint)
        and joint.arrived.has(place_of(commit))
        and is_between(joint, mark.registers)
    }
  } by {
    if commit.joint is some(joined) and was[joined.id].arrived.has(place) {
      prove was[joined.id].arrived.filter(part => part != place).has(place_of(commit))
      prove every register: Text {
        (now[joined.id].awaited.has(register) or has_part_from(now[joined.id], register))
          == (was[joined.id].awaited.has(register) or has_part_from(was[joined.id], register))
      }
    }
  }
}

proof fn still_one_part_each(was: Joints, now: Joints, place: Place) {
  require has_one_part_each(was), has_removed_part(was, now, place)

  claim has_one_part_each(now)
}

proof fn removal_is_recorded(was: Ledger, now: Ledger, commits: [Commit], place: Place) {
  require records(was, commits), has_removed(was, now, place)

  claim records(now, without(commits, place))

  other_parts_stay(was.joints, now.joints, commits, place)
  still_one_part_each(was.joints, now.joints, place)
}

proof fn removal_keeps_consistency(commits: [Commit], place: Place, points: Points) {
  claim is_consistent(without(commits, place), points)
    == (is_consistent(commits, points) and not includes(points, place))

  left = without(commits, place)
  if not includes(points, place) {
    prove every id: Text {
      every register: Text {
        reads_part(left, points, id, register) == reads_part(commits, points, id, register)
      }
    }
  }
}

// Only proofs call this. A spec function couldn't edit the Map in place.
fn leaving_out(reading: Reading, place: Place) -> Reading {
  claim counts_all_but(result, reading, place)

  var rest = copy reading
  rest.losses.joints.get_or_insert("", []).push(place)
  rest
}

// A reading that counts an unread commit could leave just that one out, and cleanup keeps the
// weights there.
proof fn removal_is_weighed(
  was: Ledger,
  now: Ledger,
  commits: [Commit],
  place: Place,
  reading: Reading,
) {
  require has_removed_changes(was.histories, now.histories, place), was.is_unread(place)
  require every other: Reading {
    if was.is_current_or_later(other.points) { weighs(was.histories, commits, other) }
  }

  require was.is_current_or_later(reading.points)

  claim weighs(now.histories, without(commits, place), reading)

  rest = leaving_out(reading, place)
  prove every account: Account {
    kg_caught(without(commits, place), reading, account) == kg_caught(commits, rest, account)
  }
}
