// What a saved record does to a ledger. Nothing here touches a file.
part of store

// The record says all that has changed.
spec fn describes(record: Record, was: Ledger, now: Ledger) -> Bool {
  match record {
    :ingested(commits) => has_ingested(was, now, commits)
    :published(name, reading) => has_pinned(was, now, name, reading)
    :withdrew(place) => has_removed(was, now, place)
    :wrote_off(register, range) => has_written_off(was, now, register, range)
    :wrote_off_joint(id) => has_written_off_joint(was, now, id)
    :renamed_vessel(from, to) => has_renamed_vessel(was, now, from, to)
  }
}

// A command may only save a record of what it did, pin the current reading, and withdraw what has
// never been read, or is written off and has never been counted.
spec fn is_fair(record: Record?, was: Ledger, now: Ledger) -> Bool {
  change = record else return identical(now, was)
  describes(change, was, now)
    and (change is not :published(_, reading) or was.is_current(reading))
    and (change is not :withdrew(place) or was.may_withdraw(place))
}

fn apply(edit ledger: Ledger, record: Record) {
  claim describes(record, old ledger, ledger)
  claim keeps_snapshots(old ledger, ledger)

  match record {
    :ingested(commits) => for done, commit in commits {
      // The commits that are done have been accepted, and no others.
      invariant has_ingested(old ledger, ledger, commits[..done])

      spec was = ledger
      is_new = ledger.add(commit) catch _ { false }
      if not is_new {
        panic("a commit is only saved once, when it has been accepted")
      }

      proof rules.ingests_one_more(old ledger, was, ledger, commits[..done], commit)
    }
    // allow(slow-guard): it only loops over the registers, once for each snapshot
    :published(name, reading) => ledger.pin(name, reading)
    // allow(slow-guard): it loops over the snapshots and transactions, once for each withdrawal
    :withdrew(place) => ledger.remove(place)
    :wrote_off(register, range) => _ = ledger.write_off(register, range) catch _ {
      panic("versions are only written off up to the highest received")
    }
    :wrote_off_joint(id) => {
      is_new = ledger.write_off_joint(id) catch _ { false }
      if not is_new {
        panic("a transaction is only written off once, while it awaits a part")
      }
    }
    :renamed_vessel(from, to) => _ = ledger.rename_vessel(from, to) catch _ {
      panic("a renaming is only saved when it has been accepted")
    }
  }
}

// What has been accepted and not withdrawn, after the records.
spec fn accepted_after(earlier: Accepted, records: [Record]) -> Accepted {
  last = records.last() else return earlier
  before = accepted_after(earlier, records[..records.size - 1])
  match last {
    :ingested(commits) => rules.after_commits(before, commits)
    :published(_, _) => before
    :withdrew(place) => rules.after_withdrawal(before, place)
    :wrote_off(register, range) => rules.after_write_off(before, register, range)
    :wrote_off_joint(id) => rules.after_joint_write_off(before, id)
    :renamed_vessel(_, _) => before
  }
}

// The name that a vessel is shown under, after the records.
spec fn shown_after(earlier: Renamings, records: [Record], logged: Text) -> Text {
  last = records.last() else return earlier.shown(logged)
  before = shown_after(earlier, records[..records.size - 1], logged)
  if last is :renamed_vessel(from, to) { after_renaming(logged, before, from, to) } else { before }
}

// Each snapshot has the reading that was current after the records before it, and each withdrawn
// commit could be withdrawn then.
spec fn were_fair(earlier: Accepted, records: [Record]) -> Bool {
  last = records.last() else return true
  before = records[..records.size - 1]
  were_fair(earlier, before)
    and (last is not :published(_, reading) or is_current(accepted_after(earlier, before), reading))
    and (last is not :withdrew(place) or may_withdraw(accepted_after(earlier, before), place))
}

// The ledger has its earlier snapshots and renamings and those in the records, and stands for what
// they accepted.
spec fn has_replayed(was: Ledger, now: Ledger, records: [Record]) -> Bool {
  keeps_snapshots(was, now)
    and (every record in records {
      record is not :published(name, reading) or now.has_snapshot(name, reading)
    })
    and (every logged: Text {
      now.renamings.shown(logged) == shown_after(was.renamings, records, logged)
    })
    and every earlier: Accepted {
      if stands_for(was, earlier) and were_fair(earlier, records) {
        stands_for(now, accepted_after(earlier, records))
      }
    }
}

// A base is only tested to read back, in store.tests.
pub proof fn reads_back(record: Record, manifest: Manifest) {
  claim bytes.try_decode<Record>(bytes.encode(record)) == record
  claim bytes.try_decode<Manifest>(bytes.encode(manifest)) == manifest
}
