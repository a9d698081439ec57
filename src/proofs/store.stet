part of store

proof fn replays_one_more(
  first: Ledger,
  was: Ledger,
  now: Ledger,
  records: [Record],
  record: Record,
) {
  require has_replayed(first, was, records), keeps_snapshots(was, now), describes(record, was, now)

  claim has_replayed(first, now, records + [record])

  all = records + [record]
  prove keeps_snapshots(first, now)
  prove every earlier: Accepted {
    if stands_for(first, earlier) and were_fair(earlier, all) {
      stands_for(now, accepted_after(earlier, all))
    }
  } by {
    so_far = accepted_after(earlier, records)
    match record {
      :ingested(_) => {}
      :published(name, reading) => rules.holds_after_pin(was, now, so_far, name, reading)
      :withdrew(place) => rules.holds_after_removal(was, now, so_far, place)
      :wrote_off(register, range) => rules.holds_after_write_off(was, now, so_far, register, range)
      :wrote_off_joint(id) => rules.holds_after_joint_write_off(was, now, so_far, id)
      :renamed_vessel(from, to) => rules.holds_after_renaming(was, now, so_far, from, to)
    }
  }
}
