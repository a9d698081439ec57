part of store

proof fn replays_one_more(
  first: Ledger,
  was: Ledger,
  now: Ledger,
  records: [Record],
  record: Record,
) {
  require has_replayed(first, was, records), keeps_snapshots(was, now), describes(record, was, now)

  claim has_replayed(first, now, records + [record])

  all = records + [record]
  prove keeps_snapshots(first, now)
  prove every earlier: Accepted {
    if stands_for(first, earlier.commits) and were_fair(earlier.commits, all) {
      stands_for(now, commits_after(earlier.commits, all))
    }
  } by {
    so_far = Accepted { commits: commits_after(earlier.commits, records) }
    if record is :published(name, reading) {
      rules.holds_after_pin(was, now, so_far.commits, name, reading)
    }

    if record is :withdrew(place) { rules.holds_after_removal(was, now, so_far.commits, place) }
  }
}
