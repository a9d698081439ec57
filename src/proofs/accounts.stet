// Why no reader can tell apart the versions that cleanup merges.
part of accounts

proof fn merging_crosses_no_edge(kept: [Point], runs: [Run], current: Runs) {
  require has_edges(kept, runs)

  claim every early: Version {
    every late: Version {
      if history.may_merge(early, late, kept, current) { is_in(early, runs) == is_in(late, runs) }
    }
  }
}

proof fn pinned_is_readable(
  pinned: Reading,
  counted: Counted,
  kept: Map<Text, List<Point>>,
  register: Text,
  current: Runs,
) {
  require is_index_of(counted, pinned), keeps_edges(kept, counted)

  claim history.is_readable(pinned, register, kept.get(register) else [], current)

  if counted.get(register) is some(versions) {
    merging_crosses_no_edge(kept.get(register) else [], versions.list, current)
  }
}

proof fn later_is_readable(
  later: Reading,
  current: Reading,
  register: Text,
  kept: [Point],
  versions: Runs,
) {
  require covers(later, current), history.counts_just(current, register, versions)
  require has_edges(kept, versions.list)

  claim history.is_readable(later, register, kept, versions)

  merging_crosses_no_edge(kept, versions.list, versions)
}
