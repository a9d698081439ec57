// Why no reader can tell apart the versions that cleanup merges.
part of accounts

proof fn pinned_is_readable(
  pinned: Reading,
  counted: Counted,
  kept: Map<Text, List<Point>>,
  register: Text,
  current: Runs,
) {
  require is_index_of(counted, pinned), keeps_edges(kept, counted)

  claim history.is_readable(pinned, register, kept.get(register) else [], current)
}

proof fn later_is_readable(
  later: Reading,
  current: Reading,
  register: Text,
  kept: [Point],
  versions: Runs,
) {
  require covers(later, current), history.counts_just(current, register, versions)
  require has_edges(kept, versions.list)

  claim history.is_readable(later, register, kept, versions)
}
