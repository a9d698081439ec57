part of totals

// Cleanup and late logs may reorder the accounts.
proof fn order_is_ignored(a: Balances, b: Balances, renamings: Renamings, columns: [Column]) {
  require a == b, add_up(a, renamings, columns) returns _, add_up(b, renamings, columns) returns _

  claim identical(add_up(a, renamings, columns), add_up(b, renamings, columns))

  permutation_of_equal_maps(a, b)

  same_members_sorted(
    add_up(a, renamings, columns),
    add_up(b, renamings, columns),
    (x, y) => x.names < y.names,
  )
}

proof fn rows_can_be_sorted(groups: [List<Text>]) {
  claim is_strict_weak_order(groups, (a, b) => a < b)
  claim every a in groups {
    every b in groups { a < b or b < a or a == b }
  }
}
