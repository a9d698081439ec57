part of totals

// Cleanup and late logs may reorder the accounts.
proof fn order_is_ignored(a: Balances, b: Balances, renamings: Renamings, columns: [Column]) {
  require a == b, add_up(a, renamings, columns) returns _, add_up(b, renamings, columns) returns _

  claim identical(add_up(a, renamings, columns), add_up(b, renamings, columns))

  permutation_of_equal_maps(a, b)

  same_members_sorted(
    add_up(a, renamings, columns),
    add_up(b, renamings, columns),
    (x, y) => x.names < y.names,
  )
}

proof fn rows_can_be_sorted(groups: [List<Text>]) {
  claim is_strict_weak_order(groups, (a, b) => a < b)
  claim every a in groups {
    every b in groups { a < b or b < a or a == b }
  }
}

// Each step takes one group away from both the accounts and the rows.
proof fn rows_add_up(
  entries: [MapEntry<Account, i128>],
  renamings: Renamings,
  rows: [Row],
  register: Text,
  species: Text,
) {
  require every names: List<Text> {
    kg_named(rows, names) == kg_under(entries, renamings, Column.all, names)
  }

  claim kg_in_rows(rows, register, species) == kg_in_accounts(entries, register, species)
  decreases entries.size + rows.size

  if not entries.is_empty() or not rows.is_empty() {
    group = if entries.is_empty() {
      rows[0].names
    } else {
      Column.all.map(column => column.of(entries[0].key, renamings))
    }

    other_entries = entries.filter(entry => not is_under(entry.key, renamings, Column.all, group))
    other_rows = rows.filter(row => row.names != group)
    is_asked_for = group.get(0) == register and group.get(2) == species
    prove kg_in_rows(rows, register, species)
      == kg_in_rows(other_rows, register, species)
        + if is_asked_for { kg_named(rows, group) } else { 0 }
    prove kg_in_accounts(entries, register, species)
      == kg_in_accounts(other_entries, register, species)
        + if is_asked_for { kg_under(entries, renamings, Column.all, group) } else { 0 }
    prove every names: List<Text> {
      kg_named(other_rows, names) == if names == group { 0 } else { kg_named(rows, names) }
    }

    prove every names: List<Text> {
      kg_under(other_entries, renamings, Column.all, names)
        == if names == group { 0 } else { kg_under(entries, renamings, Column.all, names) }
    }

    prove kg_named(rows, group) == kg_under(entries, renamings, Column.all, group)
    rows_add_up(other_entries, renamings, other_rows, register, species)
  }
}

spec fn kg_named(rows: [Row], names: [Text]) -> Int {
  rows.sum(row => if row.names == names { row.kg } else { 0 })
}
