part of totals

// Cleanup and late logs may reorder the accounts.
proof fn order_is_ignored(a: Balances, b: Balances, columns: [Column]) {
  require a == b, add_up(a, columns) returns _, add_up(b, columns) returns _

  claim identical(add_up(a, columns), add_up(b, columns))

  permutation_of_equal_maps(a, b)
  prove every names: List<Text> {
    kg_under(a.entry_list(), columns, names) == kg_under(b.entry_list(), columns, names)
  }

  prove every row in add_up(a, columns) { add_up(b, columns).has(row) }
  prove every row in add_up(b, columns) { add_up(a, columns).has(row) }
  same_members_sorted(add_up(a, columns), add_up(b, columns), (x, y) => x.names < y.names)
}

proof fn rows_can_be_sorted(groups: [List<Text>]) {
  claim is_strict_weak_order(groups, (a, b) => a < b)
  claim every a in groups {
    every b in groups { a < b or b < a or a == b }
  }

  prove every a in groups {
    every b in groups {
      every c in groups {
        not (a < b and b < a) and (a < b or b < a or a == b) and (not (a < c) or a < b or b < c)
      }
    }
  } by {
    names_are_ordered(a, b, c)
  }
}

proof fn names_are_ordered(a: [Text], b: [Text], c: [Text]) {
  claim not (a < b and b < a)
  claim a < b or b < a or a == b
  claim not (a < c) or a < b or b < c

  first_name_decides(a, b)
  first_name_decides(b, a)
  first_name_decides(a, c)
  first_name_decides(b, c)
  if a.size > 0 and b.size > 0 { names_are_ordered(a[1..], b[1..], c[min(1, c.size)..]) }
}

proof fn first_name_decides(a: [Text], b: [Text]) {
  claim (a < b)
    == if a.is_empty() or b.is_empty() {
      not b.is_empty()
    } else if a[0] == b[0] {
      a[1..] < b[1..]
    } else {
      a[0] < b[0]
    }
}
