// Adds a ledger's balances up, and writes them as CSV.
part proofs/totals

import csv
import ./accounts { Account, Balances, reads_the_same }
import ./ledger { Ledger }
import ./reading { Reading }
import ./renamings { Renamings }

pub type Column = register | vessel | species

fn Column.of(self, account: Account, renamings: Renamings) -> Text {
  match self {
    :register => account.register
    :vessel => renamings.shown(account.vessel)
    :species => account.species
  }
}

// The total of the accounts that are shown with these names in the chosen columns.
pub data Row { names: List<Text>, kg: i128 }

spec fn kg_under(
  entries: [MapEntry<Account, i128>],
  renamings: Renamings,
  columns: [Column],
  names: [Text],
) -> Int {
  entries.sum(entry => if is_under(entry.key, renamings, columns, names) { entry.value } else { 0 })
}

spec fn is_under(account: Account, renamings: Renamings, columns: [Column], names: [Text]) -> Bool {
  names == columns.map(column => column.of(account, renamings))
}

// Has a row for each combination of the columns' values whose total isn't zero. The rows are
// sorted, so they don't depend on the order in which logs arrived.
pub fn add_up(balances: Balances, renamings: Renamings, columns: [Column]) -> List<Row> {
  claim every row in result {
    row.kg != 0 and row.kg == kg_under(balances.entry_list(), renamings, columns, row.names)
  }

  claim every names: List<Text> {
    kg_under(balances.entry_list(), renamings, columns, names) == 0
      or any row in result { row.names == names }
  }

  claim result.strictly_sorted((a, b) => a.names < b.names)

  var totals = Map<List<Text>, i128>()
  for account, kg in balances {
    invariant every names: List<Text> {
      (totals.get(names) else 0) == kg_under(
        balances.entry_list()[..balances.size - _rest.size()],
        renamings,
        columns,
        names,
      )
    }

    totals.get_or_insert(columns.map(column => column.of(account, renamings)), 0) += kg
  }

  totals.retain((_, kg) => kg != 0)
  proof rows_can_be_sorted(totals.keys())
  groups = totals.keys().sorted()
  prove every j in 0..groups.size {
    every i in 0..j { groups[i] != groups[j] }
  }

  prove every j in 0..groups.size {
    every i in 0..j { not (groups[j] < groups[i]) }
  }

  prove every j in 0..groups.size {
    every i in 0..j { groups[i] < groups[j] }
  }

  groups.map(names => Row { names, kg: totals[names] })
}

fn to_csv(balances: Balances, renamings: Renamings, columns: [Column]) -> Text {
  write(add_up(balances, renamings, columns), columns)
}

fn write(rows: [Row], columns: [Column]) -> Text {
  // Names come from other people's logs, so one mustn't run as a formula in a spreadsheet.
  var out = csv.Writer.for_people(',', line_ending: :lf)
  out.write_row(columns.map(column => "{column.name}") + ["kg"])
  for row in rows { out.write_row(row.names + ["{row.kg}"]) }

  out.take_text()
}

// Reads a snapshot, or else the current reading.
pub fn of(ledger: Ledger, snapshot: Text?, columns: [Column]) -> Text {
  claim if snapshot is not some(name) {
    succeeds and result == to_csv(ledger.balances(ledger.reading()), ledger.renamings, columns)
  } else if ledger.snapshots.get(name) is some(pinned) {
    succeeds and result == to_csv(ledger.balances(pinned), pinned.renamings, columns)
  } else {
    fails
  }

  reading = ledger.reading_of(snapshot)
  to_csv(ledger.balances(reading), reading.renamings, columns)
}

// Rule 3: while a snapshot keeps its reading and its weights, its totals are the same text.
pub proof fn snapshot_totals_never_change(
  was: Ledger,
  now: Ledger,
  name: Text,
  pinned: Reading,
  columns: [Column],
) {
  require was.has_snapshot(name, pinned), now.has_snapshot(name, pinned)
  require reads_the_same(pinned, was.histories, now.histories)

  claim if of(was, name, columns) returns first and of(now, name, columns) returns later {
    later == first
  }

  if was.balances(pinned) returns a
      and now.balances(pinned) returns b
      and add_up(a, pinned.renamings, columns) returns _
      and add_up(b, pinned.renamings, columns) returns _ {
    order_is_ignored(a, b, pinned.renamings, columns)
  }
}

// A register's catch of one species, by all its vessels.
spec fn kg_in_accounts(entries: [MapEntry<Account, i128>], register: Text, species: Text) -> Int {
  entries.sum(entry => if entry.key.register == register and entry.key.species == species {
    entry.value
  } else {
    0
  })
}

// The same, from rows that have all three columns.
spec fn kg_in_rows(rows: [Row], register: Text, species: Text) -> Int {
  rows.sum(row => if row.names.get(0) == register and row.names.get(2) == species {
    row.kg
  } else {
    0
  })
}

// Rule 4: whatever is renamed, a register's rows for a species add up to its catch of it.
pub proof fn renaming_keeps_each_catch(
  balances: Balances,
  renamings: Renamings,
  register: Text,
  species: Text,
) {
  claim if add_up(balances, renamings, Column.all) returns rows {
    kg_in_rows(rows, register, species) == kg_in_accounts(balances.entry_list(), register, species)
  }

  if add_up(balances, renamings, Column.all) returns all_rows {
    rows_add_up(balances.entry_list(), renamings, all_rows, register, species)
  }
}
