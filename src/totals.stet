// Adds balances up, and writes them as CSV.
import csv
import ./accounts { Account, Balances }

pub type Column = register | vessel | species

fn Column.of(self, account: Account) -> Text {
  match self {
    :register => account.register
    :vessel => account.vessel
    :species => account.species
  }
}

// Has a row for each combination of the columns' values whose total isn't zero. The rows are
// sorted, so the text doesn't depend on the order in which logs arrived.
pub fn to_csv(balances: Balances, columns: [Column]) -> Text {
  var totals = Map<List<Text>, i128>()
  for account, kg in balances {
    totals.get_or_insert(columns.map(column => column.of(account)), 0) += kg
  }

  // Names come from other people's logs, so one mustn't run as a formula in a spreadsheet.
  var out = csv.Writer.for_people(',', line_ending: :lf)
  out.write_row(columns.map(column => "{column.name}") + ["kg"])
  for names in totals.keys().sorted() {
    if totals[names] != 0 { out.write_row(names + ["{totals[names]}"]) }
  }

  out.take_text()
}
