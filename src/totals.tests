fn balances(rows: [(Str, Str, Str, i128)]) -> Balances {
  Map.of(rows, ((register, vessel, species, kg)) => (Account { register, vessel, species }, kg))
}

fn fleet() -> Balances {
  balances([
    ("south", "Moana", "tuna", 200),
    ("north", "Moana", "wahoo", -30),
    ("north", "Aroha", "tuna", 300),
    ("north", "Aroha", "wahoo", 30),
  ])
}

test "totals are grouped by the columns, and sorted" {
  expect to_csv(fleet(), Renamings.new(), [:register]) == "register,kg\nnorth,300\nsouth,200\n"
  expect to_csv(fleet(), Renamings.new(), [:species, :vessel]) == """
    species,vessel,kg
    tuna,Aroha,300
    tuna,Moana,200
    wahoo,Aroha,30
    "wahoo","Moana","-30"

    """
}

test "a total of zero has no row" {
  expect to_csv(fleet(), Renamings.new(), [:species]) == "species,kg\ntuna,500\n"
  expect to_csv(Map(), Renamings.new(), [:species]) == "species,kg\n"
}

test "a renamed vessel's rows are sorted and joined by the name shown" {
  var renamings = Renamings.new()
  expect renamings.rename("Aroha", "Tiare")
  expect to_csv(fleet(), renamings, [:vessel]) == "vessel,kg\nMoana,170\nTiare,330\n"

  expect renamings.rename("Moana", "Tiare")
  expect to_csv(fleet(), renamings, Column.all)
    == "register,vessel,species,kg\nnorth,Tiare,tuna,300\nsouth,Tiare,tuna,200\n"
}

test "a register or a species isn't renamed with a vessel of the same name" {
  var renamings = Renamings.new()
  expect renamings.rename("Mako", "Rua")
  expect to_csv(balances([("Mako", "Mako", "Mako", 1)]), renamings, Column.all).lines()[1]
    == "Mako,Rua,Mako,1"
}

test "a name can't add a cell or run as a formula" {
  odd = balances([("north", `Rua, "Two"`, "=1+1", i128(Int.min_value()) * 2)])
  expect to_csv(odd, Renamings.new(), [:vessel, :species]).lines()[1]
    == `"Rua, ""Two""","'=1+1","-18446744073709551616"`
}
