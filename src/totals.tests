fn balances(rows: [(Str, Str, Str, i128)]) -> Balances {
  Map.of(rows, ((register, vessel, species, kg)) => (Account { register, vessel, species }, kg))
}

fn fleet() -> Balances {
  balances([
    ("south", "Moana", "tuna", 200),
    ("north", "Moana", "wahoo", -30),
    ("north", "Aroha", "tuna", 300),
    ("north", "Aroha", "wahoo", 30),
  ])
}

test "totals are grouped by the columns, and sorted" {
  expect to_csv(fleet(), [:register]) == "register,kg\nnorth,300\nsouth,200\n"
  expect to_csv(fleet(), [:species, :vessel]) == """
    species,vessel,kg
    tuna,Aroha,300
    tuna,Moana,200
    wahoo,Aroha,30
    "wahoo","Moana","-30"

    """
}

test "a total of zero has no row" {
  expect to_csv(fleet(), [:species]) == "species,kg\ntuna,500\n"
  expect to_csv(Map(), [:species]) == "species,kg\n"
}

test "a name can't add a cell or run as a formula" {
  odd = balances([("north", `Rua, "Two"`, "=1+1", i128(Int.min_value()) * 2)])
  expect to_csv(odd, [:vessel, :species]).lines()[1]
    == `"Rua, ""Two""","'=1+1","-18446744073709551616"`
}
