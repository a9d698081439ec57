type Few = Int where 1 <= it <= 12

fn run(first: Version, last: Version) -> Run { Run { first, last } }

test "the versions between some runs are those in none of them" (
  ends: List<(Few, Few)>,
  first: Few,
  last: Few,
) {
  taken = ends.first_items(4).map(((a, b)) => run(min(a, b), max(a, b)))
  between = Runs.between(first, last, taken)
  for version in 1..=13 {
    expect between.has(version)
      == (first <= version <= last and not taken.any(each => each.first <= version <= each.last))
  }
}

test "runs may be as long as the versions go" {
  end = Int.max_value()
  expect Runs.between(1, end, [run(9, 9), run(2, 5), run(3, 4)]).list
    == [run(1, 1), run(6, 8), run(10, end)]
  expect Runs.between(1, end, [run(end, end), run(1, end - 1)]).list.is_empty()
  expect Runs.between(1, 0, []).list.is_empty()
}

test "a union joins runs that touch" {
  both = Runs.between(2, 9, [run(4, 5), run(8, 8)]).union(Runs.between(4, 5, []))
  expect both.list == [run(2, 7), run(9, 9)] and both.version_count() == 7
}
