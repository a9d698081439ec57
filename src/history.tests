fn entries(pairs: [(Version, i128)]) -> History {
  pairs.map(((version, kg)) => Entry { version, kg })
}

fn up_to(point: Point) -> Runs { Runs.between(1, point, []) }

test "one entry is left for each kept point, and one for each version after the last" {
  history = entries([(7, 64), (1, 1), (5, 16), (2, 2), (3, 4), (4, 8), (6, 32), (7, 128)])
  expect compact(history, [0, 2, 2, 5], up_to(5)) == entries([(2, 3), (5, 28), (6, 32), (7, 192)])
}

test "entries that cancel out are dropped, unless a kept point lies between them" {
  history = entries([(1, 5), (2, -5)])
  expect compact(history, [2], up_to(2)).is_empty()
  expect compact(history, [1, 2], up_to(2)) == history
}
