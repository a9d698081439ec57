fn points(a: Point, b: Point, c: Point) -> Points { Map.of_pairs([("a", a), ("b", b), ("c", c)]) }

fn joint(arrived: [(Str, Version)], awaited: [Text] = []) -> Joint {
  Joint {
    arrived: arrived.map(((register, version)) => Place { register, version }),
    awaited: copy awaited,
  }
}

fn latest(received: Points, list: [Joint]) -> Points {
  var joints = Joints()
  for index, each in list { joints["t{index}"] = each }
  latest_points(received, joints)
}

test "whole transactions hold nothing back" {
  expect latest(Map(), []) == Points()
  expect latest(points(3, 2, 0), [joint([("a", 2), ("b", 2)])]) == points(3, 2, 0)
}

test "a half-received transaction is left out, with the commits after it" {
  expect latest(points(5, 2, 1), [joint([("a", 3)], ["b"])]) == points(2, 2, 1)
}

test "a part that lies beyond a gap doesn't count as received" {
  expect latest(points(5, 2, 1), [joint([("a", 3), ("b", 4)])]) == points(2, 2, 1)
}

test "leaving one transaction out pulls back those built on it" {
  joints = [joint([("b", 3), ("c", 2)]), joint([("a", 4), ("b", 2)]), joint([("a", 3)], ["c"])]
  expect latest(points(5, 5, 5), joints) == points(2, 1, 1)
}

test "transactions that commit in opposite orders go in or out together" {
  crossed = [joint([("a", 1), ("b", 2)]), joint([("a", 3), ("b", 1)])]
  expect latest(points(3, 2, 0), crossed) == points(3, 2, 0)
  expect latest(points(3, 2, 0), crossed + [joint([("a", 2)], ["c"])]) == points(0, 0, 0)
}

test "a transaction in three registers needs all three" {
  expect latest(points(1, 1, 0), [joint([("a", 1), ("b", 1)], ["c"])]) == points(0, 0, 0)
  expect latest(points(1, 1, 1), [joint([("a", 1), ("b", 1), ("c", 1)])]) == points(1, 1, 1)
}

test "a half-received transaction at the top of a long chain pulls back all of it" {
  // Each transaction that's dropped takes a later commit with it, whose partner is further back.
  var joints: List<Joint> = [joint([("b", 40_001)], ["c"])]
  for step in 1..=20_000 {
    joints.push(joint([("a", 2 * step + 1), ("b", 2 * step - 1)]))
    joints.push(joint([("a", 2 * step), ("b", 2 * step + 2)]))
  }

  expect latest(points(40_001, 40_002, 0), joints) == points(1, 0, 0)
  expect latest(points(40_001, 40_002, 0), joints[1..]) == points(40_001, 40_002, 0)
}
