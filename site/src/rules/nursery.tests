const example = catalog.starting_catalog()

test "an order allows for losses, and isn't just raised by the same percentage" {
  expect seedlings_for(100, 20) == 125
  expect seedlings_for(100, 0) == 100
  expect seedlings_for(1, 99) == 100
  expect seedlings_for(0, 50) == 0
}

test "even a small part of a seedling is rounded up" {
  expect seedlings_for(100, 1) == 102  // 101.01 are needed.
  expect seedlings_for(700, 30) == 1000
}

test "a species is added up over its mixes before it's rounded" {
  // One cell of Valley shade and two of Quick pioneers.
  lines = order(example, [0, 1, 1])
  expect lines.map(line => line.trees) == [600, 1400, 1000, 0, 0, 0, 0]
  expect lines.map(line => line.seedlings) == [800, 1648, 1112, 0, 0, 0, 0]
  expect total_seedlings(example, [0, 1, 1]) == 3560
}

test "every planted cell gets all of its trees" (planted: List<MixId>) {
  expect order(example, planted).sum(line => line.trees) == planted.size * 1000
}
