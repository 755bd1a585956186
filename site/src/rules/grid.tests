test "cells are named by a row's letter and a column's number" {
  expect [0, 31, 32, 703].map(cell => name_of(cell)) == ["A1", "A32", "B1", "V32"]
}

test "odd rows are shifted east, and rows don't wrap around" {
  expect neighbors(33).map(name_of) == ["A2", "A3", "B1", "B3", "C2", "C3"]
  expect neighbors(65).map(name_of) == ["B1", "B2", "C1", "C3", "D1", "D2"]
  expect neighbors(31).map(name_of) == ["A31", "B31", "B32"]
  expect cell_at(0, columns) is none and cell_at(-1, 0) is none
}

test "a distance is the number of steps that it takes to walk there" (start: Cell) {
  var reached = Set.of([start]), frontier: List<Cell> = [start], steps = 0
  while not frontier.is_empty() {
    expect frontier.all(cell => distance(start, cell) == steps)
    var next = List<Cell>()
    for cell in frontier.flat_map(neighbors) {
      if reached.add(cell) { next.push(cell) }
    }

    frontier = next
    steps += 1
  }

  expect reached.size == cell_count
}
