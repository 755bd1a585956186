import random

test "a point inside a hexagon finds that cell" {
  for cell in grid.all_cells {
    for (x, y) in corners {
      expect cell_under(F64(center(cell).x) + F64(x) * 0.9, F64(center(cell).y) + F64(y) * 0.9)
        == cell
    }
  }
}

test "a point off the map finds none" {
  expect cell_under(5.0, 100.0) is none and cell_under(-500.0, 9000.0) is none
}

test "cells are drawn touching just when they're one step apart" (a: Cell) {
  for b in grid.all_cells {
    is_touching = squared_distance(center(a), F64(center(b).x), F64(center(b).y)) <= 28.0 * 28.0
    expect is_touching == (grid.distance(a, b) <= 1)
  }
}

test "an outline leaves out the sides that cells share" {
  expect outline([0]).bytes.count(byte => byte == 'M') == 6
  expect outline([0, 1, 32]).bytes.count(byte => byte == 'M') == 12
}

test "a line has no holes" (from: Cell, to: Cell) {
  cells = line(middle_of(from), middle_of(to))
  expect cells.first() == from and cells.last() == to
  for i in 1..cells.size { expect grid.distance(cells[i - 1], cells[i]) == 1 }
}

test "a line keeps to the cells that it crosses, and has holes only where it leaves the map" (
  seed: u32,
) {
  var rng = random.new(Int(seed))
  for _ in 0..20 {
    from = spot_at(rng.float() * F64(width), rng.float() * F64(height)) else continue

    // Many of the lines are short or upright, which is how one follows the map's edge.
    (across, down) = ([0.0, 60.0, 900.0][rng.below(3)], [60.0, 500.0][rng.below(2)])
    to = spot_at(from.x + (rng.float() - 0.5) * across, from.y + (rng.float() - 0.5) * down)
      else continue
    along = List.filled_by(501, step => {
      part = F64(step) / 500.0
      (from.x + (to.x - from.x) * part, from.y + (to.y - from.y) * part)
    })

    cells = line(from, to)
    expect cells.first() == from.cell and cells.last() == to.cell
    for cell in cells {
      expect along.any(((x, y)) => squared_distance(center(cell), x, y) <= 17.1 * 17.1)
    }

    if along.all(((x, y)) => cell_under(x, y) is not none) {
      for i in 1..cells.size { expect grid.distance(cells[i - 1], cells[i]) == 1 }
    }
  }
}
