import ../rules/landscape { Ground }

test "on an even slope, a contour runs straight through the cells at its altitude" {
  ground = grid.all_cells.map(cell => Ground { altitude: 1700 + 50 * row_of(cell), land: :open })
  line = contour(Landscape(1, ground, []), 2000)
  points = line.path[1..].replace("L", "M").split('M').list()
  y = center(6 * grid.columns).y
  expect points.size > 60 and points.all(point => point.ends_with(" {y}"))
  expect line.label_at?.y == y
}
