fn drawing(seed: Seed) -> Text {
  landscape = generate(seed)
  var lines = List<Text>()
  for row, cells in all_cells.chunks(grid.columns).list() {
    symbols = cells.map(cell => Text([".", "#", "f", "g", "v"][Int(landscape.land(cell))]))
    lines.push("{grid.row_letter(row)} {" ".repeat(row % 2)}{symbols.join(" ")}")
  }

  lines.join("\n")
}

test "each patch is one piece of forest, and touches no other" (seed: Seed) {
  landscape = generate(seed)
  expect landscape.patches.size == 10
  for patch in landscape.patches {
    expect patch.cells[0] == patch.heart
    for i, cell in patch.cells {
      expect landscape.land(cell) == :forest
      expect i == 0 or patch.cells[..i].any(earlier => distance(earlier, cell) == 1)
      expect grid.neighbors(cell).all(n => landscape.land(n) != :forest or patch.cells.has(n))
    }
  }

  forest = all_cells.count(cell => landscape.land(cell) == :forest)
  expect forest == landscape.patches.sum(patch => patch.cells.size)
  expect Land.all.all(kind => all_cells.any(cell => landscape.land(cell) == kind))
  altitudes = all_cells.map(cell => landscape.altitude(cell))
  expect altitudes.min() == 1700 and altitudes.max() == 3100
}

// If this changes, plans that people have saved will open on other land. The other tests work out
// their answers from this drawing.
test "the first landscape never changes" {
  expect drawing(1) == """
    A f f f f f f . . . . . . . . . . . . g g g g g . . . . . g . . .
    B  f f f v f f . . . . . . . . . . . . g g g g . . . . . g g . . .
    C f f f v f f f . . . # . . . f f . . g g g g g g . . . g g g g .
    D  f f f f f f . . . . # # . f f f f . . g g g . . . . g g g g g .
    E . f f f f f . . . . . # . . f f v f . . g g . # . . . . g . g .
    F  . . . f f . . . . . . . . f f v f f . g . . # # # . . . . . . .
    G . # # . . . . . # . . . . . f f f f f . . . . . # . . . . # . .
    H  . # # # . . . # . # . . . . f f f . . . . . . # . . . . . # # .
    I . # # # . . . # # # . . . . . . . . . . . . g . . . . . . # # .
    J  # # # # . . . # # # # . . # . . . . . . g g g g g g . . . . . .
    K . # . # # . . # # # . . . # # . g g . . . g g g g g . . . . . .
    L  . . . . . . . . . . . . . # . g g . . # . g g g g g . . . . . .
    M . . . f f f f . . . . . . . . g g g . . # . g g g g . . . . . .
    N  . f f f f . . # # . . . . g g g g g . # . . . . . . . . . . . .
    O . . f f v f . # # # . . . g g g g g . # # # . . . . # # . . . .
    P  . . f v f . # # # # . . . g g g g g . # # . . f . # # # # . . .
    Q . . . f f f . # . . . . . . . . . . . . . . f f f . # # . . . .
    R  . . . . f f . . . g . . # # # . . . . . f f v v f . # # . . . .
    S . . . . . . g g g g g g . # # # . . . . . f f f f f . . . . . .
    T  . . . . . g g g g g g . # # # # . . . . . f f f f . . . . . . .
    U . . . . . . g g g g g . # # . # . . . . . . f f f f . . . . . .
    V  . . . . . . . g g g g . # . . . . . . . . . . . . . . . . . . .
    """
  expect generate(1).ground.sum(ground => ground.altitude) == 1624220
}

// The drawing leaves out the hearts, each cell's altitude, and whatever the first seed never meets.
fn fingerprint(seed: Seed) -> u32 {
  landscape = generate(seed)
  var print = u32(0)
  for ground in landscape.ground {
    print = print *% 31 +% u32(ground.altitude + Int(ground.land))
  }

  for cell in landscape.patches.flat_map(patch => patch.cells) { print = print *% 31 +% u32(cell) }
  print
}

test "other landscapes never change either" {
  expect [1, 2, 777, 5000, 9999].map(seed => fingerprint(seed))
    == [399875836, 1516238979, 2821773020, 4149274538, 1375514062]
}
