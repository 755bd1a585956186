// The list that the crews plant from.
part of plan

// Each planted cell once, by season, row and column.
pub fn Plan.planting_list(self) -> List<(Cell, Planting)> {
  claim every (cell, planting) in result { @plantings[cell] == planting }
  claim every cell: Cell {
    if @plantings[cell] is some(planting) { result.has((cell, planting)) }
  }

  claim every i in 1..result.size {
    (result[i - 1].1.season, result[i - 1].0) < (result[i].1.season, result[i].0)
  }

  var listed = List<(Cell, Planting)>()
  for season in 0..season_count {
    invariant is_listed_up_to(@plantings, listed, season, 0)

    for cell in 0..cell_count {
      // The list has just the cells that come before this one.
      invariant is_listed_up_to(@plantings, listed, season, cell)

      if @plantings[cell] is some(planting) and planting.season == season {
        listed.push((cell, planting))
      }
    }
  }

  listed
}

spec fn is_listed_up_to(
  plantings: [Planting?],
  listed: [(Cell, Planting)],
  season: Int,
  next: Int,
) -> Bool {
  plantings.size == cell_count
    and (every (cell, planting) in listed { (planting.season, cell) < (season, next) })
    and every cell: Cell {
      if plantings[cell] is some(planting) and (planting.season, cell) < (season, next) {
        listed.has((cell, planting))
      }
    }
}
