// Makes up a landscape from a seed. Saved plans depend on the result, so a test pins it.
import random { Rng }
import extra/perlin
import ./grid { Cell, all_cells, cell_count, column_of, distance, row_of }
import ./landscape { Altitude, Ground, Land, Landscape, Patch, Seed }

// Many of Ethiopia's remnants survive around churches, and go by their names.
const patch_names: List<Text> = [
  "Mariam", "Giyorgis", "Mikael", "Gabriel", "Selassie", "Yohannes", "Arsema", "Abo", "Kirkos",
  "Bata",
]

const village_count = 4
const pasture_count = 5
const lowest_altitude = 1700.0
const highest_altitude = 3100.0

pub fn generate(seed: Seed) -> Landscape {
  claim result.seed == seed

  var rng = random.new(seed)
  altitudes = raise_hills(seed)
  var land = List.filled(cell_count, Land.open)
  patches = grow_patches(edit land, edit rng)
  for _ in 0..village_count {
    invariant land.size == cell_count
      and every patch in patches { is_remnant(land, patch.cells, patch.heart) }

    settle_village(edit land, edit rng)
  }

  for _ in 0..pasture_count {
    invariant land.size == cell_count
      and every patch in patches { is_remnant(land, patch.cells, patch.heart) }

    _ = grow_area(edit land, clearing(land, edit rng), :grazing, rng.between(12, 22), edit rng)
  }

  ground = all_cells.map(cell => Ground { altitude: altitudes[cell], land: land[cell] })
  prove every cell: Cell { all_cells[cell] == cell and ground[cell].land == land[cell] }
  Landscape(seed, ground, patches)
}

spec fn is_remnant(land: [Land], cells: [Cell], heart: Cell) -> Bool {
  land.size == cell_count
    and landscape.is_one_piece(cells, heart)
    and every cell in cells { land[cell] == :forest }
}

spec fn changes_only_open_land(before: [Land], after: [Land]) -> Bool {
  before.size == cell_count
    and after.size == cell_count
    and every cell: Cell { before[cell] == :open or after[cell] == before[cell] }
}

// The land rises to the northeast, with hills on the way. Altitudes are in whole tens of meters.
fn raise_hills(seed: Seed) -> List<Altitude> {
  hills = perlin.Noise { grid_spacing: 17.0, seed: u64(seed), octaves: 2 }
  heights = all_cells.map(cell => {
    x = F64(column_of(cell)) + F64(row_of(cell) % 2) / 2.0
    y = F64(row_of(cell)) * 0.866
    (x - y) / 26.0 + 0.5 * hills.sample(x, y)
  })

  var low = heights[0], high = heights[0]
  for height in heights { (low, high) = (min(low, height), max(high, height)) }
  heights.map(height => {
    meters = lowest_altitude + (highest_altitude - lowest_altitude) * (height - low) / (high - low)
    (meters / 10.0).round().to_int_clamped(0, 500) * 10
  })
}

// The patches are named from west to east.
fn grow_patches(edit land: List<Land>, edit rng: Rng) -> List<Patch> {
  require land.size == cell_count
  claim land.size == cell_count
  claim every patch in result { is_remnant(land, patch.cells, patch.heart) }

  var remnants = List<List<Cell>>()
  for _ in patch_names {
    invariant land.size == cell_count
      and every cells in remnants { cells.size > 0 and is_remnant(land, cells, cells[0]) }

    heart = clearing(land, edit rng)
    remnants.push(grow_area(edit land, heart, :forest, rng.between(4, 15), edit rng))
  }

  remnants.sort_by(cells => column_of(cells[0]))
  List.filled_by(remnants.size, i => {
    Patch { name: patch_names[i], heart: remnants[i][0], cells: remnants[i] }
  })
}

fn settle_village(edit land: List<Land>, edit rng: Rng) {
  require land.size == cell_count
  claim changes_only_open_land(old land, land)

  fields = grow_area(edit land, clearing(land, edit rng), :farm, rng.between(20, 32), edit rng)
  for cell in fields[..min(2, fields.size)] { land[cell] = :village }
}

// Tries a few open cells away from the map's edge, and picks the one with the most room around it.
fn clearing(land: [Land], edit rng: Rng) -> Cell {
  require land.size == cell_count
  claim land[result] == :open

  taken = all_cells.filter(cell => land[cell] != :open)
  free = all_cells.filter(cell => is_inland(cell) and is_free(land, cell, []))
  rng.sample(free, 7).max_by(cell => taken.map(other => distance(cell, other)).min() else 0)
    else panic("the map has room for everything")
}

fn is_inland(cell: Cell) -> Bool {
  2 <= row_of(cell) < grid.rows - 2 and 2 <= column_of(cell) < grid.columns - 2
}

// Nothing may touch forest other than its own, so that remnants stay apart and each has land to
// plant around it.
fn is_free(land: [Land], cell: Cell, own_cells: [Cell]) -> Bool {
  land[cell] == :open
    and grid.neighbors(cell).all(near => land[near] != :forest or own_cells.has(near))
}

// Makes up to `size` open cells into one piece of this kind, and returns them with `start` first.
fn grow_area(
  edit land: List<Land>,
  start: Cell,
  kind: Land,
  size: Int,
  edit rng: Rng,
) -> List<Cell> {
  require land.size == cell_count and land[start] == :open
  claim changes_only_open_land(old land, land) and landscape.is_one_piece(result, start)
  claim every cell in result { (old land)[cell] == :open and land[cell] == kind }

  var cells: List<Cell> = [start]
  land[start] = kind
  while cells.size < size {
    edge = neighbors_of(cells).filter(cell => is_free(land, cell, cells))
    next = rng.sample(edge, 2).min_by(cell => distance(start, cell)) else break
    land[next] = kind
    cells.push(next)
  }

  cells
}

// A cell is listed once for each of these that it touches, which keeps a growing area compact.
fn neighbors_of(cells: [Cell]) -> List<Cell> {
  claim every near in result {
    any i in 0..cells.size { grid.touches(cells[i], near) }
  }

  var found = List<Cell>()
  for cell in cells { found.append(grid.neighbors(cell)) }
  found
}
