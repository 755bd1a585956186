// The land as it is before anything is planted.
import ./grid { Cell, cell_count }

// In meters above the sea.
pub type Altitude = Int where 0 <= it <= 5000

// Villagers have reserved some land, and only open land is left to plant.
pub table Land | label: Str     | is_reserved: Bool {
  open         | "Open land"    | false
  forest       | "Old forest"   | false
  farm         | "Farm"         | true
  grazing      | "Grazing land" | true
  village      | "Village"      | true
}

pub data Ground { altitude: Altitude, land: Land }

// A remnant of forest, in one piece. Its heart is the cell that routes are drawn from.
pub data Patch { name: Text, heart: Cell, cells: List<Cell> }

pub const last_seed = 9999

// The same seed always makes the same landscape, so a saved plan needs only this.
pub type Seed = Int where 1 <= it <= last_seed

pub type Landscape {
  pub readonly seed: Seed,
  pub readonly ground: List<Ground>,
  pub readonly patches: List<Patch>,
} where ground.size == cell_count
  claim every patch in @patches { is_forest_in_one_piece(@ground, patch) }

pub fn Landscape.new(
  seed: Seed,
  take ground: List<Ground>,
  take patches: List<Patch>,
) -> Landscape {
  require ground.size == cell_count
  proved require every patch in patches { is_forest_in_one_piece(ground, patch) }

  Landscape { seed, ground, patches }
}

pub spec fn is_forest_in_one_piece(ground: [Ground], patch: Patch) -> Bool {
  ground.size == cell_count
    and is_one_piece(patch.cells, patch.heart)
    and every cell in patch.cells { ground[cell].land == :forest }
}

// The cells begin with the heart, and each of the others touches an earlier one.
pub spec fn is_one_piece(cells: [Cell], heart: Cell) -> Bool {
  cells.size > 0 and cells[0] == heart and every later in 1..cells.size {
    any earlier in 0..later { grid.touches(cells[earlier], cells[later]) }
  }
}

pub fn Landscape.land(self, cell: Cell) -> Land { @ground[cell].land }

pub fn Landscape.altitude(self, cell: Cell) -> Altitude { @ground[cell].altitude }

pub fn Landscape.patch_at(self, cell: Cell) -> read Patch? {
  @patches.first_where(patch => patch.cells.has(cell))
}
