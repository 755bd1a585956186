// The animals, and which cells count as woodland for each of them.
import ./catalog { Catalog, MixId }
import ./grid { Cell }
import ./landscape { Altitude }
import ./movement { Woods }
import ./plan { Plan }
import ./species { Year }

// `widest_gap` is in cells, and `least_canopy` in meters. The figures are made up.
pub table Animal | label: Str | full_name: Str             | widest_gap: Size | least_canopy: Size {
  colobus        | "Colobus"  | "Guereza colobus"          | 0                | 10
  bushbuck       | "Bushbuck" | "Menelik's bushbuck"       | 1                | 2
  turaco         | "Turaco"   | "White-cheeked turaco"     | 2                | 6
  hornbill       | "Hornbill" | "Silvery-cheeked hornbill" | 3                | 12
}

// The height of what's planted in a cell, in centimeters.
pub fn canopy(plan: Plan, cell: Cell, year: Year) -> Int? {
  plan.catalog.canopy(try plan.plantings[cell], plan.landscape.altitude(cell), year)
}

fn Animal.accepts(self, centimeters: Int) -> Bool { centimeters >= @least_canopy * 100 }

pub fn Animal.can_use(self, plan: Plan, cell: Cell, year: Year) -> Bool {
  plan.landscape.land(cell) == :forest
    or (canopy(plan, cell, year) is some(height) and @accepts(height))
}

// The first year in which a mix would be tall enough for the animal at this altitude, if it ever
// would.
pub fn Animal.first_use(self, catalog: Catalog, mix: MixId, altitude: Altitude) -> Year? {
  claim every year: Year {
    (catalog.canopy(mix, altitude, year) >= @least_canopy * 100)
      == (result is some(first) and first <= year)
  }

  for year in 0..=species.last_year {
    prove every later: Year {
      if year <= later {
        catalog.canopy(mix, altitude, year) <= catalog.canopy(mix, altitude, later)
      }
    } by {
      catalog.canopies_only_grow(mix, altitude, altitude, year, later)
    }

    if @accepts(catalog.canopy(mix, altitude, year)) { return year }
  }

  none
}

pub fn Animal.woods(self, plan: Plan, year: Year) -> Woods {
  claim result.widest_gap == @widest_gap
  claim every cell: Cell {
    result.is_wooded[cell] == match plan.plantings[cell] {
      some(mix) =>
        plan.catalog.canopy(mix, plan.landscape.altitude(cell), year) >= @least_canopy * 100
      none => plan.landscape.land(cell) == :forest
    }
  }

  // No link is ever promised on the strength of seedlings that have only just gone in.
  claim every cell: Cell {
    if year == 0 and result.is_wooded[cell] { plan.landscape.land(cell) == :forest }
  }

  Woods {
    is_wooded: List.filled_by(grid.cell_count, cell => @can_use(plan, cell, year)),
    widest_gap: @widest_gap,
  }
}
