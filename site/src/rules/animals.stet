// The animals, and which cells count as woodland for each of them.
import ./catalog { Catalog, MixId }
import ./grid { Cell }
import ./landscape { Altitude }
import ./links { PatchId }
import ./movement { Journey, Woods, can_travel }
import ./plan { Plan, Planting }
import ./species { Year }

// `widest_gap` is in cells, and `least_canopy` in meters. The figures are made up.
pub table Animal | label: Str | full_name: Str             | widest_gap: Size | least_canopy: Size {
  colobus        | "Colobus"  | "Guereza colobus"          | 0                | 10
  bushbuck       | "Bushbuck" | "Menelik's bushbuck"       | 1                | 2
  turaco         | "Turaco"   | "White-cheeked turaco"     | 2                | 6
  hornbill       | "Hornbill" | "Silvery-cheeked hornbill" | 3                | 12
}

// The height of what's growing in a cell, in centimeters. Until its season, nothing is.
pub fn canopy(plan: Plan, cell: Cell, year: Year) -> Int? {
  planting = try plan.plantings[cell]
  if year < planting.season { return none }
  plan.catalog.canopy(planting.mix, plan.landscape.altitude(cell), year - planting.season)
}

fn Animal.accepts(self, centimeters: Int) -> Bool { centimeters >= @least_canopy * 100 }

pub fn Animal.can_use(self, plan: Plan, cell: Cell, year: Year) -> Bool {
  plan.landscape.land(cell) == :forest
    or (canopy(plan, cell, year) is some(height) and @accepts(height))
}

// The first year in which a planting would be tall enough for the animal at this altitude, if it
// would by the last.
pub fn Animal.first_use(self, catalog: Catalog, planting: Planting, altitude: Altitude) -> Year? {
  claim every year: Year {
    serves(self, catalog, planting, altitude, year) == (result is some(first) and first <= year)
  }

  Year.of(planting.season + (try @years_to_serve(catalog, planting.mix, altitude)))
}

// The planting has gone in by this year, and has grown to the animal's height since.
pub spec fn serves(
  animal: Animal,
  catalog: Catalog,
  planting: Planting,
  altitude: Altitude,
  year: Year,
) -> Bool {
  planting.season <= year
    and catalog.canopy(planting.mix, altitude, year - planting.season) >= animal.least_canopy * 100
}

// How many years after it's planted a mix is tall enough, if that's no more than a plan lasts.
pub fn Animal.years_to_serve(self, catalog: Catalog, mix: MixId, altitude: Altitude) -> Year? {
  claim every year: Year {
    (catalog.canopy(mix, altitude, year) >= @least_canopy * 100)
      == (result is some(first) and first <= year)
  }

  for year in 0..=species.last_year {
    prove every later: Year {
      if year <= later {
        catalog.canopy(mix, altitude, year) <= catalog.canopy(mix, altitude, later)
      }
    } by {
      catalog.canopies_only_grow(mix, altitude, altitude, year, later)
    }

    if @accepts(catalog.canopy(mix, altitude, year)) { return year }
  }

  none
}

pub fn Animal.woods(self, plan: Plan, year: Year) -> Woods {
  claim result.widest_gap == @widest_gap
  claim every cell: Cell {
    result.is_wooded[cell] == match plan.plantings[cell] {
      some(planting) => serves(self, plan.catalog, planting, plan.landscape.altitude(cell), year)
      none => plan.landscape.land(cell) == :forest
    }
  }

  // No link is ever promised on the strength of seedlings that have only just gone in, or that
  // are still in the nursery.
  claim every cell: Cell {
    if result.is_wooded[cell] {
      plan.landscape.land(cell) == :forest
        or (plan.plantings[cell] is some(planting) and planting.season < year)
    }
  }

  Woods {
    is_wooded: List.filled_by(grid.cell_count, cell => @can_use(plan, cell, year)),
    widest_gap: @widest_gap,
  }
}

// A patch's heart can stand for all of it. Two patches are linked just when the animal can get from
// any cell of one to any cell of the other.
pub proof fn hearts_stand_for_patches(
  plan: Plan,
  animal: Animal,
  year: Year,
  a: PatchId,
  b: PatchId,
  from: Cell,
  to: Cell,
) {
  patches = plan.landscape.patches

  require a < patches.size and patches[a].cells.has(from)
  require b < patches.size and patches[b].cells.has(to)

  woods = animal.woods(plan, year)
  claim links.are_linked(woods, patches, a, b) == can_travel(woods, from, to)

  (here, there) = (patches[a].heart, patches[b].heart)
  prove every i, cell in patches[a].cells { can_travel(woods, here, cell) } by {
    one_piece_can_be_crossed(woods, patches[a].cells, i)
  }

  prove every i, cell in patches[b].cells { can_travel(woods, there, cell) } by {
    one_piece_can_be_crossed(woods, patches[b].cells, i)
  }

  movement.travel_goes_both_ways(woods, here, from)
  movement.travel_goes_both_ways(woods, there, to)  // So each cell has a way to its heart and back.

  // A way between the hearts extends to the cells, and a way between the cells to the hearts.
  if a == b {
    movement.travel_joins_up(woods, from, here, to)
  } else if can_travel(woods, here, there) {
    movement.travel_joins_up(woods, from, here, there)
    movement.travel_joins_up(woods, from, there, to)
  } else if can_travel(woods, from, to) {
    movement.travel_joins_up(woods, here, from, to)
    movement.travel_joins_up(woods, here, to, there)
  }
}

proof fn one_piece_can_be_crossed(woods: Woods, cells: [Cell], last: Size) {
  require last < cells.size and landscape.is_one_piece(cells, cells[0])
  require every cell in cells { woods.is_wooded[cell] }
  claim every i in 0..=last { can_travel(woods, cells[0], cells[i]) }

  if last == 0 {
    movement.a_route_is_a_way(woods, Journey { stops: [cells[0]] }, cells[0], cells[0])
  } else {
    one_piece_can_be_crossed(woods, cells, last - 1)
    prove every earlier in 0..last {
      if grid.touches(cells[earlier], cells[last]) { can_travel(woods, cells[0], cells[last]) }
    } by {
      movement.a_route_is_a_way(
        woods,
        Journey { stops: [cells[earlier], cells[last]] },
        cells[earlier],
        cells[last],
      )
      movement.travel_joins_up(woods, cells[0], cells[earlier], cells[last])
    }
  }
}
