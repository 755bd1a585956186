// Shares the planted cells out among the seasons, so that the slowest go in first.
import ./animals { Animal }
import ./catalog { MixId }
import ./grid { Cell }
import ./links { has_new_link }
import ./plan { Plan, differs_only_in_plantings, differs_only_in_seasons, keeps_to_supplies }
import ./seasons { Season, season_count }
import ./species { last_year }

// This many cells fit in no season.
pub data NoRoom { cells: Int }

pub fn spread(plan: Plan, animal: Animal) -> Plan {
  claim if succeeds { differs_only_in_seasons(plan, result) }
  claim if succeeds {
    every season: Season { result.seedlings(season) <= plan.supplies[season] }
  }

  claim if fails NoRoom { cells } { cells > 0 }

  var scheduled = plan.cleared(), left_over = 0
  queue = slowest_first(plan, animal)
  for done, cell in queue {
    // The seasons start empty, and planting never takes one over its supply.
    invariant every season: Season { scheduled.seedlings(season) <= plan.supplies[season] }
    invariant every other: Cell {
      scheduled.plantings[other] is none
        or scheduled.plantings[other]?.mix == plan.plantings[other]?.mix
    }

    invariant left_over > 0
      or every other in queue[..done] { scheduled.plantings[other] is not none }

    planting = plan.plantings[cell] else panic("only planted cells are listed")
    if not plant_earliest(edit scheduled, cell, planting.mix) { left_over += 1 }
  }

  if left_over > 0 { fail NoRoom { cells: left_over } }
  scheduled
}

// The sort is stable, so ties stay in the order of their rows and columns.
fn slowest_first(plan: Plan, animal: Animal) -> List<Cell> {
  claim every cell: Cell { result.has(cell) == (plan.plantings[cell] is not none) }

  plan.planted_cells().sorted_by(cell => match years_needed(plan, animal, cell) {
    some(years) => (false, -years)
    none => (true, 0)
  })
}

fn years_needed(plan: Plan, animal: Animal, cell: Cell) -> Int? {
  animal.years_to_serve(plan.catalog, (try plan.plantings[cell]).mix, plan.landscape.altitude(cell))
}

// Returns false if no season has the seedlings.
fn plant_earliest(edit plan: Plan, cell: Cell, mix: MixId) -> Bool {
  claim differs_only_in_plantings(old plan, plan)
  claim keeps_to_supplies(old plan, plan)
  claim if result { plan.plantings[cell]?.mix == mix } else { identical(plan, old plan) }
  claim every other: Cell {
    other == cell or plan.plantings[other] == old plan.plantings[other]
  }

  for season in 0..season_count {
    plan.plant(cell, mix, season) catch _ { continue }
    return true
  }

  false
}

pub fn animals_set_back(before: Plan, after: Plan) -> List<Animal> {
  Animal.all.filter(animal => has_lost_a_link(before, after, animal))
}

// Whether some two patches were linked in the last year, and no longer are.
fn has_lost_a_link(before: Plan, after: Plan, animal: Animal) -> Bool {
  claim result == has_new_link(
    animal.woods(after, last_year),
    animal.woods(before, last_year),
    before.landscape.patches,
  )

  patches = before.landscape.patches
  links.joins_any(
    links.groups(animal.woods(before, last_year), patches),
    links.groups(animal.woods(after, last_year), patches),
  )
}
