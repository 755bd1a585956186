// A plan as it's kept in the browser or in a file.
import json { Json }
import ./catalog { Catalog, MixId }
import ./generator
import ./grid { Cell }
import ./landscape { Landscape, Seed }
import ./plan { Plan, Supply }

pub data Planting { cell: Cell, mix: MixId }
pub Planting is Json

pub data Saved { seed: Seed, supply: Supply, catalog: Catalog, plantings: List<Planting> }
  where plantings.size <= grid.cell_count

pub Saved is Json

pub fn of(plan: Plan) -> Saved {
  claim result.seed == plan.landscape.seed
  claim result.supply == plan.supply and result.catalog == plan.catalog
  claim every planting in result.plantings { plan.plantings[planting.cell] == planting.mix }
  claim every cell: Cell {
    if plan.plantings[cell] is some(mix) { result.plantings.has(Planting { cell, mix }) }
  }

  prove every cell: Cell { grid.all_cells[cell] == cell }
  plantings = grid.all_cells.filter_map(cell => Planting { cell, mix: try plan.plantings[cell] })
  Saved { seed: plan.landscape.seed, supply: plan.supply, catalog: plan.catalog, plantings }
}

// A file that was edited to break the rules gives none.
pub fn Saved.restore(self) -> Plan? { @plant_on(generator.generate(@seed)) }

// Each cell is planted afresh. The supply is set last, because a plan may have been saved while it
// was over it.
fn Saved.plant_on(self, take landscape: Landscape) -> Plan? {
  spec land = old landscape
  claim (result is not none)
    == every planting in @plantings { is_allowed(land, @catalog, planting) }
  claim if result is some(opened) {
    opened.landscape == Frozen.of(land)
      and opened.catalog == @catalog
      and opened.supply == @supply
      and has_just(opened, @plantings)
  }

  var restored = Plan(landscape, @catalog, plan.largest_supply)
  for planting in @plantings {
    invariant restored.landscape == Frozen.of(land)
      and restored.catalog == @catalog
      and restored.supply == plan.largest_supply

    restored.plant(planting.cell, planting.mix) catch _ { return none }
  }

  restored.supply = @supply
  restored
}

spec fn is_allowed(landscape: Landscape, catalog: Catalog, planting: Planting) -> Bool {
  landscape.land(planting.cell) == :open
    and plan.suits(catalog, planting.mix, landscape.altitude(planting.cell))
}

// The listed cells are planted and no others, each with a mix that's listed for it.
spec fn has_just(opened: Plan, plantings: [Planting]) -> Bool {
  (every planting in plantings { opened.plantings[planting.cell] is not none })
    and every cell: Cell {
      if opened.plantings[cell] is some(mix) { plantings.has(Planting { cell, mix }) }
    }
}

// Reads only what can be restored.
pub fn from_json(text: Str) -> Saved? {
  claim if result is some(kept) { json.means(text, kept) and kept.restore() is not none }
  claim every kept: Saved {
    if json.means(text, kept) and kept.restore() is not none { result == kept }
  }

  saved = try json.try_decode<Saved>(text)
  if saved.restore() is none { none } else { saved }
}

// Only the seed of a landscape is saved, so this is about one that was made from its seed.
pub proof fn is_restored_as_it_was(original: Plan) {
  require original.landscape == Frozen.of(generator.generate(original.landscape.seed))
  claim of(original).restore() == original

  replants(original, of(original), generator.generate(original.landscape.seed))
}

proof fn replants(original: Plan, kept: Saved, landscape: Landscape) {
  require kept == of(original) and original.landscape == Frozen.of(landscape)
  claim kept.plant_on(landscape) == original

  prove every planting in kept.plantings { is_allowed(landscape, kept.catalog, planting) }
  prove kept.plant_on(landscape) is not none

  if kept.plant_on(landscape) is some(opened) {
    prove every cell: Cell { opened.plantings[cell] == original.plantings[cell] }
    prove opened.plantings == original.plantings
  }
}

pub proof fn is_read_as_it_was_written(kept: Saved) {
  require kept.restore() is not none
  claim if from_json(json.encode(kept)) returns reread { reread == kept }
}
