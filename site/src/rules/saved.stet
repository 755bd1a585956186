// A plan as it's kept in the browser or in a file.
import json { Json }
import ./catalog { Catalog, MixId }
import ./generator
import ./grid { Cell }
import ./landscape { Seed }
import ./plan { Plan, Supply }

pub data Planting { cell: Cell, mix: MixId }
pub Planting is Json

pub data Saved { seed: Seed, supply: Supply, catalog: Catalog, plantings: List<Planting> }
  where plantings.size <= grid.cell_count

pub Saved is Json

pub fn of(plan: Plan) -> Saved {
  plantings = grid.all_cells.filter_map(cell => Planting { cell, mix: try plan.plantings[cell] })
  Saved { seed: plan.landscape.seed, supply: plan.supply, catalog: plan.catalog, plantings }
}

// Each cell is planted afresh, so a file that was edited to break the rules gives none. The supply
// is set last, because a plan may have been saved while it was over it.
pub fn Saved.restore(self) -> Plan? {
  var restored = Plan(generator.generate(@seed), @catalog, plan.largest_supply)
  for planting in @plantings {
    restored.plant(planting.cell, planting.mix) catch _ { return none }
  }

  restored.supply = @supply
  restored
}

// Reads only what can be restored.
pub fn from_json(text: Str) -> Saved? {
  saved = try json.try_decode<Saved>(text)
  if saved.restore() is none { none } else { saved }
}
