// A plan as it's kept in the browser or in a file.
import json { Json }
import ./catalog { Catalog, MixId }
import ./generator
import ./grid { Cell }
import ./landscape { Landscape, Seed }
import ./plan { Mark, Plan, Planting, Supplies, Supply }
import ./seasons { Season, season_count }

// The defaults are for plans that were saved before there were seasons.
pub data PlantedCell { cell: Cell, mix: MixId, season: Season = 0 }
pub PlantedCell is Json

pub data MarkedCell { cell: Cell, mark: Mark }
pub MarkedCell is Json

// `supply` is that of season 0.
pub data Saved {
  seed: Seed,
  supply: Supply,
  later_supplies: [Supply; 4] = [0, 0, 0, 0],
  catalog: Catalog,
  plantings: List<PlantedCell>,
  marks: List<MarkedCell> = [],
} where plantings.size <= grid.cell_count

pub Saved is Json

fn Saved.supplies(self) -> Supplies {
  [@supply, @later_supplies[0], @later_supplies[1], @later_supplies[2], @later_supplies[3]]
}

fn entry_for(cell: Cell, planting: Planting) -> PlantedCell {
  PlantedCell { cell, mix: planting.mix, season: planting.season }
}

pub fn of(plan: Plan) -> Saved {
  claim result.seed == plan.landscape.seed
  claim result.supplies() == plan.supplies and result.catalog == plan.catalog
  claim every entry in result.plantings {
    plan.plantings[entry.cell] == Planting { mix: entry.mix, season: entry.season }
  }

  claim every cell: Cell {
    if plan.plantings[cell] is some(planting) { result.plantings.has(entry_for(cell, planting)) }
  }

  claim has_just_marks(plan, result.marks)
  claim every entry in result.marks { plan.marks[entry.cell] == entry.mark }

  prove every cell: Cell { grid.all_cells[cell] == cell }
  Saved {
    seed: plan.landscape.seed,
    supply: plan.supplies[0],
    later_supplies: [plan.supplies[1], plan.supplies[2], plan.supplies[3], plan.supplies[4]],
    catalog: plan.catalog,
    plantings: grid.all_cells.filter_map(cell => entry_for(cell, try plan.plantings[cell])),
    marks: grid.all_cells.filter_map(cell => MarkedCell { cell, mark: try plan.marks[cell] }),
  }
}

// A file that was edited to break the rules gives none.
pub fn Saved.restore(self) -> Plan? { @plant_on(generator.generate(@seed)) }

// Each cell is marked or planted afresh. The marks come first, so that a planting on one is
// refused. The supplies are set last, because a plan may have been saved while it was over one.
fn Saved.plant_on(self, take landscape: Landscape) -> Plan? {
  spec land = old landscape
  claim (result is not none)
    == ((every marked in @marks { land.land(marked.cell) == :open })
      and every planting in @plantings { is_allowed(land, self, planting) })
  claim if result is some(opened) {
    opened.landscape == Frozen.of(land)
      and opened.catalog == @catalog
      and opened.supplies == @supplies()
      and has_just(opened, @plantings)
      and has_just_marks(opened, @marks)
  }

  var restored = Plan(landscape, @catalog, [plan.largest_supply; season_count])
  for done, marked in @marks {
    invariant has_just_marks(restored, @marks[..done])

    if restored.landscape.land(marked.cell) != :open { return none }
    restored.mark(marked.cell, marked.mark)
  }

  for planting in @plantings {
    restored.plant(planting.cell, planting.mix, planting.season) catch _ { return none }
  }

  restored.supplies = @supplies()
  restored
}

spec fn is_allowed(landscape: Landscape, kept: Saved, planting: PlantedCell) -> Bool {
  landscape.land(planting.cell) == :open
    and plan.suits(kept.catalog, planting.mix, landscape.altitude(planting.cell))
    and every marked in kept.marks { marked.cell != planting.cell }
}

// The listed cells are planted and no others, each with a mix and season that are listed for it.
spec fn has_just(opened: Plan, plantings: [PlantedCell]) -> Bool {
  (every planting in plantings { opened.plantings[planting.cell] is not none })
    and every cell: Cell {
      if opened.plantings[cell] is some(planting) { plantings.has(entry_for(cell, planting)) }
    }
}

// The listed cells are marked and no others, each with a mark that's listed for it.
spec fn has_just_marks(opened: Plan, marks: [MarkedCell]) -> Bool {
  (every marked in marks { opened.marks[marked.cell] is not none }) and every cell: Cell {
    if opened.marks[cell] is some(mark) { marks.has(MarkedCell { cell, mark }) }
  }
}

// Reads only what can be restored.
pub fn from_json(text: Str) -> Saved? {
  claim if result is some(kept) { json.means(text, kept) and kept.restore() is not none }
  claim every kept: Saved {
    if json.means(text, kept) and kept.restore() is not none { result == kept }
  }

  saved = try json.try_decode<Saved>(text)
  if saved.restore() is none { none } else { saved }
}

// Only the seed of a landscape is saved, so this is about one that was made from its seed.
pub proof fn is_restored_as_it_was(original: Plan) {
  require original.landscape == Frozen.of(generator.generate(original.landscape.seed))
  claim if of(original).restore() returns opened { opened == original }

  kept = of(original)
  landscape = generator.generate(kept.seed)
  replants(original, kept, landscape)

  // That's all that restoring does.
  prove kept.plant_on(landscape) == original
}

proof fn replants(original: Plan, kept: Saved, landscape: Landscape) {
  require kept == of(original) and original.landscape == Frozen.of(landscape)
  claim kept.plant_on(landscape) == original
}

pub proof fn is_read_as_it_was_written(kept: Saved) {
  require kept.restore() is not none
  claim if from_json(json.encode(kept)) returns reread { reread == kept }
}
