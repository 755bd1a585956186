// A plan says which mix is planted in each cell. Every change to one goes through this file.
import ./catalog { Catalog, MixId }
import ./grid { Cell, all_cells, cell_count }
import ./landscape { Land, Landscape }
import ./nursery
import ./species { Species }

pub const largest_supply = 100_000_000

// How many seedlings the campaign has.
pub type Supply = Int where 0 <= it <= largest_supply, "Enter a whole number up to 100,000,000."

pub type Refusal = reserved(Land) | already_forest | out_of_range(Species) | too_few_seedlings

pub type Plan {
  pub readonly landscape: Frozen<Landscape>,
  pub readonly catalog: Catalog,
  pub readonly plantings: List<MixId?>,
  pub supply: Supply,
} where plantings.size == cell_count
  // Nothing is ever planted on the villagers' land, or in place of old forest.
  claim every cell: Cell {
    if @landscape.land(cell) is :farm | :grazing | :village | :forest { @plantings[cell] is none }
  }
  // No tree is ever planted outside the range that's entered for its species.
  claim every cell: Cell {
    if @plantings[cell] is some(mix) { suits(@catalog, mix, @landscape.altitude(cell)) }
  }

pub spec fn suits(catalog: Catalog, mix: MixId, altitude: Int) -> Bool {
  every species: Species {
    if catalog.mixes[mix].shares[Int(species)] > 0 {
      catalog.profiles[Int(species)].lowest <= altitude <= catalog.profiles[Int(species)].highest
    }
  }
}

pub fn Plan.new(take landscape: Landscape, take catalog: Catalog, supply: Supply) -> Plan {
  claim result.landscape == Frozen.of(old landscape)
  claim result.catalog == old catalog and result.supply == supply
  claim every cell: Cell { result.plantings[cell] is none }

  Plan {
    landscape: Frozen.of(landscape),
    catalog,
    plantings: List.filled(cell_count, none),
    supply,
  }
}

pub fn Plan.planted_cells(self) -> List<Cell> {
  claim every cell: Cell { result.has(cell) == (@plantings[cell] is not none) }

  all_cells.filter(cell => @plantings[cell] is not none)
}

pub fn Plan.order(self) -> List<nursery.OrderLine> {
  // After the losses, there's enough of each species for its share of every planted cell, and one
  // seedling fewer wouldn't do. Shares and survival are both in percent.
  claim every species: Species {
    shares = @plantings.filter_map(mix => mix).sum(mix => @catalog.mixes[mix].share(species))
    survival = 100 - @catalog.profile(species).loss
    ordered = result[Int(species)].seedlings
    (ordered - 1) * survival < shares * nursery.trees_per_cell <= ordered * survival
  }

  // There's one line for each species and no others, and it shows the figures that it came from.
  claim result.size == Species.all.size
  claim every species: Species {
    shares = @plantings.filter_map(mix => mix).sum(mix => @catalog.mixes[mix].share(species))
    line = result[Int(species)]
    line.species == species
      and line.loss == @catalog.profile(species).loss
      and line.trees * 100 == shares * nursery.trees_per_cell
  }

  nursery.order(@catalog, @plantings.filter_map(mix => mix))
}

pub fn Plan.seedlings(self) -> Int {
  claim result == @order().sum(line => line.seedlings)

  seedlings_for(@catalog, @plantings)
}

fn seedlings_for(catalog: Catalog, plantings: [MixId?]) -> Int {
  // The largest supply is enough for any plan, even one that loses 99 seedlings in 100.
  claim if plantings.size <= cell_count { result <= largest_supply }

  nursery.total_seedlings(catalog, plantings.filter_map(mix => mix))
}

// Why this mix can't grow in this cell, whatever the supply.
pub fn Plan.objection(self, cell: Cell, mix: MixId) -> Refusal? {
  claim (result is none)
    == (@landscape.land(cell) == :open and suits(@catalog, mix, @landscape.altitude(cell)))

  land = @landscape.land(cell)
  if land.is_reserved { return :reserved(land) }
  if land == :forest { return :already_forest }
  :out_of_range(try @catalog.misfit(mix, @landscape.altitude(cell)))
}

// Plants a cell, in place of whatever was planted there. A plan can be over its supply, if that was
// lowered or the losses were raised, and then it may still be made cheaper.
pub fn Plan.plant(edit self, cell: Cell, mix: MixId) {
  spec wanted = with_planting(old @plantings, cell, mix)
  spec is_affordable = seedlings_for(old @catalog, wanted) <= max(old @supply, old @seedlings())
  claim succeeds == (old @objection(cell, mix) is none and is_affordable)
  claim if succeeds { identical(self, Plan { ..old self, plantings: wanted }) }
  claim if fails { identical(self, old self) }
  claim every other: Cell {
    @plantings[other] == if succeeds and other == cell { some(mix) } else { old @plantings[other] }
  }

  // Planting never takes an order over the supply, or adds to one that's over it already.
  claim if old @seedlings() <= old @supply { @seedlings() <= @supply }
  spec ordered_before = old @order().sum(line => line.seedlings)
  claim @order().sum(line => line.seedlings) <= max(@supply, ordered_before)

  if @objection(cell, mix) is some(refusal) { fail refusal }
  plantings = with_planting(@plantings, cell, mix)
  if seedlings_for(@catalog, plantings) > max(@supply, @seedlings()) {
    fail Refusal.too_few_seedlings
  }

  @plantings = plantings
}

fn with_planting(take plantings: List<MixId?>, cell: Cell, mix: MixId) -> List<MixId?> {
  plantings[cell] = mix
  plantings
}

pub fn Plan.clear(edit self, cell: Cell) {
  claim identical(self, Plan { ..old self, plantings: @plantings })
  claim every other: Cell {
    @plantings[other] == if other == cell { none } else { old @plantings[other] }
  }

  @plantings[cell] = none
}

// Changes the species and mixes, and clears the cells that their mixes no longer suit.
pub fn Plan.revise(edit self, take catalog: Catalog) {
  claim identical(self, Plan { ..old self, catalog: old catalog, plantings: @plantings })
  claim every cell: Cell {
    @plantings[cell] == match old @plantings[cell] {
      some(mix) if suits(@catalog, mix, @landscape.altitude(cell)) => some(mix)
      else => none
    }
  }

  @plantings = List.filled_by(cell_count, cell => {
    mix = try @plantings[cell]
    if catalog.misfit(mix, @landscape.altitude(cell)) is none { mix } else { none }
  })

  @catalog = catalog
}
