// A plan says which mix is planted in each cell and when, and which land has been marked for the
// villagers. Its plantings, marks and catalog change only here. Any file may set its supplies,
// since a season is allowed to be over one.
import ./catalog { Catalog, MixId }
import ./grid { Cell, all_cells, cell_count }
import ./landscape { Land, Landscape }
import ./nursery
import ./seasons { Season, all_seasons, season_count }
import ./species { Species }

part orders, planting_list

pub const largest_supply = 100_000_000

// How many seedlings the campaign has for one season.
pub type Supply = Int where 0 <= it <= largest_supply, "Enter a whole number up to 100,000,000."

pub type Supplies = [Supply; season_count]

pub data Planting { mix: MixId, season: Season }

// What a village meeting has set a cell of open land aside for.
pub table Mark | land: Land {
  farm         | :farm
  grazing      | :grazing
}

pub type Refusal =
  | reserved(Land)
  | already_forest
  | out_of_range(Species)
  | too_few_seedlings(Season)

pub type Plan {
  pub readonly landscape: Frozen<Landscape>,
  pub readonly catalog: Catalog,
  pub readonly plantings: List<Planting?>,
  pub readonly marks: List<Mark?>,
  pub supplies: Supplies,
} where plantings.size == cell_count and marks.size == cell_count
  // Nothing is ever planted on the villagers' land, or in place of old forest.
  claim every cell: Cell {
    if @landscape.land(cell) is :farm | :grazing | :village | :forest { @plantings[cell] is none }
  }
  claim every cell: Cell {
    if @marks[cell] is not none { @plantings[cell] is none }
  }
  // No mark ever lies on old forest, or on the landscape's own farms, grazing land and villages.
  claim every cell: Cell {
    if @landscape.land(cell) is :farm | :grazing | :village | :forest { @marks[cell] is none }
  }
  // No tree is ever planted outside the range that's entered for its species.
  claim every cell: Cell {
    if @plantings[cell] is some(planting) {
      suits(@catalog, planting.mix, @landscape.altitude(cell))
    }
  }

pub spec fn suits(catalog: Catalog, mix: MixId, altitude: Int) -> Bool {
  every species: Species {
    if catalog.mixes[mix].shares[Int(species)] > 0 {
      catalog.profiles[Int(species)].lowest <= altitude <= catalog.profiles[Int(species)].highest
    }
  }
}

pub fn Plan.new(take landscape: Landscape, take catalog: Catalog, supplies: Supplies) -> Plan {
  claim result.landscape == Frozen.of(old landscape)
  claim result.catalog == old catalog and result.supplies == supplies
  claim every cell: Cell {
    result.plantings[cell] is none and result.marks[cell] is none
  }

  Plan {
    landscape: Frozen.of(landscape),
    catalog,
    plantings: List.filled(cell_count, none),
    marks: List.filled(cell_count, none),
    supplies,
  }
}

// What a cell is, once the marks are counted.
pub fn Plan.land(self, cell: Cell) -> Land {
  claim if @marks[cell] is none { result == @landscape.land(cell) }
  claim if @marks[cell] is some(:farm) { result == :farm }
  claim if @marks[cell] is some(:grazing) { result == :grazing }

  @marks[cell]?.land else @landscape.land(cell)
}

pub fn Plan.planted_cells(self) -> List<Cell> {
  claim every cell: Cell { result.has(cell) == (@plantings[cell] is not none) }

  all_cells.filter(cell => @plantings[cell] is not none)
}

// Why this mix can't grow in this cell, whatever the supply.
pub fn Plan.objection(self, cell: Cell, mix: MixId) -> Refusal? {
  claim (result is none)
    == (@landscape.land(cell) == :open
      and @marks[cell] is none
      and suits(@catalog, mix, @landscape.altitude(cell)))

  // Marked land gets the same answer as the landscape's own.
  claim if @land(cell) is :farm | :grazing | :village { result == Refusal.reserved(@land(cell)) }

  land = @land(cell)
  if land.is_reserved { return :reserved(land) }
  if land == :forest { return :already_forest }
  :out_of_range(try @catalog.misfit(mix, @landscape.altitude(cell)))
}

// Plants a cell, in place of whatever was planted there.
pub fn Plan.plant(edit self, cell: Cell, mix: MixId, season: Season) {
  spec wanted = with_planting(old @plantings, cell, Planting { mix, season })
  spec most = max(old @supplies[season], old @seedlings(season))
  spec is_affordable = season_seedlings(old @catalog, wanted, season) <= most
  claim succeeds == (old @objection(cell, mix) is none and is_affordable)
  claim if succeeds { identical(self, Plan { ..old self, plantings: wanted }) }
  claim if fails { identical(self, old self) }
  claim every other: Cell {
    @plantings[other]
      == if succeeds and other == cell {
        some(Planting { mix, season })
      } else {
        old @plantings[other]
      }
  }

  claim keeps_to_supplies(old self, self)

  if @objection(cell, mix) is some(refusal) { fail refusal }
  plantings = with_planting(@plantings, cell, Planting { mix, season })
  if season_seedlings(@catalog, plantings, season) > @order_limit(season) {
    fail Refusal.too_few_seedlings(season)
  }

  prove every other: Season {
    other == season
      or needed_in(@catalog, plantings, other) <= needed_in(@catalog, @plantings, other)
  } by {
    if other != season {
      fewer_cells_need_no_more(@catalog, @plantings, plantings, other)
    }
  }

  @plantings = plantings
}

fn with_planting(
  take plantings: List<Planting?>,
  cell: Cell,
  planting: Planting,
) -> List<Planting?> {
  plantings[cell] = planting
  plantings
}

pub spec fn differs_only_in_plantings(before: Plan, after: Plan) -> Bool {
  identical(after, Plan { ..before, plantings: after.plantings })
}

// The same cells are planted with the same mixes, on the same land and with the same figures.
pub spec fn differs_only_in_seasons(before: Plan, after: Plan) -> Bool {
  differs_only_in_plantings(before, after)
    and every cell: Cell { after.plantings[cell]?.mix == before.plantings[cell]?.mix }
}

// Gives a planted cell another season, and passes over one that isn't planted.
pub fn Plan.move(edit self, cell: Cell, season: Season) {
  claim differs_only_in_seasons(old self, self) and keeps_to_supplies(old self, self)
  claim if fails { identical(self, old self) }
  claim if succeeds and @plantings[cell] is some(planting) { planting.season == season }
  claim every other: Cell { other == cell or @plantings[other] == old @plantings[other] }

  // Only a want of that season's seedlings stops it.
  spec most = max(old @supplies[season], old @seedlings(season))
  claim fails
    == (old @plantings[cell] is some(planting)
      and season_seedlings(
        old @catalog,
        with_planting(old @plantings, cell, Planting { ..planting, season }),
        season,
      ) > most)

  if @plantings[cell] is some(planting) { @plant(cell, planting.mix, season) }
}

pub fn Plan.clear(edit self, cell: Cell) {
  claim identical(self, Plan { ..old self, plantings: @plantings })
  claim every other: Cell {
    @plantings[other] == if other == cell { none } else { old @plantings[other] }
  }

  @plantings[cell] = none
}

pub fn Plan.cleared(self) -> Plan {
  claim differs_only_in_plantings(self, result)
  claim every cell: Cell { result.plantings[cell] is none }
  claim every season: Season { result.seedlings(season) == 0 }

  Plan { ..self, plantings: List.filled(cell_count, none) }
}

// Sets a cell of open land aside, and passes over any other. Nothing may be planted on the
// villagers' land, so this clears whatever was.
pub fn Plan.mark(edit self, cell: Cell, mark: Mark) {
  claim identical(self, Plan { ..old self, plantings: @plantings, marks: @marks })
  claim every other: Cell {
    if other == cell and @landscape.land(cell) == :open {
      @marks[other] == mark and @plantings[other] is none
    } else {
      @marks[other] == old @marks[other] and @plantings[other] == old @plantings[other]
    }
  }

  // No forest or village is lost, and no land that the villagers had already changes its use.
  claim every other: Cell {
    if old @landscape.land(other) != :open { @land(other) == old @land(other) }
  }

  if @landscape.land(cell) != :open { return }
  @plantings[cell] = none
  @marks[cell] = mark
}

pub fn Plan.unmark(edit self, cell: Cell) {
  claim identical(self, Plan { ..old self, marks: @marks })
  claim every other: Cell {
    @marks[other] == if other == cell { none } else { old @marks[other] }
  }

  // Land that the villagers had from the start is never opened to planting.
  claim every other: Cell {
    if old @landscape.land(other) != :open { @land(other) == old @land(other) }
  }

  @marks[cell] = none
}

// Changes the species and mixes, and clears the cells that their mixes no longer suit.
pub fn Plan.revise(edit self, take catalog: Catalog) {
  claim identical(self, Plan { ..old self, catalog: old catalog, plantings: @plantings })
  claim every cell: Cell {
    @plantings[cell] == match old @plantings[cell] {
      some(planting) if suits(@catalog, planting.mix, @landscape.altitude(cell)) => some(planting)
      else => none
    }
  }

  @plantings = List.filled_by(cell_count, cell => {
    planting = try @plantings[cell]
    if catalog.misfit(planting.mix, @landscape.altitude(cell)) is none { planting } else { none }
  })

  @catalog = catalog
}
