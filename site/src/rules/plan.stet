// A plan says which mix is planted in each cell and when, and which land has been marked for the
// villagers. Every change to one goes through here.
import ./catalog { Catalog, MixId }
import ./grid { Cell, all_cells, cell_count }
import ./landscape { Land, Landscape }
import ./nursery
import ./seasons { Season, all_seasons, season_count }
import ./species { Species }

pub const largest_supply = 100_000_000

// How many seedlings the campaign has for one season.
pub type Supply = Int where 0 <= it <= largest_supply, "Enter a whole number up to 100,000,000."

pub type Supplies = [Supply; season_count]

pub data Planting { mix: MixId, season: Season }

// What a village meeting has set a cell of open land aside for.
pub table Mark | land: Land {
  farm         | :farm
  grazing      | :grazing
}

pub type Refusal =
  | reserved(Land)
  | already_forest
  | out_of_range(Species)
  | too_few_seedlings(Season)

pub type Plan {
  pub readonly landscape: Frozen<Landscape>,
  pub readonly catalog: Catalog,
  pub readonly plantings: List<Planting?>,
  pub readonly marks: List<Mark?>,
  pub supplies: Supplies,
} where plantings.size == cell_count and marks.size == cell_count
  // Nothing is ever planted on the villagers' land, or in place of old forest.
  claim every cell: Cell {
    if @landscape.land(cell) is :farm | :grazing | :village | :forest { @plantings[cell] is none }
  }
  claim every cell: Cell {
    if @marks[cell] is not none { @plantings[cell] is none }
  }
  // No mark ever lies on old forest, or on the landscape's own farms, grazing land and villages.
  claim every cell: Cell {
    if @landscape.land(cell) is :farm | :grazing | :village | :forest { @marks[cell] is none }
  }
  // No tree is ever planted outside the range that's entered for its species.
  claim every cell: Cell {
    if @plantings[cell] is some(planting) {
      suits(@catalog, planting.mix, @landscape.altitude(cell))
    }
  }

pub spec fn suits(catalog: Catalog, mix: MixId, altitude: Int) -> Bool {
  every species: Species {
    if catalog.mixes[mix].shares[Int(species)] > 0 {
      catalog.profiles[Int(species)].lowest <= altitude <= catalog.profiles[Int(species)].highest
    }
  }
}

pub fn Plan.new(take landscape: Landscape, take catalog: Catalog, supplies: Supplies) -> Plan {
  claim result.landscape == Frozen.of(old landscape)
  claim result.catalog == old catalog and result.supplies == supplies
  claim every cell: Cell {
    result.plantings[cell] is none and result.marks[cell] is none
  }

  Plan {
    landscape: Frozen.of(landscape),
    catalog,
    plantings: List.filled(cell_count, none),
    marks: List.filled(cell_count, none),
    supplies,
  }
}

// What a cell is, once the marks are counted.
pub fn Plan.land(self, cell: Cell) -> Land {
  claim if @marks[cell] is none { result == @landscape.land(cell) }
  claim if @marks[cell] is some(:farm) { result == :farm }
  claim if @marks[cell] is some(:grazing) { result == :grazing }

  @marks[cell]?.land else @landscape.land(cell)
}

pub fn Plan.planted_cells(self) -> List<Cell> {
  claim every cell: Cell { result.has(cell) == (@plantings[cell] is not none) }

  all_cells.filter(cell => @plantings[cell] is not none)
}

// Each planted cell once, by season, row and column.
pub fn Plan.planting_list(self) -> List<(Cell, Planting)> {
  claim every (cell, planting) in result { @plantings[cell] == planting }
  claim every cell: Cell {
    if @plantings[cell] is some(planting) { result.has((cell, planting)) }
  }

  claim every i in 1..result.size {
    (result[i - 1].1.season, result[i - 1].0) < (result[i].1.season, result[i].0)
  }

  var listed = List<(Cell, Planting)>()
  for season in 0..season_count {
    invariant is_listed_up_to(@plantings, listed, season, 0)

    for cell in 0..cell_count {
      // The list has just the cells that come before this one.
      invariant is_listed_up_to(@plantings, listed, season, cell)

      if @plantings[cell] is some(planting) and planting.season == season {
        listed.push((cell, planting))
      }
    }
  }

  listed
}

spec fn is_listed_up_to(
  plantings: [Planting?],
  listed: [(Cell, Planting)],
  season: Int,
  next: Int,
) -> Bool {
  plantings.size == cell_count
    and (every (cell, planting) in listed { (planting.season, cell) < (season, next) })
    and every cell: Cell {
      if plantings[cell] is some(planting) and (planting.season, cell) < (season, next) {
        listed.has((cell, planting))
      }
    }
}

pub fn Plan.hectares(self, season: Season) -> Int { mixes_in(@plantings, season).size }

// The mix of each cell that's planted in a season.
fn mixes_in(plantings: [Planting?], season: Season) -> List<MixId> {
  plantings.filter_map(planted => {
    planting = try planted
    if planting.season == season { planting.mix } else { none }
  })
}

// A species' shares of the cells that are planted in a season, added up, in percent.
spec fn shares_in(
  catalog: Catalog,
  plantings: [Planting?],
  season: Season,
  species: Species,
) -> Int {
  plantings.sum(planted => share_in(catalog, planted, season, species))
}

spec fn share_in(catalog: Catalog, planted: Planting?, season: Season, species: Species) -> Int {
  match planted {
    some(planting) if planting.season == season => catalog.mixes[planting.mix].share(species)
    else => 0
  }
}

proof fn mixes_have_the_shares(
  catalog: Catalog,
  plantings: [Planting?],
  season: Season,
  species: Species,
) {
  claim mixes_in(plantings, season).sum(mix => catalog.mixes[mix].share(species))
    == shares_in(catalog, plantings, season, species)

  if plantings.size > 0 {
    mixes_have_the_shares(catalog, plantings[..plantings.size - 1], season, species)
  }
}

// A season's order as a formula, which proofs can compare without running it.
pub spec fn needed_in(catalog: Catalog, plantings: [Planting?], season: Season) -> Int {
  Species.all.sum(species => needed_of(catalog, plantings, season, species))
}

spec fn needed_of(
  catalog: Catalog,
  plantings: [Planting?],
  season: Season,
  species: Species,
) -> Int {
  nursery.needed_for(shares_in(catalog, plantings, season, species), catalog.profile(species).loss)
}

// A season's order can only fall if no cell is added to it, and none of its cells gets a new mix.
pub proof fn fewer_cells_need_no_more(
  catalog: Catalog,
  before: [Planting?],
  after: [Planting?],
  season: Season,
) {
  require before.size == cell_count and after.size == cell_count
  require every cell: Cell { after[cell]?.season != season or after[cell] == before[cell] }
  claim needed_in(catalog, after, season) <= needed_in(catalog, before, season)

  prove every species: Species {
    needed_of(catalog, after, season, species) <= needed_of(catalog, before, season, species)
  } by {
    fewer_cells_have_no_more_shares(catalog, before, after, season, species)
  }
}

proof fn fewer_cells_have_no_more_shares(
  catalog: Catalog,
  before: [Planting?],
  after: [Planting?],
  season: Season,
  species: Species,
) {
  require before.size == after.size
  require every i in 0..after.size { after[i]?.season != season or after[i] == before[i] }
  decreases after.size
  claim shares_in(catalog, after, season, species) <= shares_in(catalog, before, season, species)

  last = after.size - 1
  if last >= 0 {
    fewer_cells_have_no_more_shares(catalog, before[..last], after[..last], season, species)
  }
}

pub fn Plan.order(self, season: Season) -> List<nursery.OrderLine> {
  // After the losses, there's enough of each species for its share of every cell of this season,
  // and one seedling fewer wouldn't do. Shares and survival are both in percent.
  claim every species: Species {
    shares = shares_in(@catalog, @plantings, season, species)
    survival = 100 - @catalog.profile(species).loss
    ordered = result[Int(species)].seedlings
    (ordered - 1) * survival < shares * nursery.trees_per_cell <= ordered * survival
  }

  // There's one line for each species and no others, and it shows the figures that it came from.
  claim result.size == Species.all.size
  claim every species: Species {
    shares = shares_in(@catalog, @plantings, season, species)
    line = result[Int(species)]
    line.species == species
      and line.loss == @catalog.profile(species).loss
      and line.trees * 100 == shares * nursery.trees_per_cell
  }

  prove every species: Species {
    mixes_in(@plantings, season).sum(mix => @catalog.mixes[mix].share(species))
      == shares_in(@catalog, @plantings, season, species)
  } by {
    mixes_have_the_shares(@catalog, @plantings, season, species)
  }

  nursery.order(@catalog, mixes_in(@plantings, season))
}

pub fn Plan.seedlings(self, season: Season) -> Int {
  claim result == @order(season).sum(line => line.seedlings)
  claim result == needed_in(@catalog, @plantings, season)

  season_seedlings(@catalog, @plantings, season)
}

// Each line is the sum of the seasons' lines, and isn't rounded afresh.
pub fn Plan.total_order(self) -> List<nursery.OrderLine> {
  orders = all_seasons.map(season => @order(season))
  Species.all.map(species => nursery.OrderLine {
    species,
    trees: orders.sum(order => order[Int(species)].trees),
    loss: @catalog.profile(species).loss,
    seedlings: orders.sum(order => order[Int(species)].seedlings),
  })
}

pub fn Plan.total_seedlings(self) -> Int { all_seasons.sum(season => @seedlings(season)) }

fn season_seedlings(catalog: Catalog, plantings: [Planting?], season: Season) -> Int {
  // The largest supply is enough for any plan, even one that loses 99 seedlings in 100.
  claim if plantings.size <= cell_count { result <= largest_supply }
  claim result == needed_in(catalog, plantings, season)

  prove every species: Species {
    mixes_in(plantings, season).sum(mix => catalog.mixes[mix].share(species))
      == shares_in(catalog, plantings, season, species)
  } by {
    mixes_have_the_shares(catalog, plantings, season, species)
  }

  nursery.total_seedlings(catalog, mixes_in(plantings, season))
}

// No season's order has been taken over its supply, or added to if it was over already.
pub spec fn keeps_to_supplies(before: Plan, after: Plan) -> Bool {
  after.supplies == before.supplies and every season: Season {
    after.seedlings(season) <= max(before.supplies[season], before.seedlings(season))
  }
}

// Why this mix can't grow in this cell, whatever the supply.
pub fn Plan.objection(self, cell: Cell, mix: MixId) -> Refusal? {
  claim (result is none)
    == (@landscape.land(cell) == :open
      and @marks[cell] is none
      and suits(@catalog, mix, @landscape.altitude(cell)))

  // Marked land gets the same answer as the landscape's own.
  claim if @land(cell) is :farm | :grazing | :village { result == Refusal.reserved(@land(cell)) }

  land = @land(cell)
  if land.is_reserved { return :reserved(land) }
  if land == :forest { return :already_forest }
  :out_of_range(try @catalog.misfit(mix, @landscape.altitude(cell)))
}

// Plants a cell, in place of whatever was planted there. A season can be over its supply, if that
// was lowered or the losses were raised, and then it may still be made cheaper.
pub fn Plan.plant(edit self, cell: Cell, mix: MixId, season: Season) {
  spec wanted = with_planting(old @plantings, cell, Planting { mix, season })
  spec most = max(old @supplies[season], old @seedlings(season))
  spec is_affordable = season_seedlings(old @catalog, wanted, season) <= most
  claim succeeds == (old @objection(cell, mix) is none and is_affordable)
  claim if succeeds { identical(self, Plan { ..old self, plantings: wanted }) }
  claim if fails { identical(self, old self) }
  claim every other: Cell {
    @plantings[other]
      == if succeeds and other == cell {
        some(Planting { mix, season })
      } else {
        old @plantings[other]
      }
  }

  claim keeps_to_supplies(old self, self)

  if @objection(cell, mix) is some(refusal) { fail refusal }
  plantings = with_planting(@plantings, cell, Planting { mix, season })
  if season_seedlings(@catalog, plantings, season) > max(@supplies[season], @seedlings(season)) {
    fail Refusal.too_few_seedlings(season)
  }

  prove every other: Season {
    other == season
      or needed_in(@catalog, plantings, other) <= needed_in(@catalog, @plantings, other)
  } by {
    if other != season {
      fewer_cells_need_no_more(@catalog, @plantings, plantings, other)
    }
  }

  @plantings = plantings
}

fn with_planting(
  take plantings: List<Planting?>,
  cell: Cell,
  planting: Planting,
) -> List<Planting?> {
  plantings[cell] = planting
  plantings
}

pub spec fn differs_only_in_plantings(before: Plan, after: Plan) -> Bool {
  identical(after, Plan { ..before, plantings: after.plantings })
}

// The same cells are planted with the same mixes, on the same land and with the same figures.
pub spec fn differs_only_in_seasons(before: Plan, after: Plan) -> Bool {
  differs_only_in_plantings(before, after)
    and every cell: Cell { after.plantings[cell]?.mix == before.plantings[cell]?.mix }
}

// Gives a planted cell another season, and passes over one that isn't planted.
pub fn Plan.move(edit self, cell: Cell, season: Season) {
  claim differs_only_in_seasons(old self, self) and keeps_to_supplies(old self, self)
  claim if fails { identical(self, old self) }
  claim if succeeds and @plantings[cell] is some(planting) { planting.season == season }
  claim every other: Cell { other == cell or @plantings[other] == old @plantings[other] }

  // Only a want of that season's seedlings stops it.
  spec most = max(old @supplies[season], old @seedlings(season))
  claim fails
    == (old @plantings[cell] is some(planting)
      and season_seedlings(
        old @catalog,
        with_planting(old @plantings, cell, Planting { ..planting, season }),
        season,
      ) > most)

  if @plantings[cell] is some(planting) { @plant(cell, planting.mix, season) }
}

pub fn Plan.clear(edit self, cell: Cell) {
  claim identical(self, Plan { ..old self, plantings: @plantings })
  claim every other: Cell {
    @plantings[other] == if other == cell { none } else { old @plantings[other] }
  }

  @plantings[cell] = none
}

pub fn Plan.cleared(self) -> Plan {
  claim differs_only_in_plantings(self, result)
  claim every cell: Cell { result.plantings[cell] is none }
  claim every season: Season { result.seedlings(season) == 0 }

  Plan { ..self, plantings: List.filled(cell_count, none) }
}

// Sets a cell of open land aside, and passes over any other. Nothing may be planted on the
// villagers' land, so this clears whatever was.
pub fn Plan.mark(edit self, cell: Cell, mark: Mark) {
  claim identical(self, Plan { ..old self, plantings: @plantings, marks: @marks })
  claim every other: Cell {
    if other == cell and @landscape.land(cell) == :open {
      @marks[other] == mark and @plantings[other] is none
    } else {
      @marks[other] == old @marks[other] and @plantings[other] == old @plantings[other]
    }
  }

  // No forest or village is lost, and no land that the villagers had already changes its use.
  claim every other: Cell {
    if old @landscape.land(other) != :open { @land(other) == old @land(other) }
  }

  if @landscape.land(cell) != :open { return }
  @plantings[cell] = none
  @marks[cell] = mark
}

pub fn Plan.unmark(edit self, cell: Cell) {
  claim identical(self, Plan { ..old self, marks: @marks })
  claim every other: Cell {
    @marks[other] == if other == cell { none } else { old @marks[other] }
  }

  // Land that the villagers had from the start is never opened to planting.
  claim every other: Cell {
    if old @landscape.land(other) != :open { @land(other) == old @land(other) }
  }

  @marks[cell] = none
}

// Changes the species and mixes, and clears the cells that their mixes no longer suit.
pub fn Plan.revise(edit self, take catalog: Catalog) {
  claim identical(self, Plan { ..old self, catalog: old catalog, plantings: @plantings })
  claim every cell: Cell {
    @plantings[cell] == match old @plantings[cell] {
      some(planting) if suits(@catalog, planting.mix, @landscape.altitude(cell)) => some(planting)
      else => none
    }
  }

  @plantings = List.filled_by(cell_count, cell => {
    planting = try @plantings[cell]
    if catalog.misfit(planting.mix, @landscape.altitude(cell)) is none { planting } else { none }
  })

  @catalog = catalog
}
