// What a plan orders from the nursery in each season. The formulas and proofs come after the code.
part of plan

pub fn Plan.hectares(self, season: Season) -> Int { mixes_in(@plantings, season).size }

pub fn Plan.order(self, season: Season) -> List<nursery.OrderLine> {
  // After the losses, there's enough of each species for its share of every cell of this season,
  // and one seedling fewer wouldn't do. Shares and survival are both in percent.
  claim every species: Species {
    shares = shares_in(@catalog, @plantings, season, species)
    survival = 100 - @catalog.profile(species).loss
    ordered = result[Int(species)].seedlings
    (ordered - 1) * survival < shares * nursery.trees_per_cell <= ordered * survival
  }

  // There's one line for each species and no others, and it shows the figures that it came from.
  claim result.size == Species.all.size
  claim every species: Species {
    shares = shares_in(@catalog, @plantings, season, species)
    line = result[Int(species)]
    line.species == species
      and line.loss == @catalog.profile(species).loss
      and line.trees * 100 == shares * nursery.trees_per_cell
  }

  prove every species: Species {
    mixes_in(@plantings, season).sum(mix => @catalog.mixes[mix].share(species))
      == shares_in(@catalog, @plantings, season, species)
  } by {
    mixes_have_the_shares(@catalog, @plantings, season, species)
  }

  nursery.order(@catalog, mixes_in(@plantings, season))
}

pub fn Plan.seedlings(self, season: Season) -> Int {
  claim result == @order(season).sum(line => line.seedlings)
  claim result == needed_in(@catalog, @plantings, season)

  season_seedlings(@catalog, @plantings, season)
}

// The most that planting may bring a season's order to. A season can be over its supply, if that
// was lowered or the losses were raised, and then it may still be made cheaper.
pub fn Plan.order_limit(self, season: Season) -> Int { max(@supplies[season], @seedlings(season)) }

// Each line is the sum of the seasons' lines, and isn't rounded afresh.
pub fn Plan.total_order(self) -> List<nursery.OrderLine> {
  orders = all_seasons.map(season => @order(season))
  Species.all.map(species => nursery.OrderLine {
    species,
    trees: orders.sum(order => order[Int(species)].trees),
    loss: @catalog.profile(species).loss,
    seedlings: orders.sum(order => order[Int(species)].seedlings),
  })
}

pub fn Plan.total_seedlings(self) -> Int { all_seasons.sum(season => @seedlings(season)) }

fn season_seedlings(catalog: Catalog, plantings: [Planting?], season: Season) -> Int {
  // The largest supply is enough for any plan, even one that loses 99 seedlings in 100.
  claim if plantings.size <= cell_count { result <= largest_supply }
  claim result == needed_in(catalog, plantings, season)

  prove every species: Species {
    mixes_in(plantings, season).sum(mix => catalog.mixes[mix].share(species))
      == shares_in(catalog, plantings, season, species)
  } by {
    mixes_have_the_shares(catalog, plantings, season, species)
  }

  nursery.total_seedlings(catalog, mixes_in(plantings, season))
}

// The mix of each cell that's planted in a season.
fn mixes_in(plantings: [Planting?], season: Season) -> List<MixId> {
  plantings.filter_map(planted => {
    planting = try planted
    if planting.season == season { planting.mix } else { none }
  })
}

// No season's order has been taken over its supply, or added to if it was over already.
pub spec fn keeps_to_supplies(before: Plan, after: Plan) -> Bool {
  after.supplies == before.supplies and every season: Season {
    after.seedlings(season) <= max(before.supplies[season], before.seedlings(season))
  }
}

// A species' shares of the cells that are planted in a season, added up, in percent.
spec fn shares_in(
  catalog: Catalog,
  plantings: [Planting?],
  season: Season,
  species: Species,
) -> Int {
  plantings.sum(planted => share_in(catalog, planted, season, species))
}

spec fn share_in(catalog: Catalog, planted: Planting?, season: Season, species: Species) -> Int {
  match planted {
    some(planting) if planting.season == season => catalog.mixes[planting.mix].share(species)
    else => 0
  }
}

proof fn mixes_have_the_shares(
  catalog: Catalog,
  plantings: [Planting?],
  season: Season,
  species: Species,
) {
  claim mixes_in(plantings, season).sum(mix => catalog.mixes[mix].share(species))
    == shares_in(catalog, plantings, season, species)

  if plantings.size > 0 {
    mixes_have_the_shares(catalog, plantings[..plantings.size - 1], season, species)
  }
}

// A season's order as a formula, which proofs can compare without running it.
pub spec fn needed_in(catalog: Catalog, plantings: [Planting?], season: Season) -> Int {
  Species.all.sum(species => needed_of(catalog, plantings, season, species))
}

spec fn needed_of(
  catalog: Catalog,
  plantings: [Planting?],
  season: Season,
  species: Species,
) -> Int {
  nursery.needed_for(shares_in(catalog, plantings, season, species), catalog.profile(species).loss)
}

// A season's order can only fall if no cell is added to it, and none of its cells gets a new mix.
pub proof fn fewer_cells_need_no_more(
  catalog: Catalog,
  before: [Planting?],
  after: [Planting?],
  season: Season,
) {
  require before.size == cell_count and after.size == cell_count
  require every cell: Cell { after[cell]?.season != season or after[cell] == before[cell] }
  claim needed_in(catalog, after, season) <= needed_in(catalog, before, season)

  prove every species: Species {
    needed_of(catalog, after, season, species) <= needed_of(catalog, before, season, species)
  } by {
    fewer_cells_have_no_more_shares(catalog, before, after, season, species)
  }
}

proof fn fewer_cells_have_no_more_shares(
  catalog: Catalog,
  before: [Planting?],
  after: [Planting?],
  season: Season,
  species: Species,
) {
  require before.size == after.size
  require every i in 0..after.size { after[i]?.season != season or after[i] == before[i] }
  decreases after.size
  claim shares_in(catalog, after, season, species) <= shares_in(catalog, before, season, species)

  last = after.size - 1
  if last >= 0 {
    fewer_cells_have_no_more_shares(catalog, before[..last], after[..last], season, species)
  }
}
