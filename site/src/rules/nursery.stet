// What to order from the nursery, so that enough trees are left after the expected losses.
import ./catalog { Catalog, MixId }
import ./species { Loss, Species }

// How many trees should be standing in each planted cell.
pub const trees_per_cell = 1000

// The fewest whole seedlings that are expected to leave this many trees.
pub fn seedlings_for(trees: Size, loss: Loss) -> Int {
  claim result * (100 - loss) >= trees * 100
  claim (result - 1) * (100 - loss) < trees * 100

  // The campaign never gets fewer seedlings than it wants trees, nor any of a tree that it doesn't.
  claim result >= trees
  claim if trees == 0 { result == 0 }
  claim result <= trees * 100

  (trees * 100).ceil_div(100 - loss)
}

// The order for a species whose shares add up to this many percent of a cell.
pub spec fn needed_for(shares: Int, loss: Loss) -> Int {
  (shares * trees_per_cell).ceil_div(100 - loss)
}

pub data OrderLine { species: Species, trees: Size, loss: Loss, seedlings: Int }

// `planted` has the mix of each of a season's cells. A species is rounded up once, for them all.
pub fn order_line(catalog: Catalog, planted: [MixId], species: Species) -> OrderLine {
  claim result.species == species and result.loss == catalog.profile(species).loss
  claim result.trees * 100 == planted.sum(mix => catalog.mixes[mix].share(species)) * trees_per_cell
  claim result.seedlings == seedlings_for(result.trees, result.loss)
  claim result.seedlings
    == needed_for(planted.sum(mix => catalog.mixes[mix].share(species)), result.loss)

  trees = planted.sum(mix => catalog.mixes[mix].share(species)) * (trees_per_cell / 100)
  loss = catalog.profile(species).loss
  OrderLine { species, trees, loss, seedlings: seedlings_for(trees, loss) }
}

// There's a line for each species, even if none of it is needed.
pub fn order(catalog: Catalog, planted: [MixId]) -> List<OrderLine> {
  Species.all.map(species => order_line(catalog, planted, species))
}

pub fn total_seedlings(catalog: Catalog, planted: [MixId]) -> Int {
  // Every cell gets at least a seedling for each of its trees, and at worst a hundred.
  claim planted.size * trees_per_cell <= result <= planted.size * trees_per_cell * 100
  claim result == Species.all.sum(species => {
    needed_for(planted.sum(mix => catalog.mixes[mix].share(species)), catalog.profile(species).loss)
  })

  proof cells_are_shared_out(catalog, planted)
  order(catalog, planted).sum(line => line.seedlings)
}

proof fn cells_are_shared_out(entered: Catalog, planted: [MixId]) {
  claim Species.all.sum(species => planted.sum(mix => entered.mixes[mix].share(species)))
    == planted.size * 100

  if planted.last() is some(last) {
    catalog.shares_make_a_whole(entered.mixes[last])
    cells_are_shared_out(entered, planted[..planted.size - 1])
  }
}
