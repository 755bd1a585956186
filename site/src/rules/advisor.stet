// Proposes the next link to plant. The plan applies its rules about land and altitude as usual.
import ./animals { Animal, serves }
import ./catalog { MixId }
import ./grid { Cell, all_cells }
import ./links { are_linked, has_new_link, joins_any }
import ./movement { Woods }
import ./nursery
import ./plan {
  Plan, Planting, fewer_cells_need_no_more, keeps_to_supplies, largest_supply, needed_in,
}
import ./seasons { Season }
import ./species { Year, last_year }

// The shortest link has the fewest cells and the quickest mixes. The cheapest has the lowest price.
pub type Aim = shortest | cheapest

// The plan with `cells` planted. The new link opens in `year`.
pub data Advice { plan: Plan, cells: List<Cell>, year: Year, aim: Aim }

pub type NoAdvice = all_linked | no_way | too_few_seedlings(least_supply: Int)

// The plan with `cells` planted, whether or not the supply covers them.
data Link { plan: Plan, cells: List<Cell> }

// The mix for some cell, and the year from which it's of use to the animal there.
data Choice { mix: MixId, price: Int, year: Year }

// A route that the search has got as far as `cell` with, and what has to be planted on it. `cost`
// counts its cells and years, and decides between routes of the same price.
data Attempt { cell: Cell, price: Int, cost: Int, to_plant: List<Cell> }

// This is so much more than a year of waiting that the fewest cells always win.
const cost_of_a_cell = 100_000

// Joins two groups that would otherwise still be apart in the last year, by planting in one season.
// It takes the shortest link if that fits the season's supply, and otherwise the cheapest.
pub fn next_link(plan: Plan, animal: Animal, season: Season) -> Advice {
  claim if succeeds { plants_just(plan, animal, season, result.plan, result.cells) }
  claim if succeeds { keeps_to_supplies(plan, result.plan) }

  // The shortest link is taken whenever it fits, and the cheapest whenever only that does.
  spec most = max(plan.supplies[season], plan.seedlings(season))
  claim if succeeds {
    plant_link(plan, animal, season, result.aim) is some(taken)
      and taken.plan == result.plan
      and plant_link(plan, animal, season, :shortest) is some(first)
      and (result.aim == :shortest) == (first.plan.seedlings(season) <= most)
  }

  claim if fails :too_few_seedlings(least) {
    plant_link(plan, animal, season, :shortest) is some(first)
      and plant_link(plan, animal, season, :cheapest) is some(second)
      and least == min(first.plan.seedlings(season), second.plan.seedlings(season))
      and least > most
  }

  // In the year that it gives and no sooner, two patches are linked that never would have been.
  spec before = animal.woods(plan, last_year)
  claim if succeeds {
    every year in 0..=result.year {
      has_new_link(before, animal.woods(result.plan, year), result.plan.landscape.patches)
        == (year == result.year)
    }
  }

  // A planner is never told that the work is done while some patch is still out of reach.
  spec patches = plan.landscape.patches
  claim if fails :all_linked {
    every a in 0..patches.size {
      every b in 0..patches.size { are_linked(before, patches, a, b) }
    }
  }

  woods = animal.woods(plan, last_year)
  if links.groups(woods, plan.landscape.patches).size == 1 { fail NoAdvice.all_linked }

  limit = plan.order_limit(season)
  shortest = plant_link(plan, animal, season, :shortest) else fail NoAdvice.no_way
  shortest_order = shortest.plan.seedlings(season)
  (aim, link) = if shortest_order <= limit {
    (Aim.shortest, shortest)
  } else {
    (
      Aim.cheapest,
      plant_link(plan, animal, season, :cheapest) else panic("the same cells can be planted"),
    )
  }

  order = link.plan.seedlings(season)
  if order > limit { fail NoAdvice.too_few_seedlings(min(order, shortest_order)) }

  prove every other: Season {
    other == season
      or needed_in(plan.catalog, link.plan.plantings, other)
        <= needed_in(plan.catalog, plan.plantings, other)
  } by {
    if other != season {
      fewer_cells_need_no_more(plan.catalog, plan.plantings, link.plan.plantings, other)
    }
  }

  year = opening_year(link.plan, animal, woods) else panic("the search ends at another group")
  Advice { plan: link.plan, cells: link.cells, year, aim }
}

fn plant_link(plan: Plan, animal: Animal, season: Season, aim: Aim) -> Link? {
  claim if result is some(link) { plants_just(plan, animal, season, link.plan, link.cells) }

  woods = animal.woods(plan, last_year)
  patches = plan.landscape.patches

  // When every mix is free, only the cells and the years are left to count.
  prices = catalog.all_mixes.map(mix => match aim {
    :shortest => 0
    :cheapest => nursery.total_seedlings(plan.catalog, [mix])
  })

  choices = all_cells.map(cell => best_choice(plan, animal, season, cell, prices))
  prove every cell: Cell { all_cells[cell] == cell }
  hearts = links.groups(woods, patches).map(group => patches[group.leader].heart)
  best = try hearts
    .filter_map(heart => search(woods, choices, heart, hearts))
    .min_by(attempt => (attempt.price, attempt.cost))

  // The supply is applied to the whole link, since a later cell may replace a dearer mix.
  var planted = plan
  planted.supplies[season] = largest_supply
  for done, cell in best.to_plant {
    invariant every other: Cell {
      best.to_plant.has(other) or planted.plantings[other] == plan.plantings[other]
    }

    invariant every other in best.to_plant[..done] {
      choices[other] is some(chosen)
        and planted.plantings[other] == Planting { mix: chosen.mix, season }
    }

    choice = choices[cell] else panic("the search only plants where there's a choice")
    planted.plant(cell, choice.mix, season) catch _ { panic("a choice suits its cell") }
  }

  planted.supplies[season] = plan.supplies[season]
  Link { plan: planted, cells: best.to_plant }
}

// Only these cells are changed, each from no use to the animal to woodland of this season.
spec fn plants_just(
  before: Plan,
  animal: Animal,
  season: Season,
  after: Plan,
  cells: [Cell],
) -> Bool {
  after.landscape == before.landscape
    and after.catalog == before.catalog
    and after.supplies == before.supplies
    and after.marks == before.marks
    and every cell: Cell {
      if cells.has(cell) {
        animal.woods(after, last_year).is_wooded[cell]
          and not animal.woods(before, last_year).is_wooded[cell]
          and after.plantings[cell]?.season == season
      } else {
        after.plantings[cell] == before.plantings[cell]
      }
    }
}

// The first year with a link that there wasn't `before`. That can wait on earlier plantings, but
// not on those that only lead to the rest of either group.
fn opening_year(plan: Plan, animal: Animal, before: Woods) -> Year? {
  claim if result is some(first) {
    every year in 0..=first {
      has_new_link(before, animal.woods(plan, year), plan.landscape.patches) == (year == first)
    }
  }

  patches = plan.landscape.patches
  former = links.groups(before, patches)
  for year in 0..=last_year {
    invariant every past in 0..year { not has_new_link(before, animal.woods(plan, past), patches) }

    if joins_any(links.groups(animal.woods(plan, year), patches), former) { return year }
  }

  none
}

fn best_choice(plan: Plan, animal: Animal, season: Season, cell: Cell, prices: [Int]) -> Choice? {
  claim if result is some(choice) {
    plan.objection(cell, choice.mix) is none
      and serves(
        animal,
        plan.catalog,
        Planting { mix: choice.mix, season },
        plan.landscape.altitude(cell),
        last_year,
      )
  }

  altitude = plan.landscape.altitude(cell)
  allowed = catalog.all_mixes.filter(mix => plan.objection(cell, mix) is none)
  choices = allowed.filter_map(mix => Choice {
    mix,
    price: prices[mix],
    year: try animal.first_use(plan.catalog, Planting { mix, season }, altitude),
  })

  choices.min_by(choice => (choice.price, choice.year))
}

// Dijkstra's search, from one group's heart to the nearest of the others.
fn search(woods: Woods, choices: [Choice?], start: Cell, hearts: [Cell]) -> Attempt? {
  claim if result is some(found) {
    every cell in found.to_plant { not woods.is_wooded[cell] }
  }

  var is_seen = List.filled(grid.cell_count, false)
  var queue = Heap<Attempt>()
  queue.push(Attempt { cell: start, price: 0, cost: 0, to_plant: [] }, is_cheaper)
  while queue.pop(is_cheaper) is some(attempt) {
    if attempt.cell != start and hearts.has(attempt.cell) { return attempt }
    for cell in grid.cells_within(attempt.cell, woods.widest_gap + 1) {
      // A cell costs the same from any side, so the first way to it is the cheapest.
      if replace(edit is_seen[cell], true) { continue }
      if woods.is_wooded[cell] {
        queue.push(Attempt { ..attempt, cell }, is_cheaper)
      } else if choices[cell] is some(choice) {
        price = attempt.price + choice.price
        cost = attempt.cost + cost_of_a_cell + choice.year
        queue.push(Attempt { cell, price, cost, to_plant: attempt.to_plant + [cell] }, is_cheaper)
      }
    }
  }

  none
}

fn is_cheaper(a: Attempt, b: Attempt) -> Bool { (a.price, a.cost) < (b.price, b.cost) }
