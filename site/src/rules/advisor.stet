// Proposes the next link to plant. It only proposes, and the plan applies its rules as usual.
import ./animals { Animal }
import ./catalog { MixId }
import ./grid { Cell, all_cells }
import ./links { Group }
import ./movement { Woods }
import ./plan { Plan }
import ./species { Year, last_year }

// The plan with `cells` planted. The new link opens in `year`.
pub data Advice { plan: Plan, cells: List<Cell>, year: Year }

pub type NoAdvice = all_linked | no_way | too_few_seedlings

// The mix that's soonest of use to the animal in some cell.
data Choice { mix: MixId, year: Year }

// A route that the search has got as far as `cell` with, and what has to be planted on it.
data Attempt { cell: Cell, cost: Int, to_plant: List<Cell> }

// This is so much more than a year of waiting that the fewest cells always win.
const cost_of_a_cell = 100_000

// Joins two groups that would otherwise still be apart in the last year, with the fewest cells.
pub fn next_link(plan: Plan, animal: Animal) -> Advice {
  woods = animal.woods(plan, last_year)
  groups = links.groups(woods, plan.landscape.patches)
  if groups.size == 1 { fail NoAdvice.all_linked }

  choices = all_cells.map(cell => best_choice(plan, animal, cell))
  hearts = groups.map(group => plan.landscape.patches[group.leader].heart)
  best = hearts
      .filter_map(heart => search(woods, choices, heart, hearts))
      .min_by(attempt => attempt.cost)
    else fail NoAdvice.no_way

  var planted = plan
  for cell in best.to_plant {
    choice = choices[cell] else panic("the search only plants where there's a choice")
    planted.plant(cell, choice.mix) catch _ { fail NoAdvice.too_few_seedlings }
  }

  year = opening_year(planted, animal, groups) else panic("the search ends at another group")
  Advice { plan: planted, cells: best.to_plant, year }
}

// The first year in which patches from two of the `former` groups are linked. That can wait on
// earlier plantings, but not on those that only lead to the rest of either group.
fn opening_year(plan: Plan, animal: Animal, former: [Group]) -> Year? {
  for year in 0..=last_year {
    groups = links.groups(animal.woods(plan, year), plan.landscape.patches)
    if groups.any(group => not fits_in_one(group, former)) { return year }
  }

  none
}

fn fits_in_one(group: Group, others: [Group]) -> Bool {
  others.any(other => group.members.all(id => other.members.has(id)))
}

fn best_choice(plan: Plan, animal: Animal, cell: Cell) -> Choice? {
  altitude = plan.landscape.altitude(cell)
  allowed = catalog.all_mixes.filter(mix => plan.objection(cell, mix) is none)
  choices = allowed.filter_map(mix => Choice {
    mix,
    year: try animal.first_use(plan.catalog, mix, altitude),
  })

  choices.min_by(choice => choice.year)
}

// Dijkstra's search, from one group's heart to the nearest of the others.
fn search(woods: Woods, choices: [Choice?], start: Cell, hearts: [Cell]) -> Attempt? {
  var is_seen = List.filled(grid.cell_count, false)
  var queue = Heap<Attempt>()
  queue.push(Attempt { cell: start, cost: 0, to_plant: [] }, is_cheaper)
  while queue.pop(is_cheaper) is some(attempt) {
    if attempt.cell != start and hearts.has(attempt.cell) { return attempt }
    for cell in grid.cells_within(attempt.cell, woods.widest_gap + 1) {
      // A cell costs the same from any side, so the first way to it is the cheapest.
      if replace(edit is_seen[cell], true) { continue }
      if woods.is_wooded[cell] {
        queue.push(Attempt { ..attempt, cell }, is_cheaper)
      } else if choices[cell] is some(choice) {
        cost = attempt.cost + cost_of_a_cell + choice.year
        queue.push(Attempt { cell, cost, to_plant: attempt.to_plant + [cell] }, is_cheaper)
      }
    }
  }

  none
}

fn is_cheaper(a: Attempt, b: Attempt) -> Bool { a.cost < b.cost }
