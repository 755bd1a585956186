import ./catalog { Catalog }
import ./landscape { Seed }
import ./model { Outlay, Scatter, wooded_cells }
import ./samples {
  after_advice, church_forest, empty_plan, highland, linked_names, plan_with, quick_pioneers,
  valley_shade, with_growth, with_loss, with_marks,
}
import ./plan { Mark, largest_supply }
import ./seasons { season_count }
import ./species { Loss, Species }

fn group_count(plan: Plan, animal: Animal) -> Int {
  links.groups(animal.woods(plan, last_year), plan.landscape.patches).size
}

test "advice joins groups, and none of its cells can be left out" (
  seed: Seed,
  season: Season,
  attempts: Scatter,
  animal: Animal,
) {
  plan = model.scattered_plan(seed, attempts)
  advice = next_link(plan, animal, season) catch reason {
    expect reason == if group_count(plan, animal) == 1 { :all_linked } else { :no_way }
    return
  }

  expect group_count(advice.plan, animal) < group_count(plan, animal)
  for cell in advice.cells {
    var without = copy advice.plan
    without.clear(cell)
    expect group_count(without, animal) == group_count(plan, animal)
  }
}

fn could_be_wooded(plan: Plan, animal: Animal, season: Season, cell: Cell) -> Bool {
  plan.marks[cell] is none and catalog.all_mixes.any(mix => {
    plan.objection(cell, mix) is none
      and plan.catalog.canopy(mix, plan.landscape.altitude(cell), 30 - season)
        >= animal.least_canopy * 100
  })
}

// The first links are a cell or two long, so some tests take advice first, to get to longer ones.
type Rounds = Int where 0 <= it <= 8

test "advice has as few cells as a plain search needs, and is given whenever that finds a way" (
  seed: Seed,
  season: Season,
  attempts: Scatter,
  animal: Animal,
  rounds: Rounds,
  has_ceiling: Bool,
) {
  set_time_limit(120s)
  var plan = model.scattered_plan(seed, attempts)
  if has_ceiling {
    // With nothing growing above 2,500 m, some links have to go round, and some can't be made.
    var narrowed = plan.catalog
    for edit profile in narrowed.profiles { profile.highest = min(profile.highest, 2500) }
    plan.revise(narrowed)
  }

  plan = after_advice(plan, animal, rounds, seasons_used: season_count)
  wooded = wooded_cells(plan, animal, 30)
  plantable =
    all_cells.filter(cell => not wooded.has(cell) and could_be_wooded(plan, animal, season, cell))
  advised = some(next_link(plan, animal, season).cells.size) catch _ { none }
  expect advised == model.fewest_to_link(plan, wooded, plantable, animal.widest_gap)
}

test "the year that's given is the first in which two patches are linked that never were" (
  seed: Seed,
  season: Season,
  attempts: Scatter,
  animal: Animal,
  rounds: Rounds,
) {
  set_time_limit(120s)
  plan =
    after_advice(model.scattered_plan(seed, attempts), animal, rounds, seasons_used: season_count)
  advice = next_link(plan, animal, season) catch _ { return }
  known = model.linked_pairs(plan, wooded_cells(plan, animal, 30), animal.widest_gap)
  for year in max(0, advice.year - 1)..=advice.year {
    pairs = model.linked_pairs(plan, wooded_cells(advice.plan, animal, year), animal.widest_gap)
    expect pairs.any(pair => not known.has(pair)) == (year == advice.year)
  }
}

test "the shortest link is passed over just when the finished plan's order is too large" (
  seed: Seed,
  season: Season,
  rounds: Rounds,
  losses: [Loss; 7],
  has_pioneers: [Bool; 3],
) {
  set_time_limit(120s)
  var plan =
    after_advice(model.scattered_plan(seed, 0), :colobus, rounds, seasons_used: season_count)
  plan.supplies[season] = largest_supply
  var entered = plan.catalog
  for i, loss in losses { entered.profiles[i].loss = loss }
  plan.revise(entered)

  // Pioneers are too short for the colobus, so advice replaces any that are in its way.
  way = next_link(plan, :colobus, season).cells catch _ { return }
  for i, cell in way {
    if has_pioneers[i % 3] {
      plan.plant(cell, quick_pioneers, (season + i % 2) % season_count) catch _ { continue }
    }
  }

  wanted = next_link(plan, :colobus, season)
  needed = wanted.plan.seedlings(season)
  for supply in [0, needed - 1, needed] {
    plan.supplies[season] = supply
    if needed <= supply or needed <= plan.seedlings(season) {
      expect next_link(plan, :colobus, season).plan.plantings == wanted.plan.plantings
    } else {
      cheapest = plant_link(plan, :colobus, season, :cheapest) else panic("there's a way")
      order = cheapest.plan.seedlings(season)
      if order <= supply or order <= plan.seedlings(season) {
        expect next_link(plan, :colobus, season).plan == cheapest.plan
      } else {
        expect least_supply(plan, :colobus, season) == min(needed, order)
      }
    }
  }
}

// The supply that's asked for, if advice is refused for its seedlings.
fn least_supply(plan: Plan, animal: Animal, season: Season) -> Int? {
  _ = next_link(plan, animal, season) catch reason {
    if reason is :too_few_seedlings(least) { return least }
  }

  none
}

// Each mix that would serve in a cell, with what it would ask for. The one to choose comes first.
fn offers(plan: Plan, animal: Animal, season: Season, cell: Cell) -> List<(Outlay, MixId)> {
  if plan.marks[cell] is not none { return [] }
  allowed = catalog.all_mixes.filter(mix => plan.objection(cell, mix) is none)
  serving = allowed.filter_map(mix => {
    years = try animal.years_to_serve(plan.catalog, mix, plan.landscape.altitude(cell))
    if season + years > 30 { return none }
    price = Species.all.sum(kind => {
      (plan.catalog.mixes[mix].share(kind) * 1000).ceil_div(100 - plan.catalog.profile(kind).loss)
    })

    (Outlay { price, cells: 1, years }, mix)
  })

  serving.sorted()
}

test "the cheapest link is the one that a plain search finds, and its price is always enough" (
  seed: Seed,
  season: Season,
  attempts: Scatter,
  animal: Animal,
  rounds: Rounds,
  losses: [Loss; 7]?,
) {
  set_time_limit(120s)
  var plan = after_advice(
    model.scattered_plan(seed, attempts / 2),
    animal,
    rounds,
    seasons_used: season_count,
  )

  // With no losses, every mix has the same price, so the ties decide.
  for i, loss in losses else [0; 7] { plan = with_loss(plan, Species.all[i], loss) }
  wooded = wooded_cells(plan, animal, 30)
  var outlays = Map.of(wooded, cell => (cell, Outlay {}))
  for cell in all_cells.filter(cell => not wooded.has(cell)) {
    if offers(plan, animal, season, cell).first() is some((outlay, _)) { outlays[cell] = outlay }
  }

  least = model.least_to_link(plan, wooded, outlays, animal.widest_gap)
  link = plant_link(plan, animal, season, :cheapest) else {
    expect least is none
    return
  }

  var total = Outlay {}
  for cell in link.cells {
    (outlay, mix) = offers(plan, animal, season, cell)[0]
    expect link.plan.plantings[cell] == Planting { mix, season }
    total = total.plus(outlay)
  }

  expect total == least
  plan.supplies[season] = plan.seedlings(season) + total.price
  expect next_link(plan, animal, season).plan.seedlings(season) <= plan.supplies[season]
}

test "the supply that's asked for is enough, and one seedling fewer isn't" (
  seed: Seed,
  season: Season,
  attempts: Scatter,
  animal: Animal,
  losses: [Loss; 7],
) {
  set_time_limit(120s)
  var plan = model.scattered_plan(seed, attempts / 2)
  for i, loss in losses { plan = with_loss(plan, Species.all[i], loss) }
  plan.supplies[season] = 0
  least = least_supply(plan, animal, season) else return
  plan.supplies[season] = least - 1
  expect least_supply(plan, animal, season) == least
  plan.supplies[season] = least
  expect next_link(plan, animal, season).plan.seedlings(season) == least
}

fn mixes_of(advice: Advice) -> List<MixId> {
  advice.cells.filter_map(cell => advice.plan.plantings[cell]?.mix)
}

test "a slower mix is taken only when the quickest doesn't fit" {
  var plan = with_loss(empty_plan(), :wanza, 90)
  plan.supplies[0] = 12_916
  quick = next_link(plan, :colobus, 0)
  expect quick.cells.map(grid.name_of) == ["J12", "K13"] and quick.year == 14
  expect mixes_of(quick) == [valley_shade, valley_shade] and quick.aim == :shortest
  plan.supplies[0] = each(12_915, 3116)
  cheap = next_link(plan, :colobus, 0)
  expect mixes_of(cheap) == [church_forest, church_forest]
  expect cheap.plan.seedlings(0) == 3116 and cheap.aim == :cheapest
  plan.supplies[0] = 3115
  expect next_link(plan, :colobus, 0) fails :too_few_seedlings(3116)
}

test "the cheapest link may be a longer one, and it's the real order that has to fit" {
  // Four cells of Highland are priced at 5,896, and two of Church forest at 9,782.
  var plan = with_loss(with_loss(empty_plan(), :wanza, 90), :zigba, 90)
  plan.supplies[0] = 5891
  advice = next_link(plan, :colobus, 0)
  expect mixes_of(advice) == [highland; 4] and advice.plan.seedlings(0) == 5891
}

test "the first landscape can be wholly linked for any animal, within the supply" (animal: Animal) {
  var plan = empty_plan()
  while group_count(plan, animal) > 1 { plan = next_link(plan, animal, 0).plan }
  expect next_link(plan, animal, 0) fails :all_linked
}

test "a link that finishes a slower planting opens when that one has grown" {
  advice = next_link(plan_with(church_forest, "K7"), :colobus, 0)
  expect advice.cells.size == 1 and advice.year == 21
}

test "a link doesn't wait for a slower one that's elsewhere in its group" {
  // Church forest joins Giyorgis to Mikael in year 21. The new link is from Giyorgis to Selassie.
  advice = next_link(after_advice(empty_plan(), :colobus, 4), :colobus, 0)
  expect advice.cells.map(grid.name_of) == ["P11", "Q12", "R12"] and advice.year == 14
}

test "there's no advice if seedlings are short, or no tree grows tall enough" {
  var plan = empty_plan()
  plan.supplies[0] = 2000
  expect next_link(plan, :colobus, 0) fails :too_few_seedlings(2516)

  var stunted = plan.catalog
  for edit profile in stunted.profiles { profile.full_height = 9 }
  plan.revise(stunted)
  expect next_link(plan, :colobus, 0) fails :no_way
}

test "the seedlings of a mix that's replaced count toward the whole link" {
  // At this loss, a cell of pioneers takes 6,445 seedlings, and two of Valley shade take 6,045.
  var plan = plan_with(quick_pioneers, "K13")
  var fragile = plan.catalog
  fragile.profiles[Int(Species.girar)].loss = 90
  plan.revise(fragile)
  plan.supplies[0] = 7000
  advice = next_link(plan, :colobus, 0)
  expect advice.cells.map(grid.name_of) == ["J12", "K13"] and advice.plan.seedlings(0) == 6045
}

test "a link is planted in the season that's asked for, from that season's supply alone" {
  var plan = empty_plan()
  advice = next_link(plan, :colobus, 2)
  expect advice.plan == plan_with(valley_shade, "J12 K13", season: 2) and advice.year == 16
  plan.supplies[2] = 2515
  expect next_link(plan, :colobus, 2) fails :too_few_seedlings(2516)
}

test "a planting that's too late is replaced by the same mix, in a season that's early enough" {
  // At this growth, Valley shade needs 28 years. Here it's the only mix that there is.
  var plan = with_growth(plan_with(valley_shade, "F11 G11", season: 3), :wanza, 40)
  plan.revise(Catalog { ..plan.catalog, mixes: List.filled(4, plan.catalog.mixes[valley_shade]) })
  expect next_link(plan, :colobus, 4) fails :no_way
  advice = next_link(plan, :colobus, 2)
  expect advice.cells.map(grid.name_of) == ["G11", "F11"] and advice.year == 30
  expect mixes_of(advice) == [valley_shade, valley_shade] and advice.plan.seedlings(3) == 0
}

test "a link goes round marked land" {
  (marked, cells, patches, year) =
    each(("J12", "F11 G11", "Mikael Gabriel", 14), ("J12 G11 K6", "K12 K13", "Mikael Yohannes", 15))
  mark = each(Mark.all)
  advice = next_link(with_marks(empty_plan(), mark, marked), :colobus, 0)
  expect advice.plan == with_marks(plan_with(valley_shade, cells), mark, marked)
  expect advice.year == year and advice.plan.seedlings(0) == 2516
  expect linked_names(advice.plan, :colobus, year) == [patches]
}

test "marked land is no barrier" {
  marked = with_marks(empty_plan(), :farm, "F10 F11 G11 G12")
  expect linked_names(marked, :turaco, 0).has("Mariam Giyorgis Mikael Gabriel Yohannes")
}
