import ./landscape { Seed }
import ./model { Scatter }
import ./samples { church_forest, empty_plan, plan_with }

fn group_count(plan: Plan, animal: Animal) -> Int {
  links.groups(animal.woods(plan, last_year), plan.landscape.patches).size
}

test "advice joins groups, and none of its cells can be left out" (
  seed: Seed,
  attempts: Scatter,
  animal: Animal,
) {
  plan = model.scattered_plan(seed, attempts)
  advice = next_link(plan, animal) catch reason {
    expect reason == if group_count(plan, animal) == 1 { :all_linked } else { :no_way }
    return
  }

  expect group_count(advice.plan, animal) < group_count(plan, animal)
  for cell in advice.cells {
    var without = copy advice.plan
    without.clear(cell)
    expect group_count(without, animal) == group_count(plan, animal)
  }
}

test "the first landscape can be wholly linked for any animal, within the supply" (animal: Animal) {
  var plan = empty_plan()
  while group_count(plan, animal) > 1 { plan = next_link(plan, animal).plan }
  expect next_link(plan, animal) fails :all_linked
}

test "a link that finishes a slower planting opens when that one has grown" {
  advice = next_link(plan_with(church_forest, "K7"), :colobus)
  expect advice.cells.size == 1 and advice.year == 21
}

test "there's no advice if seedlings are short, or no tree grows tall enough" {
  var plan = empty_plan()
  plan.supply = 2000
  expect next_link(plan, :colobus) fails :too_few_seedlings

  var stunted = plan.catalog
  for edit profile in stunted.profiles { profile.full_height = 9 }
  plan.revise(stunted)
  expect next_link(plan, :colobus) fails :no_way
}
