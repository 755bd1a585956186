// What the tests share. generator.tests has a drawing of the first landscape.
import json
import ./advisor
import ./animals { Animal }
import ./catalog { MixId }
import ./generator
import ./grid { Cell }
import ./links
import ./plan { Mark, Plan }
import ./saved
import ./seasons { Season }
import ./species { Growth, Loss, Species, Year }

pub const valley_shade: MixId = 0
pub const quick_pioneers: MixId = 1
pub const church_forest: MixId = 2
pub const highland: MixId = 3

// The cell with a name such as "C12".
pub fn at(name: Str) -> Cell {
  grid.all_cells.first_where(cell => grid.name_of(cell) == name)
    else panic("there's no cell {name}")
}

pub fn empty_plan() -> Plan {
  Plan(generator.generate(1), catalog.starting_catalog(), [60_000, 15_000, 15_000, 15_000, 15_000])
}

// `names` has the cells' names, with spaces between them.
pub fn plan_with(mix: MixId, names: Str, season: Season = 0) -> Plan {
  var plan = empty_plan()
  for name in names.split(' ') {
    plan.plant(at(name), mix, season) catch _ { panic("{name} can't be planted") }
  }

  plan
}

pub fn with_marks(take plan: Plan, mark: Mark, names: Str) -> Plan {
  for name in names.split(' ') { plan.mark(at(name), mark) }
  plan
}

// Valley shade joins Mikael to Yohannes, at J12 in season 0 and at K13 in season 3.
pub fn two_seasons() -> Plan {
  var plan = plan_with(valley_shade, "J12")
  plan.plant(at("K13"), valley_shade, 3) catch _ { panic("K13 suits the mix") }
  plan
}

pub fn with_growth(take plan: Plan, kind: Species, growth: Growth) -> Plan {
  var entered = plan.catalog
  entered.profiles[Int(kind)].growth = growth
  plan.revise(entered)
  plan
}

pub fn with_loss(take plan: Plan, kind: Species, loss: Loss) -> Plan {
  var entered = plan.catalog
  entered.profiles[Int(kind)].loss = loss
  plan.revise(entered)
  plan
}

// The plan after this many suggestions, or as many as can be made. They go round the first few
// seasons.
pub fn after_advice(take plan: Plan, animal: Animal, rounds: Int, seasons_used: Int = 1) -> Plan {
  for round in 0..rounds {
    plan = advisor.next_link(plan, animal, round % seasons_used).plan catch _ { break }
  }

  plan
}

pub fn linked_names(plan: Plan, animal: Animal, year: Year) -> List<Text> {
  patches = plan.landscape.patches
  linked = links.groups(animal.woods(plan, year), patches).filter(group => group.is_linked())
  linked.map(group => group.members.map(id => patches[id].name).join(" "))
}

// A plan as the browser or a file keeps it.
pub fn saved_text(plan: Plan) -> Text { json.encode(saved.of(plan)) }
