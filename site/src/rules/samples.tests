// What the tests share. generator.tests has a drawing of the first landscape.
import ./catalog { MixId }
import ./generator
import ./grid { Cell }
import ./plan { Mark, Plan }
import ./seasons { Season }
import ./species { Growth, Loss, Species }

pub const valley_shade: MixId = 0
pub const quick_pioneers: MixId = 1
pub const church_forest: MixId = 2
pub const highland: MixId = 3

// The cell with a name such as "C12".
pub fn at(name: Str) -> Cell {
  grid.all_cells.first_where(cell => grid.name_of(cell) == name)
    else panic("there's no cell {name}")
}

pub fn empty_plan() -> Plan {
  Plan(generator.generate(1), catalog.starting_catalog(), [60_000, 15_000, 15_000, 15_000, 15_000])
}

// `names` has the cells' names, with spaces between them.
pub fn plan_with(mix: MixId, names: Str, season: Season = 0) -> Plan {
  var plan = empty_plan()
  for name in names.split(' ') {
    plan.plant(at(name), mix, season) catch _ { panic("{name} can't be planted") }
  }

  plan
}

pub fn with_marks(take plan: Plan, mark: Mark, names: Str) -> Plan {
  for name in names.split(' ') { plan.mark(at(name), mark) }
  plan
}

// Valley shade joins Mikael to Yohannes, at J12 in season 0 and at K13 in season 3.
pub fn two_seasons() -> Plan {
  var plan = plan_with(valley_shade, "J12")
  plan.plant(at("K13"), valley_shade, 3) catch _ { panic("K13 suits the mix") }
  plan
}

pub fn with_growth(take plan: Plan, kind: Species, growth: Growth) -> Plan {
  var entered = plan.catalog
  entered.profiles[Int(kind)].growth = growth
  plan.revise(entered)
  plan
}

pub fn with_loss(take plan: Plan, kind: Species, loss: Loss) -> Plan {
  var entered = plan.catalog
  entered.profiles[Int(kind)].loss = loss
  plan.revise(entered)
  plan
}
