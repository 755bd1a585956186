// Phrases that several parts of the page use.
import ./rules/animals { Animal }
import ./rules/grid { Cell }
import ./rules/landscape { Patch }
import ./rules/links { Group }
import ./rules/plan { Plan, Refusal }

pub fn meters(count: Int) -> Text { "{count.with_commas()} m" }

pub fn altitudes(lowest: Int, highest: Int) -> Text { "{lowest.with_commas()}–{meters(highest)}" }

// As in "Mariam, Mikael and Abo".
pub fn listed(all: [Text]) -> Text {
  if all.size == 1 { all[0] } else { "{all[..all.size - 1].join(", ")} and {all[all.size - 1]}" }
}

pub fn names(patches: [Patch], group: Group) -> Text {
  listed(group.members.map(id => patches[id].name))
}

pub fn gap(animal: Animal) -> Text {
  if animal.widest_gap == 0 {
    "No gaps"
  } else {
    "{meters(animal.widest_gap * grid.meters_across)} gaps"
  }
}

// Any more names than this would push the controls off a phone's screen.
const most_cells_named = 8

pub fn cleared_by_marking(cells: [Cell]) -> Text {
  place = if cells.size <= most_cells_named {
    listed(cells.map(grid.name_of))
  } else {
    "{cells.size} cells"
  }

  "Marking cleared the planting at {place}. Undo brings it back."
}

pub fn refusal(plan: Plan, cell: Cell, reason: Refusal) -> Text {
  match reason {
    :reserved(:grazing) => "Villagers keep this land for grazing."
    :reserved(:village) => "People live here."
    :reserved(_) => "Villagers keep this land for farming."
    :already_forest => "There's forest here already."
    :too_few_seedlings(season) => "There aren't enough seedlings left in season {season}."
    :out_of_range(species) => {
      profile = plan.catalog.profile(species)
      range = altitudes(profile.lowest, profile.highest)
      "{species.label} grows at {range}, and this is at {meters(plan.landscape.altitude(cell))}."
    }
  }
}
