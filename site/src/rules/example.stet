// The plan that a first visit opens with. It's half finished, to show how the page works.
import ./catalog
import ./generator
import ./grid
import ./plan { Plan, Supplies }

// The cells of each starting mix.
const cells_by_mix = [
  "J5 J6 J7 K6 K7 J12 K13 P11 Q12 R12",
  "",
  "L7 M8",
  "O23 O24 O25 O26 F26 F27 F28 F29",
]

const supplies: Supplies = [60_000, 15_000, 15_000, 15_000, 15_000]

pub fn example_plan() -> Plan {
  var example = Plan(generator.generate(1), catalog.starting_catalog(), supplies)
  for mix, names in cells_by_mix {
    for cell in grid.all_cells.filter(cell => names.split(' ').list().has(grid.name_of(cell))) {
      example.plant(cell, mix, 0) catch _ { panic("the example keeps the rules") }
    }
  }

  example
}
