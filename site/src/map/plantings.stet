// What has been planted and when, and where the chosen mix can't be.
import ../rules/animals
import ../rules/catalog { MixId }
import ../rules/grid { Cell, all_cells }
import ../rules/seasons { Season }
import ../state/brush
import ../state/outlook
import ../state/planner
import ./hexes
import ./trees { Stand, Trees }

pub view Plantings() {
  for mix in catalog.all_mixes { <MixPlantings mix={mix}/> }
}

view MixPlantings(mix: MixId) {
  live cells = all_cells.filter(cell => planner.current.plantings[cell]?.mix == mix)
  live stands = @cells.filter_map(cell => {
    Stand { cell, height: try animals.canopy(planner.current, cell, outlook.year) }
  })

  live waiting = @cells.filter(cell => animals.canopy(planner.current, cell, outlook.year) is none)

  <g class="mix-{mix}">
    <path class="waiting" d={hexes.shapes(@waiting)}/>
    <path class="planted" d={hexes.shapes(@stands.map(stand => stand.cell))}/>
    <path class="usable" d={hexes.shapes(@cells.filter(cell => outlook.woods.is_wooded[cell]))}/>
    <Trees stands={@stands}/>
  </g>
}

// The numbers are drawn as one path, since a text for each cell would make painting slow.
pub view SeasonNumbers() {
  live path = planner.current.planting_list()
    .map(((cell, planting)) => numeral(cell, planting.season))
    .join("")

  <path class="number-casing" d={@path}/>
  <path class="season-numbers" d={@path}/>
}

fn numeral(cell: Cell, season: Season) -> Text {
  "M{hexes.center(cell).x} {hexes.center(cell).y}{pen_strokes(season)}"
}

table pen_strokes(season: Season) -> Str {
  0 => "m0-6c-5 0-5 12 0 12c5 0 5-12 0-12"
  1 => "m-2.5-3.5l3.5-2.5v12"
  2 => "m-3.5-3c0-4 7-4 7 0c0 3-4 5-7 9h7"
  3 => "m-3.5-4.5c2-2.5 6.5-2 6.5 1.2c0 2-2 3-4 3c2.5 0 4.5 1 4.5 3.2c0 3.5-5 4-7.2 1.5"
  4 => "m2 6v-12l-6 8.5h8"
}

pub view OutOfRange() {
  live cells = all_cells.filter(cell => {
    brush.tool is :plant(mix) and planner.settled.objection(cell, mix) is some(:out_of_range(_))
  })

  <pattern
    id="hatching"
    width="7"
    height="7"
    patternUnits="userSpaceOnUse"
    patternTransform="rotate(-45)"
  >
    <rect class="veil" width="7" height="7"/>
    <rect class="hatch" width="7" height="1"/>
  </pattern>
  <path class="out-of-range" d={hexes.shapes(@cells)} fill="url(#hatching)"/>
}
