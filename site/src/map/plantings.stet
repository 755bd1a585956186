// What has been planted and when, and where the chosen mix can't be.
import ../rules/animals
import ../rules/catalog { MixId }
import ../rules/grid { all_cells }
import ../state/brush
import ../state/outlook
import ../state/planner
import ./hexes
import ./trees { Stand, Trees }

pub view Plantings() {
  for mix in catalog.all_mixes { <MixPlantings mix={mix}/> }
}

view MixPlantings(mix: MixId) {
  live cells = all_cells.filter(cell => planner.current.plantings[cell]?.mix == mix)
  live stands = @cells.filter_map(cell => {
    Stand { cell, height: try animals.canopy(planner.current, cell, outlook.year) }
  })

  live waiting = @cells.filter(cell => animals.canopy(planner.current, cell, outlook.year) is none)

  <g class="mix-{mix}">
    <path class="waiting" d={hexes.shapes(@waiting)}/>
    <path class="planted" d={hexes.shapes(@stands.map(stand => stand.cell))}/>
    <path class="usable" d={hexes.shapes(@cells.filter(cell => outlook.woods.is_wooded[cell]))}/>
    <Trees stands={@stands}/>
  </g>
}

pub view SeasonNumbers() {
  <g class="season-numbers">
    for (cell, planting) in planner.current.planting_list() key cell {
      <text x={hexes.center(cell).x} y={hexes.center(cell).y + 6}>"{planting.season}"</text>
    }
  </g>
}

pub view OutOfRange() {
  live cells = all_cells.filter(cell => {
    brush.tool is :plant(mix) and planner.settled.objection(cell, mix) is some(:out_of_range(_))
  })

  <pattern
    id="hatching"
    width="7"
    height="7"
    patternUnits="userSpaceOnUse"
    patternTransform="rotate(-45)"
  >
    <rect class="veil" width="7" height="7"/>
    <rect class="hatch" width="7" height="1"/>
  </pattern>
  <path class="out-of-range" d={hexes.shapes(@cells)} fill="url(#hatching)"/>
}
