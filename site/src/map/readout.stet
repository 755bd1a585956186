// Under the map, a line about the cell that's pointed at, and a key to what's drawn.
import ../rules/animals
import ../rules/grid { Cell }
import ../rules/plan { Planting }
import ../rules/species
import ../state/brush
import ../state/outlook
import ../state/planner
import ../wording
import ./hexes
import ./terrain { Signs }

pub view Readout() {
  <p class="readout" role="status">
    if brush.cursor is some(cell) {
      <span>
        <b>{grid.name_of(cell)}</b>
        " · {wording.meters(planner.landscape.altitude(cell))} · {describe(cell)}"
      </span>
    } else {
      <span class="muted">"Point at a cell to read about it."</span>
    }
  </p>
}

fn describe(cell: Cell) -> Text {
  plan = planner.current
  if plan.plantings[cell] is some(planting) {
    name = plan.catalog.mixes[planting.mix].name
    weakness = if outlook.weak_planted_cells.has(cell) { " A link depends on it." } else { "" }
    return "{name}, season {planting.season}, {growth(cell)}. {prospect(cell, planting)}{weakness}"
  }

  if plan.landscape.patch_at(cell) is some(patch) {
    weakness = if outlook.weak_old_cells.has(cell) { ". A link depends on this cell." } else { "" }
    return "{patch.name} forest, {patch.cells.size} ha{weakness}"
  }

  kind = plan.land(cell).label
  land: Text = if plan.marks[cell] is none { kind } else { "Marked {kind.lower_ascii()}" }
  :plant(mix) = brush.tool else return land
  match plan.objection(cell, mix) {
    some(:out_of_range(misfit)) => "{land}, outside {misfit.label}'s range"
    some(_) => "{land}, reserved by villagers"
    none => "{land}. {plan.catalog.mixes[mix].name} in season {brush.season}: {prospect(cell, Planting { mix, season: brush.season })}"
  }
}

fn growth(cell: Cell) -> Text {
  height = animals.canopy(planner.current, cell, outlook.year) else return "still to be planted"

  // This rounds down, so that trees never read as tall enough before they are.
  "{height / 100}.{height % 100 / 10} m tall"
}

fn prospect(cell: Cell, planting: Planting) -> Text {
  match outlook.animal.first_use(
    planner.current.catalog,
    planting,
    planner.landscape.altitude(cell),
  ) {
    some(year) => "The {outlook.animal.name} can use it from year {year}."
    none => "Too short for the {outlook.animal.name}, even in year {species.last_year}."
  }
}

pub view Legend() {
  <ul class="legend" aria-label="Key to the map">
    <li><i class="old"></i>"Old forest"</li>
    <li><i class="tall"></i>"Tall enough"</li>
    <li><i class="short"></i>"Too short"</li>
    <li><i class="staked"></i>"Still to be planted"</li>
    <li><i class="farmed"></i>"Farm"</li>
    <li><i class="settled"></i>"Village"</li>
    <li><i class="grazed"></i>"Grazing"</li>
    <li>
      <svg class="sign" viewBox="-8 -8 16 16" aria-hidden="true">
        <Signs at={[hexes.Point { x: 0, y: 0 }]}/>
      </svg>
      "Marked"
    </li>
    <li><i class="unsuited"></i>"Wrong altitude"</li>
    <li><i class="weak"></i>"A link depends on it"</li>
    <li><i class="old weak-forest"></i>"Old forest to protect"</li>
    <li><i class="crossing"></i>"Gap crossed"</li>
    if outlook.shows_seasons { <li><b>"0–4"</b>" Season"</li> }
  </ul>
}
