// The mixes, seasons and tools to paint with.
import icons { Icon }
import ../editors/mix_editor { MixEditor }
import ../rules/catalog { MixId }
import ../rules/plan { Planting }
import ../rules/seasons
import ../state/brush { Tool }
import ../state/outlook
import ../state/planner
import ../wording
import ./suggestion { SuggestButton }

pub view Palette() {
  <section class="panel palette" aria-labelledby="plant-title">
    <h2 id="plant-title">"Paint a mix"</h2>
    <div class="mixes">
      for mix in catalog.all_mixes { <MixChoice id={mix}/> }
    </div>
    <SeasonPicker/>
    <div class="tools">
      <ToolButton tool={:move} data-tip="Moves planted cells to the chosen season">
        <Icon name={icons.calendar_arrow_down}/>"Move"
      </ToolButton>
      <ToolButton tool={:clear}><Icon name={icons.eraser}/>"Erase"</ToolButton>
      <ToolButton tool={:look}><Icon name={icons.hand}/>"Look"</ToolButton>
      <ToolButton tool={:mark(:farm)} data-tip="Marks open land as a farm">
        <Icon name={icons.wheat}/>"Farm"
      </ToolButton>
      <ToolButton tool={:mark(:grazing)} data-tip="Marks open land as grazing land">
        <Icon name={icons.fence}/>"Grazing"
      </ToolButton>
      <ToolButton tool={:unmark} data-tip="Returns marked cells to open land">
        <Icon name={icons.flag_off}/>"Unmark"
      </ToolButton>
    </div>
    <div class="switches">
      <label>
        <input
          type="checkbox"
          role="switch"
          checked={brush.is_wide}
          on.change={brush.set_wide(checked)}
        />
        "Wide brush"
      </label>
      <label>
        <input
          type="checkbox"
          role="switch"
          checked={outlook.shows_seasons}
          on.change={outlook.show_seasons(checked)}
        />
        "Show seasons"
      </label>
    </div>
    <SuggestButton/>
  </section>
}

view SeasonPicker() {
  <div class="season-picker">
    <span id="season-label">"Season"</span>
    <div class="segmented" role="group" aria-labelledby="season-label">
      for season in seasons.all_seasons {
        <button
          aria-label="Season {season}"
          aria-pressed={brush.season == season}
          on.click={brush.choose_season(season)}
        >
          "{season}"
        </button>
      }
    </div>
  </div>
}

view MixChoice(id: MixId) {
  var is_editing = false
  live mix = planner.current.catalog.mixes[id]

  <div class="mix mix-{id}">
    <ToolButton tool={:plant(id)} class="plain choice" aria-label={@mix.name}>
      <span class="swatch"><Icon name={icons.trees}/></span>
      <span>
        <strong>{@mix.name}</strong>
        <small>{@mix.species().map(species => Text(species.label)).join(", ")}</small>
        <small class="range">
          if planner.current.catalog.range(id) is some((lowest, highest)) {
            {wording.altitudes(lowest, highest)}
          } else {
            "No altitude suits them all"
          }
        </small>
        <Readiness mix={id}/>
      </span>
    </ToolButton>
    <button
      class="ghost icon small edit"
      aria-label="Edit {@mix.name}"
      data-tip="Edit this mix"
      on.click={@is_editing = true}
    >
      <Icon name={icons.pencil}/>
    </button>
  </div>
  if @is_editing { <MixEditor id={id} on.close={@is_editing = false}/> }
}

// When the mix is tall enough for the chosen animal, if it's planted in the chosen season, from the
// bottom of its range to the top.
view Readiness(mix: MixId) {
  (animal, entered) = (outlook.animal, planner.settled.catalog)
  (lowest, highest) = entered.range(mix) else return
  planting = Planting { mix, season: brush.season }

  match (
    animal.first_use(entered, planting, lowest),
    animal.first_use(entered, planting, highest),
  ) {
    (none, _)
      if animal.years_to_serve(entered, mix, lowest) is not none => <small class="readiness never">
        "Too late for {animal.name}"
      </small>
    (none, _) => <small class="readiness never">"Too short for {animal.name}"</small>
    (some(soonest), none) => <small class="readiness">
      "{animal.label}: year {soonest} or later"
    </small>
    (some(soonest), some(latest)) => <small class="readiness">
      "{animal.label}: year {soonest}"
      if latest > soonest { "–{latest}" }
    </small>
  }
}

view ToolButton(tool: Tool, children: view(), ...button) {
  <button aria-pressed={brush.tool == tool} on.click={brush.choose(tool)} ...>children()</button>
}
