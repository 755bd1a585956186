// A form for what's known about one species.
import ../rules/landscape { Altitude }
import ../rules/species { FullHeight, Growth, Loss, Profile, Species }
import ../state/planner
import ./catalog_dialog { CatalogDialog, Draft }

data Entries { lowest: Int?, highest: Int?, loss: Int?, growth: Int?, full_height: Int? }

pub view SpeciesEditor(species: Species, on.close) {
  var entries = entries_for(planner.current.catalog.profile(species))

  <CatalogDialog
    title="{species.label} ({species.latin})"
    draft={draft(species, @entries)}
    on.close={on.close()}
  >
    <div class="field-pairs">
      <label>"Lowest altitude (m)" <input inputmode="numeric" value={edit @entries.lowest}/></label>
      <label>
        "Highest altitude (m)" <input inputmode="numeric" value={edit @entries.highest}/>
      </label>
      <label>"Growth (cm a year)" <input inputmode="numeric" value={edit @entries.growth}/></label>
      <label>
        "Full height (m)" <input inputmode="numeric" value={edit @entries.full_height}/>
      </label>
      <label>"Seedlings lost (%)" <input inputmode="numeric" value={edit @entries.loss}/></label>
    </div>
  </CatalogDialog>
}

fn entries_for(profile: Profile) -> Entries {
  Profile { lowest, highest, loss, growth, full_height } = profile
  Entries { lowest, highest, loss, growth, full_height }
}

fn draft(species: Species, entries: Entries) -> Draft {
  Entries {
    lowest: some(low),
    highest: some(high),
    loss: some(lost),
    growth: some(yearly),
    full_height: some(height),
  } = entries else return :problem("Each field needs a whole number.")

  (some(lowest), some(highest)) = (Altitude.of(low), Altitude.of(high))
    else return :problem("An altitude has to be from 0 to 5,000 m.")
  if lowest > highest { return :problem("The lowest altitude is above the highest.") }
  growth = Growth.of(yearly) else return :problem("Growth has to be from 1 to 300 cm a year.")
  full_height = FullHeight.of(height) else return :problem("The height has to be from 1 to 60 m.")
  loss = Loss.of(lost) else return :problem("The loss has to be from 0 to 99%.")

  var catalog = planner.current.catalog
  catalog.profiles[Int(species)] = Profile { lowest, highest, loss, growth, full_height }
  :ready(catalog)
}
