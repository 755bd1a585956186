// A form for what's known about one species.
import ../rules/landscape { Altitude }
import ../rules/species { FullHeight, Growth, Loss, Profile, Species }
import ../state/planner
import ./catalog_dialog { CatalogDialog, Draft, FollowSaved }

data Entries { lowest: Int?, highest: Int?, loss: Int?, growth: Int?, full_height: Int? }

pub view SpeciesEditor(species: Species, on.close) {
  live saved = entries_for(planner.current.catalog.profile(species))
  var entries = @saved

  <CatalogDialog
    title="{species.label} ({species.latin})"
    draft={draft(species, @entries)}
    on.close={on.close()}
  >
    <div class="field-pairs">
      <Figure label="Lowest altitude (m)" saved={@saved.lowest} entry={edit @entries.lowest}/>
      <Figure label="Highest altitude (m)" saved={@saved.highest} entry={edit @entries.highest}/>
      <Figure label="Growth (cm a year)" saved={@saved.growth} entry={edit @entries.growth}/>
      <Figure label="Full height (m)" saved={@saved.full_height} entry={edit @entries.full_height}/>
      <Figure label="Seedlings lost (%)" saved={@saved.loss} entry={edit @entries.loss}/>
    </div>
  </CatalogDialog>
}

view Figure(label: Str, saved: Int?, edit entry: Int?) {
  <label>"{label}" <input inputmode="numeric" value={edit @entry}/></label>
  <FollowSaved saved={saved} entry={edit @entry}/>
}

fn entries_for(profile: Profile) -> Entries {
  Profile { lowest, highest, loss, growth, full_height } = profile
  Entries { lowest, highest, loss, growth, full_height }
}

fn draft(species: Species, entries: Entries) -> Draft {
  Entries {
    lowest: some(low),
    highest: some(high),
    loss: some(lost),
    growth: some(yearly),
    full_height: some(height),
  } = entries else return :problem("Each field needs a whole number.")

  (some(lowest), some(highest)) = (Altitude.of(low), Altitude.of(high))
    else return :problem("An altitude has to be from 0 to 5,000 m.")
  if lowest > highest { return :problem("The lowest altitude is above the highest.") }
  growth = Growth.of(yearly) else return :problem("Growth has to be from 1 to 300 cm a year.")
  full_height = FullHeight.of(height) else return :problem("The height has to be from 1 to 60 m.")
  loss = Loss.of(lost) else return :problem("The loss has to be from 0 to 99%.")

  var catalog = planner.current.catalog
  catalog.profiles[Int(species)] = Profile { lowest, highest, loss, growth, full_height }
  :ready(catalog)
}
