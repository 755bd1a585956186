// A form for a mix's name, and the share of each species in it.
import unicode
import ../entries
import ../rules/catalog { Mix, MixId, Share }
import ../rules/species { Species }
import ../state/planner
import ../wording
import ./catalog_dialog { CatalogDialog, Draft, FollowSaved }

pub view MixEditor(id: MixId, on.close) {
  live saved = planner.current.catalog.mixes[id]
  live saved_shares: List<Text> = @saved.shares.map(share => "{share}")
  var name = @saved.name
  var shares = @saved_shares
  live result = draft(id, @name, @shares)

  <CatalogDialog title="Edit mix" draft={@result} on.close={on.close()}>
    <FollowSaved saved={@saved.name} entry={edit @name}/>
    <FollowSaved saved={@saved_shares} entry={edit @shares}/>
    <label>"Name" <input maxlength="30" value={edit @name}/></label>
    <div class="field-pairs">
      for i, species in Species.all key i {
        profile = planner.current.catalog.profile(species)
        <label>
          <span>
            "{species.label} (%) "
            <small class="muted">{wording.altitudes(profile.lowest, profile.highest)}</small>
          </span>
          <input
            inputmode="numeric"
            placeholder="0"
            aria-label="{species.label} (%)"
            value={edit @shares[i]}
          />
        </label>
      }
    </div>
    if @result is :ready(catalog) and catalog.range(id) is some((lowest, highest)) {
      <p class="muted">"This mix can be planted at {wording.altitudes(lowest, highest)}."</p>
    }
  </CatalogDialog>
}

fn draft(id: MixId, typed_name: Str, typed_shares: [Text]) -> Draft {
  name = unicode.trim(typed_name)
  if name.is_empty() { return :problem("Give the mix a name.") }
  shares = typed_shares.filter_map(typed => read_share(typed))
  if shares.size != species.species_count {
    return :problem("Each share needs a whole number from 0 to 100.")
  }

  if shares.sum() != 100 {
    return :problem("The shares add up to {shares.sum()}%, and have to make 100%.")
  }

  var catalog = planner.current.catalog
  catalog.mixes[id] = Mix { name, shares }
  if catalog.range(id) is none { return :problem("No altitude suits all of these species.") }
  :ready(catalog)
}

fn read_share(typed: Str) -> Share? {
  if unicode.trim(typed).is_empty() { 0 } else { Share.of(try entries.whole_number(typed)) }
}
