// What has been entered about each species.
import fields
import icons { Icon }
import extra/data_table
import ../editors/species_editor { SpeciesEditor }
import ../rules/species { Profile, Species }
import ../state/planner
import ../wording

data Row {
  name: Text,
  species: Species,
  lowest: Int,
  highest: Int,
  growth: Int,
  full_height: Int,
  loss: Int,
}

Row is fields.Fields

const columns = [
  data_table.column("name", "Species"),
  data_table.column("lowest", "Altitude", numeric: true),
  data_table.column("growth", "Growth a year", numeric: true),
  data_table.column("full_height", "Height", numeric: true),
  data_table.column("loss", "Loss", numeric: true),
  data_table.actions_column("Edit"),
]

fn row_for(species: Species) -> Row {
  Profile { lowest, highest, growth, full_height, loss } = planner.settled.catalog.profile(species)
  Row { name: species.label, species, lowest, highest, growth, full_height, loss }
}

pub view SpeciesTable() {
  var editing: Species? = none
  live table =
    data_table.table(Species.all.map(species => row_for(species)), row => row.name, columns)

  <section class="panel species" aria-labelledby="species-title">
    <h2 id="species-title">"Species"</h2>
    <p class="muted">
      "The starting figures are made up, so enter your own. Growth slows above 2,000 m."
    </p>
    <data_table.Table table={@table} label="Species">
      view cell(row, field) {
        match field {
          "name" => "{row.name}"
          "lowest" => "{wording.altitudes(row.lowest, row.highest)}"
          "growth" => "{row.growth} cm"
          "full_height" => "{row.full_height} m"
          "loss" => "{row.loss}%"
          else => <button
            class="ghost icon small"
            aria-label="Edit {row.name}"
            on.click={@editing = row.species}
          >
            <Icon name={icons.pencil}/>
          </button>
        }
      }
    </data_table.Table>
  </section>
  if @editing is some(species) {
    <SpeciesEditor species={species} on.close={@editing = none}/>
  }
}
