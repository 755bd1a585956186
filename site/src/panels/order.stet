// The order for the nursery, as a table and as a file, and the list that the crews plant from.
import csv
import fields
import icons { Icon }
import extra/data_table
import ../rules/grid
import ../rules/nursery { OrderLine }
import ../rules/plan { Plan }
import ../rules/seasons
import ../files
import ../state/planner

data Row { season: Text, species: Text, latin: Text, trees: Int, loss: Int, seedlings: Int }
Row is fields.Fields

const columns = [
  data_table.column("season", "Season", hidden: true),
  data_table.column("species", "Species", width: 220),
  data_table.column("trees", "Trees wanted", numeric: true),
  data_table.column("loss", "Expected loss", numeric: true),
  data_table.column("seedlings", "Seedlings to order", numeric: true),
]

fn rows_for(season: Str, order: [OrderLine]) -> List<Row> {
  order.filter(line => line.trees > 0).map(line => Row {
    season,
    species: line.species.label,
    latin: line.species.latin,
    trees: line.trees,
    loss: line.loss,
    seedlings: line.seedlings,
  })
}

pub view NurseryOrder() {
  live plan = planner.settled
  live by_season =
    seasons.all_seasons.flat_map(season => rows_for("Season {season} order", @plan.order(season)))

  // With only one season, its own lines are the totals.
  live is_spread = @by_season.any(row => row.season != @by_season[0].season)
  live rows = if @is_spread {
    @by_season + rows_for("Total order", @plan.total_order())
  } else {
    @by_season
  }

  live table =
    data_table.table(@rows, row => "{row.season} {row.species}", columns, is_paged: false)

  <section class="panel order" aria-labelledby="order-title">
    <header>
      <h2 id="order-title">"Nursery order"</h2>
      <div class="row">
        <button class="small" disabled={@rows.is_empty()} on.click={download_order(@plan)}>
          <Icon name={icons.download}/>
          "Download CSV"
        </button>
        <button class="small" disabled={@rows.is_empty()} on.click={download_planting_list(@plan)}>
          <Icon name={icons.download}/>
          "Planting list"
        </button>
      </div>
    </header>
    <p class="muted">
      "Each cell should end up with {nursery.trees_per_cell.with_commas()} trees. Each season's order allows for the seedlings that will die, and is rounded up."
    </p>
    <data_table.GroupedTable
      table={@table}
      label="Nursery order"
      group_by="season"
      empty="Nothing is planted yet."
    >
      view cell(row, field) {
        match field {
          "species" => <span>"{row.species} "<i class="muted">{row.latin}</i></span>
          "trees" => "{row.trees.with_commas()}"
          "loss" => "{row.loss}%"
          else => <b>{row.seedlings.with_commas()}</b>
        }
      }
      view subtotal(group, field) {
        lines = @table.rows_at(group.positions)
        match field {
          "trees" => "{lines.sum(row => row.trees).with_commas()}"
          "seedlings" => <b>{lines.sum(row => row.seedlings).with_commas()}</b>
          else => {}
        }
      }
    </data_table.GroupedTable>
    if not @rows.is_empty() {
      <p class="total">
        <b>"{@plan.total_seedlings().with_commas()} seedlings"</b>
        " in all, for {@by_season.sum(row => row.trees).with_commas()} trees"
      </p>
    }
  </section>
}

fn download_order(plan: Plan) {
  var writer = csv.Writer.for_people(',')
  writer.write_row([
    "Season", "Species", "Latin name", "Trees wanted", "Expected loss (%)", "Seedlings to order",
  ])
  for season in seasons.all_seasons { write_lines(edit writer, "{season}", plan.order(season)) }
  write_lines(edit writer, "Total", plan.total_order())
  files.download("nursery-order.csv", writer.take_text())
}

fn write_lines(edit writer: csv.Writer, season: Str, order: [OrderLine]) {
  rows = rows_for(season, order)
  if rows.is_empty() { return }
  for row in rows {
    writer.write_row([
      season,
      row.species,
      row.latin,
      "{row.trees}",
      "{row.loss}",
      "{row.seedlings}",
    ])
  }

  (trees, seedlings) = (rows.sum(row => row.trees), rows.sum(row => row.seedlings))
  writer.write_row([season, "Total", "", "{trees}", "", "{seedlings}"])
}

fn download_planting_list(plan: Plan) {
  var writer = csv.Writer.for_people(',')
  writer.write_row(["Season", "Cell", "Altitude (m)", "Mix"])
  for (cell, planting) in plan.planting_list() {
    writer.write_row([
      "{planting.season}",
      grid.name_of(cell),
      "{plan.landscape.altitude(cell)}",
      plan.catalog.mixes[planting.mix].name,
    ])
  }

  files.download("planting-list.csv", writer.take_text())
}
