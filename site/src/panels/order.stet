// The order for the nursery, as a table and as a file.
import csv
import fields
import icons { Icon }
import extra/data_table
import ../rules/nursery { OrderLine }
import ../files
import ../state/planner

data Row { species: Text, latin: Text, trees: Int, loss: Int, seedlings: Int }
Row is fields.Fields

const columns = [
  data_table.column("species", "Species"),
  data_table.column("trees", "Trees wanted", numeric: true),
  data_table.column("loss", "Expected loss", numeric: true),
  data_table.column("seedlings", "Seedlings to order", numeric: true),
]

fn row_for(line: OrderLine) -> Row {
  Row {
    species: line.species.label,
    latin: line.species.latin,
    trees: line.trees,
    loss: line.loss,
    seedlings: line.seedlings,
  }
}

pub view NurseryOrder() {
  live rows = planner.settled.order(0).filter(line => line.trees > 0).map(row_for)
  live table = data_table.table(@rows, row => row.species, columns)

  <section class="panel order" aria-labelledby="order-title">
    <header>
      <h2 id="order-title">"Nursery order"</h2>
      <button class="small" disabled={@rows.is_empty()} on.click={download(@rows)}>
        <Icon name={icons.download}/>
        "Download CSV"
      </button>
    </header>
    <p class="muted">
      "Each cell should end up with {nursery.trees_per_cell.with_commas()} trees. Orders allow for the seedlings that will die, and are rounded up."
    </p>
    <data_table.Table table={@table} label="Nursery order" empty="Nothing is planted yet.">
      view cell(row, field) {
        match field {
          "species" => <span>"{row.species} "<i class="muted">{row.latin}</i></span>
          "trees" => "{row.trees.with_commas()}"
          "loss" => "{row.loss}%"
          else => <b>{row.seedlings.with_commas()}</b>
        }
      }
    </data_table.Table>
    if not @rows.is_empty() {
      <p class="total">
        <b>"{planner.settled.total_seedlings().with_commas()} seedlings"</b>
        " in all, for {@rows.sum(row => row.trees).with_commas()} trees"
      </p>
    }
  </section>
}

fn download(rows: [Row]) {
  var writer = csv.Writer.for_people(',')
  writer.write_row([
    "Species", "Latin name", "Trees wanted", "Expected loss (%)", "Seedlings to order",
  ])
  for row in rows {
    writer.write_row([row.species, row.latin, "{row.trees}", "{row.loss}", "{row.seedlings}"])
  }

  files.download("nursery-order.csv", writer.take_text())
}
