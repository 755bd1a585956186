// How much of each season's supply of seedlings the plan takes.
import browser
import fields
import extra/data_table
import ../entries
import ../rules/plan { Supply, largest_supply }
import ../rules/seasons { Season }
import ../state/brush
import ../state/messages
import ../state/planner
import ./spread { SpreadButton }

data Row { season: Season, hectares: Int, order: Int, left: Int, supply: Int }
Row is fields.Fields

const columns = [
  data_table.column("season", "Season", sortable: false),
  data_table.column("hectares", "ha", sortable: false, numeric: true),
  data_table.column("order", "Order", sortable: false, numeric: true),
  data_table.column("left", "Left", sortable: false, numeric: true),
  data_table.column("supply", "Supply", sortable: false, numeric: true),
]

fn row_for(season: Season) -> Row {
  (order, supply) = (planner.current.seedlings(season), planner.current.supplies[season])
  Row { season, hectares: planner.current.hectares(season), order, left: supply - order, supply }
}

pub view Supplies() {
  live rows = seasons.all_seasons.map(season => row_for(season))
  live table = data_table.table(@rows, row => "{row.season}", columns)

  <section class="panel supplies" aria-labelledby="supply-title">
    <header>
      <h2 id="supply-title">"Seedlings"</h2>
      <small>
        <span>"{planner.current.planted_cells().size} ha planted"</span>
        " · "
        <span>"{planner.current.total_seedlings().with_commas()} to order"</span>
      </small>
    </header>
    <data_table.Table table={@table} label="Seedlings by season" cards={false}>
      view cell(row, field) {
        match field {
          "season" => <b class="season" class.chosen={row.season == brush.season}>"{row.season}"</b>
          "hectares" => "{row.hectares}"
          "order" => <Order row={row}/>
          "left" if row.left >= 0 => "{row.left.with_commas()}"
          "left" => <b class="danger" role="alert">"{(-row.left).with_commas()} over"</b>
          else => <input
            aria-label="Supply for season {row.season}"
            class.long={row.supply >= 10_000_000}
            inputmode="numeric"
            value="{row.supply}"
            on.mount={watch_for_same_supply(element, row.season)}
            on.change={enter_supply(row.season, value)}
          />
        }
      }
    </data_table.Table>
    <SpreadButton/>
  </section>
}

view Order(row: Row) {
  "{row.order.with_commas()}"
  <progress
    aria-label="Supply used in season {row.season}"
    class.over={row.left < 0}
    max={max(row.supply, 1)}
    value={row.order}
  ></progress>
}

// The browser sends no `change` for a field that's typed back to what it had. An `on.input` won't
// do here, since the field would then be set to the saved supply after each key.
fn watch_for_same_supply(field: HTMLInputElement, season: Season) {
  field.on_input(_ => {
    if field.value == "{planner.current.supplies[season]}" {
      messages.hear(:supply_entered(season))
    }
  })
}

fn enter_supply(season: Season, typed: Str) {
  if entries.whole_number(typed) is some(number) and Supply.of(number) is some(supply) {
    messages.hear(:supply_entered(season))
    return planner.set_supply(season, supply)
  }

  messages.show(
    "Season {season}'s supply wasn't changed. It has to be a whole number from 0 to {largest_supply.with_commas()}.",
    kind: :warning,
    about: :refused_supply(season),
  )
}
