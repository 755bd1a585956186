// How much of the campaign's supply of seedlings the plan takes.
import ../state/planner

pub view SupplyMeter() {
  live needed = planner.current.seedlings(0)
  live left = planner.current.supplies[0] - @needed

  <section class="panel" aria-labelledby="supply-title">
    <header>
      <h2 id="supply-title">"Seedlings"</h2>
      <small>"{planner.current.planted_cells().size} ha planted"</small>
    </header>
    <div class="figures">
      <p><b>{@needed.with_commas()}</b>" to order"</p>
      if @left >= 0 {
        <p class="muted">"{@left.with_commas()} left"</p>
      } else {
        <p class="danger" role="alert">"{(-@left).with_commas()} too many"</p>
      }
    </div>
    <progress
      aria-label="Supply used"
      class.over={@left < 0}
      max={max(planner.current.supplies[0], 1)}
      value={@needed}
    ></progress>
    <label class="supply">
      "Supply"
      <input
        inputmode="numeric"
        value={planner.current.supplies[0]}
        on.change={planner.set_supply(0, value)}
      />
    </label>
  </section>
}
