// The cells that links depend on, with what losing one would cost.
import ../rules/grid
import ../rules/weak_links { WeakLink }
import ../state/outlook
import ../wording

pub view WeakCells() {
  <section class="panel" aria-labelledby="weak-cells-title">
    <header>
      <h2 id="weak-cells-title">"Cells that matter most"</h2>
      <small>"{outlook.animal.label}, year {outlook.year}"</small>
    </header>
    if outlook.linked_groups.is_empty() {
      <p class="muted">
        "No patches are linked yet. Plant between two of them, or look at a later year."
      </p>
    } else if outlook.weak_links.is_empty() {
      <p class="muted">"No link depends on a single planted cell."</p>
    } else {
      <p class="muted">
        "Each is the only way across. Those that link the most pairs of patches come first."
      </p>
      <ol>
        for i, link in outlook.weak_links key link.cells[0] {
          <li><Entry rank={i + 1} link={link}/></li>
        }
      </ol>
    }
    if not outlook.linked_groups.is_empty() { <WeakOldForest/> }
  </section>
}

view Entry(rank: Int, link: WeakLink) {
  live cut_off = link.cut_off(outlook.patches).map(piece => wording.names(outlook.patches, piece))

  <button
    class="plain choice"
    aria-pressed={outlook.spotlight == link}
    on.click={outlook.toggle_spotlight(link)}
  >
    <span class="rank">"{rank}"</span>
    <span>
      <strong>{link.cells.map(grid.name_of).join(", ")}</strong>
      <small>
        "Losing {if link.cells.size == 1 { "it" } else { "any one" }} cuts off {@cut_off.join(", and also ")}"
      </small>
    </span>
    <span class="pairs">
      <b>"−{link.lost_pairs}"</b>
      <small>
        if link.lost_pairs == 1 { "pair" } else { "pairs" }
      </small>
    </span>
  </button>
}

view WeakOldForest() {
  <h3 id="old-cells-title">"Old forest to protect"</h3>
  if outlook.weak_old_forest.is_empty() {
    <p class="muted">"No link depends on a single cell of old forest."</p>
  } else {
    <p class="muted">"Losing any one of these would part linked patches."</p>
    <ul class="old-cells" aria-labelledby="old-cells-title">
      for forest in outlook.weak_old_forest key forest.cell {
        <li>
          <b>{grid.name_of(forest.cell)}</b>
          <small>" −{forest.lost_pairs.with_noun("pair", "pairs")}"</small>
        </li>
      }
    </ul>
  }
}
