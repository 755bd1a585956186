// Outlines the weak cells, and numbers the planted ones as their list does.
import ../state/outlook
import ./hexes
import ./labels

pub view WeakOutlines() {
  live old_outlines = outlook.weak_old_cells.map(hexes.inner_shape).join("")

  <path class="old-casing" d={@old_outlines}/>
  <path class="weak-old" d={@old_outlines}/>
  <path class="halo" d={hexes.shapes(outlook.weak_planted_cells)}/>
  <path class="weak-planted" d={hexes.shapes(outlook.weak_planted_cells)}/>
}

pub view Ranks() {
  for i, rank in labels.ranks key i {
    <g class="rank" transform="translate({rank.at.x} {rank.at.y})">
      <circle r="8"/>
      <text y="3.8">"{i + 1}"</text>
    </g>
  }
}

// Shows what would be cut off if the chosen weak link failed.
pub view Spotlight() {
  if outlook.spotlight is some(link) {
    patches = link.cut_off(outlook.patches).flat_map(piece => piece.members)
    <path class="cut-off" d={hexes.shapes(patches.flat_map(id => outlook.patches[id].cells))}/>
    <path class="spotlit" d={hexes.shapes(link.cells)}/>
  }
}
