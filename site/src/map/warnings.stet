// Marks the cells that links depend on, and numbers the planted ones as their list does.
import ../state/outlook
import ./hexes
import ./labels

pub view KeyCellMarks() {
  live old_outlines = outlook.old_key_cells.map(hexes.inner_shape).join("")

  <path class="old-casing" d={@old_outlines}/>
  <path class="old-key-cells" d={@old_outlines}/>
  <path class="halo" d={hexes.shapes(outlook.key_cells)}/>
  <path class="key-cells" d={hexes.shapes(outlook.key_cells)}/>
}

pub view Ranks() {
  for i, rank in labels.ranks key i {
    <g class="rank" transform="translate({rank.at.x} {rank.at.y})">
      <circle r="8"/>
      <text y="3.8">"{i + 1}"</text>
    </g>
  }
}

// Shows what would be cut off if the chosen weak link failed.
pub view Spotlight() {
  if outlook.spotlight is some(link) {
    patches = link.cut_off(outlook.patches).flat_map(piece => piece.members)
    <path class="cut-off" d={hexes.shapes(patches.flat_map(id => outlook.patches[id].cells))}/>
    <path class="spotlit" d={hexes.shapes(link.cells)}/>
  }
}
