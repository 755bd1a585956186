// Marks the cells that links depend on, and numbers the planted ones as their list does.
import ../state/outlook
import ./hexes { center }

pub view KeyCellMarks() {
  <path class="old-casing" d={hexes.shapes(outlook.old_key_cells)}/>
  <path class="old-key-cells" d={hexes.shapes(outlook.old_key_cells)}/>
  <path class="halo" d={hexes.shapes(outlook.key_cells)}/>
  <path class="key-cells" d={hexes.shapes(outlook.key_cells)}/>
  for i, link in outlook.weak key link.cells[0] {
    at = center(link.cells[link.cells.size / 2])
    <g class="rank" transform="translate({at.x + 11} {at.y - 13})">
      <circle r="8"/>
      <text y="3.8">"{i + 1}"</text>
    </g>
  }
}

// Shows what would be cut off if the chosen weak link failed.
pub view Spotlight() {
  if outlook.spotlight is some(link) {
    patches = link.cut_off(outlook.patches).flat_map(piece => piece.members)
    <path class="cut-off" d={hexes.shapes(patches.flat_map(id => outlook.patches[id].cells))}/>
    <path class="spotlit" d={hexes.shapes(link.cells)}/>
  }
}
