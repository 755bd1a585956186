// The animal and the year that are being looked at, and what the plan does for that animal then.
import ../rules/animals { Animal }
import ../rules/grid { Cell }
import ../rules/links
import ../rules/species { Year, last_year }
import ../rules/weak_forest
import ../rules/weak_links { WeakLink }
import ./planner

type Playback = stopped | playing | paused

pub var animal = Animal.colobus
pub var year: Year = 25
pub var shows_seasons = false
var playback = Playback.stopped
var spotlit_cell: Cell? = none

pub live is_playing = @playback == :playing
pub live patches = planner.landscape.patches
pub live woods = @animal.woods(planner.current, @year)
pub live groups = links.groups(@woods, @patches)
pub live linked_groups = @groups.filter(group => group.is_linked())
pub live weak_links = weak_links.weak_links(@woods, @patches, planner.current.planted_cells())
pub live weak_planted_cells = @weak_links.flat_map(link => link.cells)
pub live weak_old_forest = weak_forest.weak_forest(@woods, planner.landscape)
pub live weak_old_cells = @weak_old_forest.map(forest => forest.cell)

pub live spotlight: WeakLink? =
  @weak_links.first_where(link => link.cells.any(cell => cell == @spotlit_cell))

pub fn toggle_spotlight(link: WeakLink) {
  @spotlit_cell = if @spotlight == link { none } else { link.cells[0] }
}

pub fn choose_animal(chosen: Animal) { @animal = chosen }

pub fn show_seasons(are_shown: Bool) { @shows_seasons = are_shown }

pub fn show_year(chosen: Year) {
  @year = chosen
  @playback = :stopped
}

// Playing starts from the first season, unless it was paused on the way.
pub fn toggle_playing() {
  if @playback == :stopped { @year = 0 }
  @playback = if @is_playing { :paused } else { :playing }
}

task grow {
  run while @is_playing

  while @year < last_year {
    await sleep(400ms)
    @year = min(@year + 1, last_year)
  }

  @playback = :stopped
}
