// Where the patches' names and the weak links' numbers go, so that they hide nothing that matters.
import ../rules/grid { Cell }
import ../rules/landscape { Patch }
import ../state/outlook
import ../state/planner
import ./hexes { Point, center }

// The room that something takes: all within `radius` of a level line, which runs `reach` to each
// side of `at`.
pub data Pill { at: Point, reach: Int = 0, radius: Int }

// These include the strokes. A sign is a mark's flag or a season's number.
const outline_radius = 18
const label_radius = 10
const sign_radius = 7

// A name that goes far might be taken for another patch's, so it does that only to clear an
// outline.
const short_shift = 40
const short_shifts: List<(Int, Int)> = shifts_within(short_shift)
const long_shifts: List<(Int, Int)> = shifts_within(80)

// Just past each corner of a cell, where a number lies between two neighbors' signs.
const past_corners = [(25, -14), (0, -28), (0, 28), (-25, -14), (25, 14), (-25, 14)]

live outlines = around(outlook.weak_planted_cells + outlook.weak_old_cells, outline_radius)
live numbered_cells = if outlook.shows_seasons { planner.current.planted_cells() } else { [] }
live signs = around(planner.marked_cells + @numbered_cells, sign_radius)

pub live names = place_names(outlook.patches, @outlines, @signs)
pub live ranks = place_ranks(outlook.weak_links.map(link => link.cells), @outlines, @signs + @names)

pub fn name_width(patch: Patch) -> Int { 16 + patch.name.size * 6 }

fn around(cells: [Cell], radius: Int) -> List<Pill> {
  cells.map(cell => Pill { at: center(cell), radius })
}

// The shortest come first.
fn shifts_within(length: Int) -> List<(Int, Int)> {
  var found = List<(Int, Int)>()
  for y in -length..=length by 4 {
    for x in -length..=length by 4 {
      if x * x + y * y <= length * length { found.push((x, y)) }
    }
  }

  found.sorted_by(((x, y)) => x * x + y * y)
}

fn Pill.moved(self, by: (Int, Int)) -> Pill {
  Pill { ..self, at: Point { x: @at.x + by.0, y: @at.y + by.1 } }
}

fn Pill.overlaps(self, other: Pill) -> Bool {
  across = max((@at.x - other.at.x).abs() - @reach - other.reach, 0)
  down = @at.y - other.at.y
  across * across + down * down < (@radius + other.radius) * (@radius + other.radius)
}

fn Pill.is_on_map(self) -> Bool {
  @reach + @radius <= @at.x <= hexes.width - @reach - @radius
    and @radius <= @at.y <= hexes.height - @radius
}

fn Pill.is_clear(self, obstacles: [Pill]) -> Bool {
  @is_on_map() and not obstacles.any(obstacle => @overlaps(obstacle))
}

// A name stays on its patch's heart unless it's in the way there.
fn place_names(patches: [Patch], weak: [Pill], others: [Pill]) -> List<Pill> {
  var taken = weak + others
  for patch in patches {
    home = Pill { at: center(patch.heart), reach: name_width(patch) / 2 - 9, radius: label_radius }
    range = Pill { ..home, radius: label_radius + short_shift }
    nearby = taken.filter(other => range.overlaps(other))
    shift = short_shifts.first_where(by => home.moved(by).is_clear(nearby))
      else long_shifts.first_where(by => home.moved(by).is_clear(weak))
      else (0, 0)
    taken.push(home.moved(shift))
  }

  taken[weak.size + others.size..]
}

// A link's number goes beside one of its cells, as near to the middle one as it can.
fn place_ranks(links: [List<Cell>], weak: [Pill], others: [Pill]) -> List<Pill> {
  var taken = weak + others
  for cells in links {
    middle = cells[cells.size / 2]
    centers = around(cells.sorted_by(cell => grid.distance(cell, middle)), label_radius)
    spots = centers.flat_map(pill => past_corners.map(shift => pill.moved(shift)))
    spot = spots.first_where(pill => pill.is_clear(taken))
      else spots.first_where(pill => pill.is_clear(weak))
      else centers[0]
    taken.push(spot)
  }

  taken[weak.size + others.size..]
}
