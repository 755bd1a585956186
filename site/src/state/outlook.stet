// The animal and the year that are being looked at, and what the plan does for that animal then.
import ../rules/animals { Animal }
import ../rules/links { Group, PatchId }
import ../rules/species { Year }
import ./planner

pub var animal = Animal.bushbuck
pub var year: Year = 12

pub live patches = planner.landscape.patches
pub live woods = @animal.woods(planner.current, @year)
pub live groups = links.groups(@woods, @patches)
pub live linked_groups = @groups.filter(group => group.is_linked())

pub fn choose_animal(chosen: Animal) { @animal = chosen }

pub fn show_year(chosen: Year) { @year = chosen }

pub fn group_of(patch: PatchId) -> Group {
  @groups.first_where(group => group.members.has(patch)) else panic("each patch is in a group")
}
