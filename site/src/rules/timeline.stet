// How the patches join up over the years, laid out as a chart with a row for each patch.
import ./animals { Animal }
import ./links { Group, PatchId }
import ./plan { Plan }
import ./species { Year, last_year }

// A group, and the years in which it has just these members. It fills the rows from `top` down.
pub data Band { group: Group, top: Size, from: Year, to: Year }

pub data Timeline { rows: List<PatchId>, bands: List<Band> }

pub fn of(plan: Plan, animal: Animal) -> Timeline {
  years = groups_by_year(plan, animal)
  rows = arrange(plan.landscape.patches.size, years)
  var bands = List<Band>()
  for year, groups in years {
    for group in groups {
      if bands.find_where(band => band.group == group) is some(known) {
        bands[known].to = year
      } else {
        top = rows.find_where(id => group.members.has(id)) else panic("each patch has a row")
        bands.push(Band { group, top, from: year, to: year })
      }
    }
  }

  Timeline { rows, bands }
}

fn groups_by_year(plan: Plan, animal: Animal) -> List<List<Group>> {
  List.filled_by(
    last_year + 1,
    year => links.groups(animal.woods(plan, year), plan.landscape.patches),
  )
}

// Trees only grow, so each group lies inside one of the next year's. Sorting by the last year's
// leaders, then by those of the year before and so on, puts every group's rows next to each other.
fn arrange(patch_count: Size, years: [List<Group>]) -> List<PatchId> {
  List.filled_by<PatchId>(patch_count, id => id).sorted_by(id => {
    years.reversed().map(groups => links.group_with(groups, id).leader)
  })
}
