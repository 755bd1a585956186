// How the patches join up over the years, laid out as a chart with a row for each patch.
import ./animals { Animal }
import ./grid { Cell }
import ./links { Group, PatchId, are_linked }
import ./plan { Plan, Planting }
import ./species { Year, last_year }
import ./movement

// A group, and the years in which it has just these members. It fills the rows from `top` down.
pub data Band { group: Group, top: Size, from: Year, to: Year }

pub data Timeline { rows: List<PatchId>, bands: List<Band> }

pub fn of(plan: Plan, animal: Animal) -> Timeline {
  // A band is never drawn over a year in which its patches aren't a group.
  claim every band in result.bands {
    every year in band.from..=band.to { is_group_in(plan, animal, year, band.group) }
  }

  // Each year's groups are all drawn, and no group has two bands.
  claim every year: Year {
    covers(result.bands, links.groups(animal.woods(plan, year), plan.landscape.patches), year)
  }

  claim has_no_repeats(result.bands)

  years = groups_by_year(plan, animal)
  rows = arrange(plan.landscape.patches.size, years)
  var bands = List<Band>()
  for year, groups in years {
    invariant has_no_repeats(bands) and have_true_ends(plan, animal, bands, year)
    invariant every past in 0..year { covers(bands, years[past], past) }

    for at, group in groups {
      invariant has_no_repeats(bands) and have_true_ends(plan, animal, bands, year)
      invariant every past in 0..year { covers(bands, years[past], past) }
      invariant covers(bands, groups[..at], year)

      if bands.find_where(band => band.group == group) is some(known) {
        bands[known].to = year
      } else {
        top = rows.find_where(id => group.members.has(id)) else panic("each patch has a row")
        bands.push(Band { group, top, from: year, to: year })
      }
    }
  }

  // Patches that are a group in two years are one in all the years between.
  prove every band in bands {
    every year in band.from..=band.to { is_group_in(plan, animal, year, band.group) }
  } by {
    links_are_never_lost(plan, animal, band.from, year)
    links_are_never_lost(plan, animal, year, band.to)
  }

  Timeline { rows, bands }
}

spec fn is_group_in(plan: Plan, animal: Animal, year: Year, group: Group) -> Bool {
  links.is_whole_group(animal.woods(plan, year), plan.landscape.patches, group)
}

spec fn covers(bands: [Band], groups: [Group], year: Int) -> Bool {
  every group in groups {
    any band in bands { band.group == group and band.from <= year <= band.to }
  }
}

spec fn has_no_repeats(bands: [Band]) -> Bool {
  every later in 0..bands.size {
    every earlier in 0..later { bands[earlier].group != bands[later].group }
  }
}

spec fn have_true_ends(plan: Plan, animal: Animal, bands: [Band], now: Int) -> Bool {
  every band in bands {
    band.from <= band.to <= now
      and is_group_in(plan, animal, band.from, band.group)
      and is_group_in(plan, animal, band.to, band.group)
  }
}

fn groups_by_year(plan: Plan, animal: Animal) -> List<List<Group>> {
  List.filled_by(
    last_year + 1,
    year => links.groups(animal.woods(plan, year), plan.landscape.patches),
  )
}

pub proof fn links_are_never_lost(plan: Plan, animal: Animal, early: Year, late: Year) {
  require early <= late

  patches = plan.landscape.patches
  (young, grown) = (animal.woods(plan, early), animal.woods(plan, late))
  claim every a: Int {
    every b: Int {
      if are_linked(young, patches, a, b) { are_linked(grown, patches, a, b) }
    }
  } by {
    movement.travel_survives_growth(young, grown, patches[a].heart, patches[b].heart)
  }

  prove every cell: Cell {
    if young.is_wooded[cell] { grown.is_wooded[cell] }
  } by {
    if plan.plantings[cell] is some(Planting { mix, season }) and season <= early {
      altitude = plan.landscape.altitude(cell)
      plan.catalog.canopies_only_grow(mix, altitude, altitude, early - season, late - season)
    }
  }
}

// Trees only grow, so each group lies inside one of the next year's. Sorting by the last year's
// leaders, then by those of the year before and so on, puts every group's rows next to each other.
fn arrange(patch_count: Size, years: [List<Group>]) -> List<PatchId> {
  List.filled_by<PatchId>(patch_count, id => id).sorted_by(id => {
    years.reversed().map(groups => links.group_with(groups, id).leader)
  })
}
