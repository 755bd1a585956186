import ./landscape { Seed }
import ./model { Scatter }

test "in each year, the bands cover each group's rows and no others" (
  seed: Seed,
  attempts: Scatter,
  animal: Animal,
) {
  plan = model.scattered_plan(seed, attempts)
  timeline = of(plan, animal)
  for year in 0..=last_year {
    bands = timeline.bands.filter(band => band.from <= year <= band.to)
    shown = bands.map(band => timeline.rows[band.top..band.top + band.group.members.size].sorted())
    groups = links.groups(animal.woods(plan, year), plan.landscape.patches)
    expect shown.sorted() == groups.map(group => group.members)
  }
}
