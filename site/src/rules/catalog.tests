import ./samples { highland, quick_pioneers, valley_shade }

const catalog = starting_catalog()

test "a mix suits only the altitudes that all of its species do, ends included" {
  expect catalog.range(highland) == some((2450, 3200))
  expect catalog.misfit(highland, 2449) == some(:koso)
  expect catalog.misfit(highland, 2450) is none
  expect catalog.misfit(highland, 3200) is none
  expect catalog.misfit(highland, 3201) == some(:tid)
}

test "a mix of species that share no altitude has no range" {
  var changed = catalog
  changed.mixes[0] = Mix { name: "Odd", shares: [50, 0, 0, 0, 0, 0, 50] }
  expect changed.range(0) is none
}

test "the range that's shown is the one that's enforced" (mix: MixId, altitude: Altitude) {
  (lowest, highest) = catalog.range(mix) else panic("each starting mix has a range")
  expect (catalog.misfit(mix, altitude) is none) == (lowest <= altitude <= highest)
}

test "a canopy is the average of its trees, each of which stops at its full height" {
  expect catalog.canopy(valley_shade, 1800, 0) == 0
  expect catalog.canopy(valley_shade, 1800, 5) == (60 * 400 + 20 * 550 + 20 * 650) / 100
  expect catalog.canopy(quick_pioneers, 1800, 7) == (60 * 700 + 40 * 910) / 100
  expect catalog.canopy(quick_pioneers, 1800, 30) == 860
}

test "trees grow more slowly above 2,000 m" {
  expect catalog.canopy(quick_pioneers, 2000, 5) == 590
  expect catalog.canopy(quick_pioneers, 2600, 5) == 472
}

test "a canopy never shrinks" (mix: MixId, altitude: Altitude) {
  for year in 0..species.last_year {
    expect catalog.canopy(mix, altitude, year) <= catalog.canopy(mix, altitude, year + 1)
  }
}
