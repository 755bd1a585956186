import ./catalog { Mix, starting_catalog }
import ./samples { at, two_seasons }
import ./species { Species }

// Its first mix is half Wanza and half Girar, which grow this many centimeters a year.
fn growing(wanza: species.Growth, girar: species.Growth) -> Catalog {
  var entered = starting_catalog()
  entered.mixes[0] = Mix { name: "Halves", shares: [50, 50, 0, 0, 0, 0, 0] }
  entered.profiles[Int(Species.wanza)].growth = wanza
  entered.profiles[Int(Species.girar)].growth = girar
  entered
}

test "trees that are just the animal's height are tall enough" {
  expect Animal.bushbuck.years_to_serve(growing(199, 201), 0, 2000) == 1
  expect Animal.bushbuck.years_to_serve(growing(199, 200), 0, 2000) == 2
}

test "the cold counts whole steps of 30 m" {
  expect Animal.bushbuck.years_to_serve(growing(200, 200), 0, 2029) == 1
  expect Animal.bushbuck.years_to_serve(growing(200, 200), 0, 2030) == 2
}

test "each species is rounded down before the average is taken, which can cost a year" {
  // At 99%, these are 198.99 and 201.96 cm after a year. Unrounded, their average is over 2 m.
  expect growing(201, 204).canopy(0, 2030, 1) == 199
  expect Animal.bushbuck.years_to_serve(growing(201, 204), 0, 2030) == 2
}

test "the last year counts, and nothing after it" {
  expect Animal.bushbuck.years_to_serve(growing(7, 7), 0, 2120) == 30  // At 96%, they reach 201 cm.
  expect Animal.bushbuck.years_to_serve(growing(7, 7), 0, 2150) is none  // At 95%, 199 cm.
}

test "a later season puts the first year back, and plans still end at year 30" {
  slow = growing(7, 7)  // It takes 29 years to reach 2 m.
  years =
    [0, 1, 2].map(season => Animal.bushbuck.first_use(slow, Planting { mix: 0, season }, 2000))
  expect years == [some(29), some(30), none]
}

test "nothing grows in a cell before its season" {
  expect [2, 3, 4].map(year => canopy(two_seasons(), at("K13"), year)) == [none, some(0), some(91)]
}
