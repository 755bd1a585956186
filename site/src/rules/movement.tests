import ./samples { at }

fn woods_of(names: Str, widest_gap: Size) -> Woods {
  cells = names.split(' ').list().map(name => at(name))
  Woods { is_wooded: grid.all_cells.map(cell => cells.has(cell)), widest_gap }
}

test "a gap can be crossed only if it's no wider than the animal's limit" {
  // There are two open cells between A1 and A4.
  expect Range(woods_of("A1 A4", 1), at("A1")).route_from(at("A4")) is none
  expect Range(woods_of("A1 A4", 2), at("A1")).route_from(at("A4")) == some([at("A4"), at("A1")])
}

test "a stepping stone makes two short gaps out of a long one" {
  route = Range(woods_of("A1 A3 A5", 1), at("A1")).route_from(at("A5"))
  expect route == some([at("A5"), at("A3"), at("A1")])
}

test "a route can't leave by one edge of the map and come back by another" {
  expect Range(woods_of("A32 B1", 3), at("A32")).route_from(at("B1")) is none
}

test "a route can't begin or end in the open" {
  expect Range(woods_of("A1", 3), at("A1")).route_from(at("A2")) is none
  expect Range(woods_of("A1", 3), at("A2")).route_from(at("A1")) is none
}
