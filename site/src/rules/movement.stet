// Where an animal can get to. It walks through wooded cells, and can cross a short gap between two.
import ./grid { Cell, cell_count, distance }

// The map as one animal sees it. `widest_gap` is how many open cells it will cross at a time.
pub data Woods { is_wooded: List<Bool>, widest_gap: Size } where is_wooded.size == cell_count

pub spec fn can_hop(woods: Woods, from: Cell, to: Cell) -> Bool {
  woods.is_wooded[from] and woods.is_wooded[to] and distance(from, to) - 1 <= woods.widest_gap
}

// A route lists the cells that the animal stops in.
pub spec fn is_route(woods: Woods, route: [Cell], from: Cell, to: Cell) -> Bool {
  route.size > 0
    and route[0] == from
    and route[route.size - 1] == to
    and woods.is_wooded[from]
    and every i in 1..route.size { can_hop(woods, route[i - 1], route[i]) }
}

// Unlike a list in the code, this can be of any length, so any two can be joined.
pub spec data Journey { stops: [Cell] }

pub spec fn can_travel(woods: Woods, from: Cell, to: Cell) -> Bool {
  any journey: Journey { is_route(woods, journey.stops, from, to) }
}

// Says which cell to hop to next on the way home, and how many hops are left.
data Signpost { next: Cell, hops: Size }

spec fn leads_home(woods: Woods, home: Cell, signposts: [Signpost?]) -> Bool {
  signposts.size == cell_count and every cell: Cell {
    if signposts[cell] is some(post) {
      woods.is_wooded[cell]
        and if post.hops == 0 {
          cell == home
        } else {
          can_hop(woods, cell, post.next)
            and signposts[post.next] is some(next)
            and next.hops == post.hops - 1
        }
    }
  }
}

spec fn is_explored(woods: Woods, signposts: [Signpost?], cell: Cell) -> Bool {
  every other: Cell {
    if can_hop(woods, other, cell) { signposts[other] is not none }
  }
}

// All the cells from which the animal can get home.
pub type Range { pub readonly woods: Woods, pub readonly home: Cell, signposts: List<Signpost?> }
  claim leads_home(@woods, @home, @signposts)
  claim if @woods.is_wooded[@home] { @signposts[@home] is not none }
  claim every cell: Cell {
    if @signposts[cell] is not none { is_explored(@woods, @signposts, cell) }
  }

// Searches outward from home, so each route has as few hops as it can.
pub fn Range.new(take woods: Woods, home: Cell) -> Range {
  claim result.woods == old woods and result.home == home

  var signposts = List.filled<Signpost?>(cell_count, none)
  var queue = List<Cell>(), done = 0
  if woods.is_wooded[home] {
    signposts[home] = Signpost { next: home, hops: 0 }
    queue.push(home)
  }

  while done < queue.size {
    // The queue has the cells with signposts, and those that are done have been explored.
    invariant 0 <= done <= queue.size and leads_home(woods, home, signposts)
    invariant if woods.is_wooded[home] { signposts[home] is not none }
    invariant every cell: Cell { (signposts[cell] is not none) == queue.has(cell) }
    invariant every i in 0..done { is_explored(woods, signposts, queue[i]) }

    cell = queue[done]
    hops = (signposts[cell] else panic("a cell gets its signpost as it joins the queue")).hops + 1
    nearby = grid.cells_within(cell, woods.widest_gap + 1)
    for at, near in nearby {
      invariant done < queue.size and queue[done] == cell and leads_home(woods, home, signposts)
      invariant signposts[cell] is some(post) and post.hops == hops - 1
      invariant every i in 0..at {
        if woods.is_wooded[nearby[i]] { signposts[nearby[i]] is not none }
      }

      proof grid.distance_is_the_same_both_ways(cell, near)
      if woods.is_wooded[near] and signposts[near] is none {
        signposts[near] = Signpost { next: cell, hops }
        queue.push(near)
      }
    }

    done += 1
  }

  Range { woods, home, signposts }
}

// Finds the same cells as `new`, by routes that are better to draw. It walks through all the
// woodland that it has reached before it crosses a gap, and then it takes the narrowest. So each
// piece of woodland is entered just once.
pub fn Range.by_narrowest_gaps(take woods: Woods, home: Cell) -> Range {
  claim result.woods == old woods and result.home == home

  var signposts = List.filled<Signpost?>(cell_count, none)
  var queue = List<Cell>()
  if woods.is_wooded[home] {
    signposts[home] = Signpost { next: home, hops: 0 }
    queue.push(home)
  }

  // For each width of gap, how many cells of the queue have nothing new that near.
  var done = List.filled<Size>(woods.widest_gap + 1, 0)
  while done.find_where(count => count < queue.size) is some(gap) {
    invariant done.size == woods.widest_gap + 1 and done[woods.widest_gap] <= queue.size
    invariant every cell: Cell { (signposts[cell] is not none) == queue.has(cell) }
    invariant every i in 0..done[woods.widest_gap] { is_explored(woods, signposts, queue[i]) }

    cell = queue[done[gap]]
    nearby = grid.cells_within(cell, gap + 1)
    if nearby.first_where(near => woods.is_wooded[near] and signposts[near] is none) is some(near) {
      proof grid.distance_is_the_same_both_ways(cell, near)
      post = signposts[cell] else panic("a cell gets its signpost as it joins the queue")
      signposts[near] = Signpost { next: cell, hops: post.hops + 1 }
      queue.push(near)
    } else {
      prove if gap == woods.widest_gap { is_explored(woods, signposts, cell) }
      done[gap] += 1
    }
  }

  Range { woods, home, signposts }
}

// The way home from a cell, if there is one.
pub fn Range.route_from(self, start: Cell) -> List<Cell>? {
  claim match result {
    some(route) => is_route(@woods, route, start, @home)
    none => not can_travel(@woods, start, @home)
  }

  claim (result is not none) == can_travel(@woods, start, @home)

  prove every way: Journey {
    if is_route(@woods, way.stops, start, @home) { @signposts[start] is not none }
  } by {
    routes_have_signposts(self, way, start)
  }

  var post = try @signposts[start]
  var route: List<Cell> = [start]
  while post.hops > 0 {
    invariant route.size > 0 and @signposts[route[route.size - 1]] == post

    route.push(post.next)
    post = @signposts[post.next] else panic("each signpost points to another")
  }

  route
}

// Whether there's a way home from a cell.
pub fn Range.has(self, cell: Cell) -> Bool {
  claim result == can_travel(@woods, cell, @home)

  proof signposts_show_a_way(self, cell)
  prove every way: Journey {
    if is_route(@woods, way.stops, cell, @home) { @signposts[cell] is not none }
  } by {
    routes_have_signposts(self, way, cell)
  }

  @signposts[cell] is not none
}

proof fn signposts_show_a_way(range: Range, start: Cell) {
  decreases range.signposts[start]?.hops else 0
  claim if range.signposts[start] is not none { can_travel(range.woods, start, range.home) }

  post = range.signposts[start] else return
  if post.hops == 0 {
    a_route_is_a_way(range.woods, Journey { stops: [start] }, start, range.home)
  } else {
    signposts_show_a_way(range, post.next)
    a_route_is_a_way(range.woods, Journey { stops: [start, post.next] }, start, post.next)
    travel_joins_up(range.woods, start, post.next, range.home)
  }
}

// The search misses nothing, since every stop on any route home has a signpost.
proof fn routes_have_signposts(range: Range, way: Journey, start: Cell) {
  require is_route(range.woods, way.stops, start, range.home)
  decreases way.stops.size
  claim range.signposts[start] is not none

  if way.stops.size > 1 {
    routes_have_signposts(range, Journey { stops: way.stops[1..] }, way.stops[1])
  }
}

pub proof fn a_route_is_a_way(woods: Woods, journey: Journey, from: Cell, to: Cell) {
  require is_route(woods, journey.stops, from, to)
  claim can_travel(woods, from, to)
}

// A way there is also a way back.
pub proof fn travel_goes_both_ways(woods: Woods, from: Cell, to: Cell) {
  require can_travel(woods, from, to)
  claim can_travel(woods, to, from)

  prove every way: Journey {
    if is_route(woods, way.stops, from, to) { can_travel(woods, to, from) }
  } by {
    a_route_is_a_way(woods, Journey { stops: way.stops.reversed() }, to, from)
  }
}

pub proof fn travel_joins_up(woods: Woods, from: Cell, via: Cell, to: Cell) {
  require can_travel(woods, from, via) and can_travel(woods, via, to)
  claim can_travel(woods, from, to)

  prove every first: Journey {
    every second: Journey {
      if is_route(woods, first.stops, from, via) and is_route(woods, second.stops, via, to) {
        can_travel(woods, from, to)
      }
    }
  } by {
    a_route_is_a_way(woods, Journey { stops: first.stops + second.stops[1..] }, from, to)
  }
}

// More woodland never closes a way.
pub proof fn travel_survives_growth(young: Woods, grown: Woods, from: Cell, to: Cell) {
  require young.widest_gap == grown.widest_gap
  require every cell: Cell {
    if young.is_wooded[cell] { grown.is_wooded[cell] }
  }

  claim if can_travel(young, from, to) { can_travel(grown, from, to) }

  // The same route still serves.
  prove every way: Journey {
    if is_route(young, way.stops, from, to) { can_travel(grown, from, to) }
  } by {
    a_route_is_a_way(grown, way, from, to)
  }
}
