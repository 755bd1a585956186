// The patches' names, and the routes that the chosen animal takes between them.
import ../rules/grid { Cell }
import ../rules/links { Group }
import ../state/outlook
import ./hexes { center }
import ./labels

pub view Routes() {
  for group in outlook.linked_groups key group.leader { <GroupRoutes group={group}/> }
}

view GroupRoutes(group: Group) {
  live routes = links.routes(outlook.woods, outlook.patches, group)
  live hops = distinct_hops(@routes)

  <g class="group-{group.leader}">
    <path class="casing" d={segments(@hops)}/>
    <path class="walk" d={segments(@hops.filter(((from, to)) => not is_leap(from, to)))}/>
    <path class="leap" d={segments(@hops.filter(((from, to)) => is_leap(from, to)))}/>
    if @routes.max_by(route => route.size) is some(longest) {
      <Traveler key={hexes.through(longest)} route={longest}/>
    }
  </g>
}

fn is_leap(from: Cell, to: Cell) -> Bool { grid.distance(from, to) > 1 }

// Routes merge on their way to the leader, and a dashed line that's drawn twice would look solid.
fn distinct_hops(routes: [List<Cell>]) -> List<(Cell, Cell)> {
  var hops = List<(Cell, Cell)>()
  for route in routes {
    for i in 1..route.size {
      if not hops.has((route[i - 1], route[i])) { hops.push((route[i - 1], route[i])) }
    }
  }

  hops
}

fn segments(hops: [(Cell, Cell)]) -> Text {
  hops.map(((from, to)) => hexes.through([from, to])).join("")
}

// The animal itself, which hops to and fro along a route.
view Traveler(route: [Cell]) {
  var hops = 0
  live round_trip = route + route[1..route.size - 1].reversed()
  live at = center(@round_trip[@hops % @round_trip.size])

  task hop {
    loop {
      await sleep(900ms)
      @hops += 1
    }
  }

  <g class="traveler" style.translate="{@at.x}px {@at.y}px">
    <circle r="13"/>
    <image href="/animals/{outlook.animal.name}.svg" x="-11" y="-11" width="22" height="22"/>
  </g>
}

pub view PatchLabels() {
  for id, patch in outlook.patches key id {
    group = links.group_with(outlook.groups, id)
    (at, width) = (labels.names[id].at, labels.name_width(patch))
    <g
      class="patch group-{group.leader}"
      class.linked={group.is_linked()}
      transform="translate({at.x} {at.y})"
    >
      <rect x={-width / 2} y="-9" width={width} height="18" rx="9"/>
      <text y="4">{patch.name}</text>
    </g>
  }
}
