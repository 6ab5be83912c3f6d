// Why the search finds the quickest routes. Once no road offers a short cut, no route can beat the
// times that it found.

part of roads

// No route from the root reaches the end of its first `count` legs sooner than the search did.
proof fn no_quicker_way_out(
  ways: Ways,
  route: Route,
  end: JunctionId,
  departure: Departure,
  count: Int,
) {
  require ways.departure is none or ways.departure == departure
  require is_allowed(ways.network, route, ways.rig, departure.margin, ways.root, end)
  require route.leaves >= departure.leaves, 1 <= count <= route.legs.size

  spec leg = route.legs[count - 1]
  claim ways.quickest.get(leg.to) is some(time) and route.leaves + time <= leg.arrives

  decreases count

  if count > 1 { no_quicker_way_out(ways, route, end, departure, count - 1) }
}

// No route to the root drives its legs from `first` on in less time than the search found.
proof fn no_quicker_way_in(ways: Ways, route: Route, start: JunctionId, first: Int) {
  require ways.departure is none
  require is_drivable(ways.network.roads, route, ways.rig, start, ways.root),
    0 <= first < route.legs.size

  spec leaves = if first == 0 { route.leaves } else { route.legs[first - 1].arrives }
  claim ways.quickest.get(route.legs[first].from) is some(time) and leaves + time <= route.arrives

  decreases route.legs.size - first

  if first + 1 < route.legs.size { no_quicker_way_in(ways, route, start, first + 1) }
}

proof fn takes_at_least(ways: Ways, junction: JunctionId, departure: Departure) {
  require ways.departure is none or ways.departure == departure

  claim every route: Route {
    if route.leaves >= departure.leaves
        and is_allowed(ways.network, route, ways.rig, departure.margin, ways.root, junction) {
      ways.quickest.get(junction) is some(time) and route.leaves + time <= route.arrives
    }
  } by {
    if route.legs.size > 0 {
      no_quicker_way_out(ways, route, junction, departure, route.legs.size)
    }
  }

  claim every route: Route {
    if ways.departure is none
        and is_drivable(ways.network.roads, route, ways.rig, junction, ways.root) {
      ways.quickest.get(junction) is some(time) and route.leaves + time <= route.arrives
    }
  } by {
    if route.legs.size > 0 { no_quicker_way_in(ways, route, junction, 0) }
  }
}

// The route leads out from the root by the search's own hops.
spec fn is_branch(ways: Ways, route: Route) -> Bool {
  every i, leg in route.legs {
    leg.to != ways.root
      and ways.toward_root.get(leg.to) is some(hop)
      and hop.road == leg.road
      and hop.to == (if i == 0 { ways.root } else { route.legs[i - 1].to })
      and leg.arrives == (if i == 0 { route.leaves } else { route.legs[i - 1].arrives }) + hop.takes
  }
}

// Such a route reaches each junction by the time that the search did.
proof fn is_on_schedule(ways: Ways, route: Route, index: Int) {
  require is_branch(ways, route), 0 <= index < route.legs.size

  spec leg = route.legs[index]
  claim ways.quickest.get(leg.to) is some(time) and leg.arrives <= route.leaves + time

  decreases index

  if index > 0 { is_on_schedule(ways, route, index - 1) }
}

// So it keeps the warnings if the search did.
proof fn keeps_them_too(ways: Ways, route: Route, departure: Departure) {
  require is_branch(ways, route), route.leaves == departure.leaves

  claim if ways.departure == departure {
    keeps_warnings(ways.network, route, ways.rig, departure.margin)
  }

  prove every i, leg in route.legs {
    if ways.departure == departure {
      is_in_time(ways.network, leg.road, ways.rig, leg.arrives + departure.margin)
    }
  } by {
    is_on_schedule(ways, route, i)
  }
}
