// Which roads a truck may drive, and which route is the quickest. Nothing here calls the code that
// it judges.

import ../roads { JunctionId, Leg, Network, Rig, Road, RoadId, Route, Span, Warning }

pub type Roads = Map<RoadId, Road>

pub spec fn is_on_map(roads: Roads, junction: JunctionId) -> Bool {
  any _, road in roads { road.ends.0 == junction or road.ends.1 == junction }
}

// The road joins the two junctions, is open, and bears the rig.
pub spec fn is_passable(road: Road, rig: Rig, from: JunctionId, to: JunctionId) -> Bool {
  (road.ends == (from, to) or road.ends == (to, from))
    and (road.condition is :open(limit) and rig.weight <= limit)
}

pub spec fn driving_time(road: Road, rig: Rig) -> Duration {
  if rig.is_loaded { road.loaded_time } else { road.empty_time }
}

spec fn is_drivable_leg(
  roads: Roads,
  leg: Leg,
  rig: Rig,
  from: JunctionId,
  leaves: Moment,
) -> Bool {
  roads.get(leg.road) is some(road)
    and leg.from == from
    and is_passable(road, rig, leg.from, leg.to)
    and leg.arrives == leaves + driving_time(road, rig)
}

// The route leads from one junction to the other without a gap, on roads that the rig may use, and
// allows each road its full time.
pub spec fn is_drivable(
  roads: Roads,
  route: Route,
  rig: Rig,
  from: JunctionId,
  to: JunctionId,
) -> Bool {
  legs = route.legs
  if legs.size == 0 { return from == to and route.arrives == route.leaves }

  is_drivable_leg(roads, legs[0], rig, from, route.leaves)
    and (every i in 1..legs.size {
      is_drivable_leg(roads, legs[i], rig, legs[i - 1].to, legs[i - 1].arrives)
    })
    and legs[legs.size - 1].to == to
    and legs[legs.size - 1].arrives == route.arrives
}

// The warning closes its road, or the rig is over its weight.
spec fn is_barred(rig: Rig, warning: Warning) -> Bool {
  match warning.condition {
    :closed => true
    :open(limit) => rig.weight > limit
  }
}

// No warning forbids the rig to be on the road until this time.
pub spec fn is_in_time(network: Network, road: RoadId, rig: Rig, until: Moment) -> Bool {
  if network.warnings.get(road) is some(warning) and is_barred(rig, warning) {
    until <= warning.starts
  }
}

// The rig clears each road that it's to be barred from, with the margin to spare.
pub spec fn keeps_warnings(network: Network, route: Route, rig: Rig, margin: Span) -> Bool {
  every leg in route.legs { is_in_time(network, leg.road, rig, leg.arrives + margin) }
}

pub spec fn is_allowed(
  network: Network,
  route: Route,
  rig: Rig,
  margin: Span,
  from: JunctionId,
  to: JunctionId,
) -> Bool {
  is_drivable(network.roads, route, rig, from, to) and keeps_warnings(network, route, rig, margin)
}

// No allowed route that leaves then or later gets there sooner. If none was found, there is none.
pub spec fn is_quickest(
  network: Network,
  found: Route?,
  rig: Rig,
  margin: Span,
  from: JunctionId,
  to: JunctionId,
  leaves: Moment,
) -> Bool {
  every other: Route {
    if other.leaves >= leaves and is_allowed(network, other, rig, margin, from, to) {
      found is some(route) and route.arrives <= other.arrives
    }
  }
}
