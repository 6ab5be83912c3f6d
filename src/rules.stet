// The rules of the specification, as the claims state them. Nothing here calls the code that it
// judges.

import ./roads { JunctionId, Leg, Rig, Road, RoadId, Route }

pub type Roads = Map<RoadId, Road>

// The road joins the two junctions, is open, and bears the rig.
pub spec fn is_passable(road: Road, rig: Rig, from: JunctionId, to: JunctionId) -> Bool {
  (road.ends == (from, to) or road.ends == (to, from))
    and (road.condition is :open(limit) and rig.weight <= limit)
}

pub spec fn driving_time(road: Road, rig: Rig) -> Duration {
  if rig.is_loaded { road.loaded_time } else { road.empty_time }
}

spec fn is_drivable_leg(
  roads: Roads,
  leg: Leg,
  rig: Rig,
  from: JunctionId,
  leaves: Moment,
) -> Bool {
  roads.get(leg.road) is some(road)
    and leg.from == from
    and is_passable(road, rig, leg.from, leg.to)
    and leg.arrives == leaves + driving_time(road, rig)
}

// The route leads from one junction to the other without a gap, on roads that the rig may use, and
// allows each road its full time.
pub spec fn is_drivable(
  roads: Roads,
  route: Route,
  rig: Rig,
  from: JunctionId,
  to: JunctionId,
) -> Bool {
  legs = route.legs
  if legs.size == 0 { return from == to and route.arrives == route.leaves }

  is_drivable_leg(roads, legs[0], rig, from, route.leaves)
    and (every i in 1..legs.size {
      is_drivable_leg(roads, legs[i], rig, legs[i - 1].to, legs[i - 1].arrives)
    })
    and legs[legs.size - 1].to == to
    and legs[legs.size - 1].arrives == route.arrives
}
