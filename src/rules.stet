// The rules of the specification, as the claims state them. Nothing here calls the code that it
// judges.

import ./fleet { Fleet, Shift, Truck, TruckId }
import ./forest { Forest, Site, StandId }
import ./orders { Delivery, Order, Trip }
import ./policy { Policy }
import ./queues { Visit }
import ./roads { JunctionId, Leg, Network, Rig, Road, RoadId, Route, Span, Warning }

pub type Roads = Map<RoadId, Road>

// The road joins the two junctions, is open, and bears the rig.
pub spec fn is_passable(road: Road, rig: Rig, from: JunctionId, to: JunctionId) -> Bool {
  (road.ends == (from, to) or road.ends == (to, from))
    and (road.condition is :open(limit) and rig.weight <= limit)
}

pub spec fn driving_time(road: Road, rig: Rig) -> Duration {
  if rig.is_loaded { road.loaded_time } else { road.empty_time }
}

spec fn is_drivable_leg(
  roads: Roads,
  leg: Leg,
  rig: Rig,
  from: JunctionId,
  leaves: Moment,
) -> Bool {
  roads.get(leg.road) is some(road)
    and leg.from == from
    and is_passable(road, rig, leg.from, leg.to)
    and leg.arrives == leaves + driving_time(road, rig)
}

// The route leads from one junction to the other without a gap, on roads that the rig may use, and
// allows each road its full time.
pub spec fn is_drivable(
  roads: Roads,
  route: Route,
  rig: Rig,
  from: JunctionId,
  to: JunctionId,
) -> Bool {
  legs = route.legs
  if legs.size == 0 { return from == to and route.arrives == route.leaves }

  is_drivable_leg(roads, legs[0], rig, from, route.leaves)
    and (every i in 1..legs.size {
      is_drivable_leg(roads, legs[i], rig, legs[i - 1].to, legs[i - 1].arrives)
    })
    and legs[legs.size - 1].to == to
    and legs[legs.size - 1].arrives == route.arrives
}

// The warning closes its road, or the rig is over its weight.
spec fn is_barred(rig: Rig, warning: Warning) -> Bool {
  match warning.condition {
    :closed => true
    :open(limit) => rig.weight > limit
  }
}

// No warning forbids the rig to be on the road until this time.
pub spec fn is_in_time(network: Network, road: RoadId, rig: Rig, until: Moment) -> Bool {
  if network.warnings.get(road) is some(warning) and is_barred(rig, warning) {
    until <= warning.starts
  }
}

// The rig clears each road that it's to be barred from, with the margin to spare.
pub spec fn keeps_warnings(network: Network, route: Route, rig: Rig, margin: Span) -> Bool {
  every leg in route.legs { is_in_time(network, leg.road, rig, leg.arrives + margin) }
}

pub spec fn is_allowed(
  network: Network,
  route: Route,
  rig: Rig,
  margin: Span,
  from: JunctionId,
  to: JunctionId,
) -> Bool {
  is_drivable(network.roads, route, rig, from, to) and keeps_warnings(network, route, rig, margin)
}

// No allowed route that leaves then or later gets there sooner. If none was found, there is none.
pub spec fn is_quickest(
  network: Network,
  found: Route?,
  rig: Rig,
  margin: Span,
  from: JunctionId,
  to: JunctionId,
  leaves: Moment,
) -> Bool {
  every other: Route {
    if other.leaves >= leaves and is_allowed(network, other, rig, margin, from, to) {
      found is some(route) and route.arrives <= other.arrives
    }
  }
}

pub spec fn is_under_way(truck: Truck, stand: StandId) -> Bool {
  truck.order is some(:fetch(trip)) and trip.stand == stand
}

// The order takes the truck from one stand to another, or keeps it on a trip that came of that.
pub spec fn stays_diverted(truck: Truck, order: Order) -> Bool {
  :fetch(trip) = order else return false
  if is_under_way(truck, trip.stand) { truck.is_diverted } else { truck.order is some(:fetch(_)) }
}

// The time that a trip to this stand has to leave spare, before each warning and the shift's end.
pub spec fn margin_for(policy: Policy, truck: Truck, stand: StandId) -> Span {
  if is_under_way(truck, stand) { 0s } else { policy.shift_margin }
}

pub spec fn when_empty(truck: Truck) -> Rig {
  Rig { weight: truck.weights.empty, is_loaded: false }
}

pub spec fn when_loaded(truck: Truck) -> Rig {
  weight = if truck.cargo is some(cargo) { cargo.gross } else { truck.weights.full }
  Rig { weight, is_loaded: true }
}

pub spec fn as_it_is(truck: Truck) -> Rig {
  if truck.cargo is none { when_empty(truck) } else { when_loaded(truck) }
}

// The truck isn't served before it gets there, and is allowed the machine's full time.
spec fn is_served(site: Site, route: Route, visit: Visit) -> Bool {
  visit.starts >= route.arrives and visit.ends == visit.starts + site.station.takes
}

// The truck takes its load to the mill, is unloaded, and goes home empty, however late that is.
pub spec fn is_way_by_mill(
  forest: Forest,
  truck: Truck,
  shift: Shift,
  delivery: Delivery,
  from: JunctionId,
  leaves: Moment,
  margin: Span,
) -> Bool {
  mill = forest.mill.junction
  delivery.to_mill.leaves == leaves
    and is_allowed(forest.network, delivery.to_mill, when_loaded(truck), margin, from, mill)
    and is_served(forest.mill, delivery.to_mill, delivery.unloading)
    and delivery.to_home.leaves == delivery.unloading.ends
    and is_allowed(forest.network, delivery.to_home, when_empty(truck), margin, mill, shift.home)
}

// The truck drives to the stand, is loaded, and goes home by the mill, however late that is.
pub spec fn is_way_by_stand(
  forest: Forest,
  truck: Truck,
  shift: Shift,
  trip: Trip,
  at: JunctionId,
  now: Moment,
  margin: Span,
) -> Bool {
  stand = forest.stands.get(trip.stand) else return false
  gate = stand.site.junction
  trip.to_stand.leaves == now
    and is_allowed(forest.network, trip.to_stand, when_empty(truck), margin, at, gate)
    and is_served(stand.site, trip.to_stand, trip.loading)
    and is_way_by_mill(forest, truck, shift, trip.delivery, gate, trip.loading.ends, margin)
}

// Both stretches clear each warning with the margin to spare.
pub spec fn is_safe_delivery(
  network: Network,
  truck: Truck,
  delivery: Delivery,
  margin: Span,
) -> Bool {
  keeps_warnings(network, delivery.to_mill, when_loaded(truck), margin)
    and keeps_warnings(network, delivery.to_home, when_empty(truck), margin)
}

pub spec fn is_safe_trip(network: Network, truck: Truck, trip: Trip, margin: Span) -> Bool {
  keeps_warnings(network, trip.to_stand, when_empty(truck), margin)
    and is_safe_delivery(network, truck, trip.delivery, margin)
}

// The order runs without a gap from here and now to the driver's home, on roads that bear the truck
// as it will then be loaded, and keeps every warning. If it's a trip, it ends within the shift.
pub spec fn is_sound_order(
  forest: Forest,
  truck: Truck,
  shift: Shift,
  order: Order,
  at: JunctionId,
  now: Moment,
) -> Bool {
  match order {
    :fetch(trip) => truck.cargo is none
      and is_way_by_stand(forest, truck, shift, trip, at, now, 0s)
      and trip.delivery.to_home.arrives <= shift.ends
    :deliver(delivery) => truck.cargo is not none
      and is_way_by_mill(forest, truck, shift, delivery, at, now, 0s)
      and delivery.to_home.arrives <= shift.ends
    :go_home(route) =>
      route.leaves == now and is_allowed(forest.network, route, as_it_is(truck), 0s, at, shift.home)
    :go_home_by_mill(delivery) =>
      truck.cargo is not none and is_way_by_mill(forest, truck, shift, delivery, at, now, 0s)
    :wait(_) => true
  }
}

// No trip is left standing for a driver who has gone, or whose shift it would outlast.
pub spec fn is_home_in_time(truck: Truck) -> Bool {
  match truck.order {
    some(:fetch(trip)) => truck.shift is some(shift) and trip.delivery.to_home.arrives <= shift.ends
    some(:deliver(delivery)) =>
      truck.shift is some(shift) and delivery.to_home.arrives <= shift.ends
    some(:go_home(_) | :go_home_by_mill(_) | :wait(_)) | none => true
  }
}

// The truck is waiting, or has been sent home.
pub spec fn is_idle(truck: Truck) -> Bool {
  truck.order is some(:wait(_) | :go_home(_) | :go_home_by_mill(_))
}

// The truck has no order, and holds nothing by the one that it had.
pub spec fn without_order(truck: Truck) -> Truck {
  Truck { weights: truck.weights, shift: truck.shift, cargo: truck.cargo }
}

// The truck has lost its trip. If that was a delivery, it's still expected at the mill as before.
pub spec fn without_trip(truck: Truck) -> Truck {
  :deliver(delivery) = truck.order else return without_order(truck)
  Truck { ..truck, order: :go_home_by_mill(delivery) }
}

pub spec fn promises(trucks: Fleet, stand: StandId) -> Int {
  trucks.values().count(truck => truck.order is some(:fetch(trip)) and trip.stand == stand)
}

pub spec fn loads_at(forest: Forest, stand: StandId) -> Int {
  if forest.stands.get(stand) is some(harvest) { harvest.loads_left } else { 0 }
}

// One stand now has this many loads, and the others have what they had.
pub spec fn sets_loads(before: Forest, after: Forest, stand: StandId, loads: Int) -> Bool {
  every other: StandId {
    loads_at(after, other) == if other == stand { loads } else { loads_at(before, other) }
  }
}

spec fn is_clear(network: Network, route: Route, rig: Rig) -> Bool {
  keeps_warnings(network, route, rig, 0s) and every leg in route.legs {
    network.roads.get(leg.road)?.condition is some(:open(limit)) and rig.weight <= limit
  }
}

// Every road of the order that the truck already has is open, and bears it as it will then be
// loaded, for as long as it's expected to be there.
spec fn may_carry_on(network: Network, truck: Truck) -> Bool {
  match truck.order {
    some(:fetch(trip)) => is_clear(network, trip.to_stand, when_empty(truck))
      and is_clear(network, trip.delivery.to_mill, when_loaded(truck))
      and is_clear(network, trip.delivery.to_home, when_empty(truck))
    some(:deliver(delivery) | :go_home_by_mill(delivery)) => is_clear(
      network,
      delivery.to_mill,
      when_loaded(truck),
    ) and is_clear(network, delivery.to_home, when_empty(truck))
    some(:go_home(route)) => is_clear(network, route, as_it_is(truck))
    some(:wait(_)) | none => true
  }
}

// The list has every truck that's waiting, and every one whose order can no longer be driven.
pub spec fn calls_enough(network: Network, trucks: Fleet, listed: [TruckId]) -> Bool {
  every id, truck in trucks {
    listed.has(id) or (truck.order is not some(:wait(_)) and may_carry_on(network, truck))
  }
}

// One road now has this warning, or none, and the others have what they had.
pub spec fn sets_warning(before: Network, after: Network, id: RoadId, warning: Warning?) -> Bool {
  every other: RoadId {
    after.warnings.get(other) == if other == id { warning } else { before.warnings.get(other) }
  }
}

pub spec fn keeps_others(before: Fleet, after: Fleet, id: TruckId) -> Bool {
  every other: TruckId { other == id or after.get(other) == before.get(other) }
}

// Where a truck stands in line for a stand's loads. Those that are there come before those on the
// road.
pub spec fn rank_at(truck: Truck, stand: StandId) -> (Bool, Moment, Int)? {
  :fetch(trip) = truck.order else return none
  if trip.stand != stand { return none }
  tickets = try truck.tickets
  if trip.to_stand.legs.size > 0 { return (true, trip.loading.arrives, tickets.road) }
  (false, trip.loading.arrives, tickets.gate)
}

// Each listed truck had a promise at the stand, and none that was behind it has kept one.
pub spec fn are_last_in_line(
  before: Fleet,
  after: Fleet,
  stand: StandId,
  listed: [TruckId],
) -> Bool {
  every id in listed {
    before.get(id) is some(loser)
      and rank_at(loser, stand) is some(lost)
      and every _, keeper in after {
        if rank_at(keeper, stand) is some(kept) { kept <= lost }
      }
  }
}

spec fn is_unbeaten(
  forest: Forest,
  route: Route,
  rig: Rig,
  margin: Span,
  from: JunctionId,
  to: JunctionId,
) -> Bool {
  is_quickest(forest.network, route, rig, margin, from, to, route.leaves)
}

pub spec fn is_quickest_delivery(
  forest: Forest,
  truck: Truck,
  shift: Shift,
  delivery: Delivery,
  from: JunctionId,
  margin: Span,
) -> Bool {
  mill = forest.mill.junction
  is_unbeaten(forest, delivery.to_mill, when_loaded(truck), margin, from, mill)
    and is_unbeaten(forest, delivery.to_home, when_empty(truck), margin, mill, shift.home)
}

pub spec fn is_quickest_trip(
  forest: Forest,
  truck: Truck,
  shift: Shift,
  trip: Trip,
  at: JunctionId,
  margin: Span,
) -> Bool {
  forest.stands.get(trip.stand) is some(stand)
    and is_unbeaten(forest, trip.to_stand, when_empty(truck), margin, at, stand.site.junction)
    and is_quickest_delivery(forest, truck, shift, trip.delivery, stand.site.junction, margin)
}

// Each stretch of the order is as quick as any that the truck may drive. A trip or a delivery that
// keeps the margin before each warning is only set against roads that keep it too.
pub spec fn takes_quickest_roads(
  forest: Forest,
  policy: Policy,
  truck: Truck,
  shift: Shift,
  order: Order,
  at: JunctionId,
) -> Bool {
  margin = policy.shift_margin
  match order {
    :fetch(trip) => {
      kept = if is_safe_trip(forest.network, truck, trip, margin) { margin } else { 0s }
      is_quickest_trip(forest, truck, shift, trip, at, kept)
    }
    :deliver(delivery) => {
      kept = if is_safe_delivery(forest.network, truck, delivery, margin) { margin } else { 0s }
      is_quickest_delivery(forest, truck, shift, delivery, at, kept)
    }
    :go_home_by_mill(delivery) => is_quickest_delivery(forest, truck, shift, delivery, at, 0s)
    :go_home(route) => is_unbeaten(forest, route, as_it_is(truck), 0s, at, shift.home)
    :wait(_) => true
  }
}

pub spec fn is_on_map(roads: Roads, junction: JunctionId) -> Bool {
  any _, road in roads { road.ends.0 == junction or road.ends.1 == junction }
}
