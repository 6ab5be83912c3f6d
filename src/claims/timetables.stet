// What a whole order has to be, from the truck's junction to its driver's home. Nothing here calls
// the code that it judges.

import ../fleet { Shift, Truck }
import ../forest { Forest, Site }
import ../orders { Delivery, Order, Trip }
import ../policy { Policy }
import ../queues { Visit }
import ../roads { JunctionId, Network, Rig, Route, Span }
import ./routes { is_allowed, is_quickest, keeps_warnings }

pub spec fn when_empty(truck: Truck) -> Rig {
  Rig { weight: truck.weights.empty, is_loaded: false }
}

pub spec fn when_loaded(truck: Truck) -> Rig {
  weight = if truck.cargo is some(cargo) { cargo.gross } else { truck.weights.full }
  Rig { weight, is_loaded: true }
}

pub spec fn as_it_is(truck: Truck) -> Rig {
  if truck.cargo is none { when_empty(truck) } else { when_loaded(truck) }
}

// The truck isn't served before it gets there, and is allowed the machine's full time.
spec fn is_served(site: Site, route: Route, visit: Visit) -> Bool {
  visit.starts >= route.arrives and visit.ends == visit.starts + site.station.takes
}

// The truck takes its load to the mill, is unloaded, and goes home empty, however late that is.
pub spec fn is_way_by_mill(
  forest: Forest,
  truck: Truck,
  shift: Shift,
  delivery: Delivery,
  from: JunctionId,
  leaves: Moment,
  margin: Span,
) -> Bool {
  mill = forest.mill.junction
  delivery.to_mill.leaves == leaves
    and is_allowed(forest.network, delivery.to_mill, when_loaded(truck), margin, from, mill)
    and is_served(forest.mill, delivery.to_mill, delivery.unloading)
    and delivery.to_home.leaves == delivery.unloading.ends
    and is_allowed(forest.network, delivery.to_home, when_empty(truck), margin, mill, shift.home)
}

// The truck drives to the stand, is loaded, and goes home by the mill, however late that is.
pub spec fn is_way_by_stand(
  forest: Forest,
  truck: Truck,
  shift: Shift,
  trip: Trip,
  at: JunctionId,
  now: Moment,
  margin: Span,
) -> Bool {
  stand = forest.stands.get(trip.stand) else return false
  gate = stand.site.junction
  trip.to_stand.leaves == now
    and is_allowed(forest.network, trip.to_stand, when_empty(truck), margin, at, gate)
    and is_served(stand.site, trip.to_stand, trip.loading)
    and is_way_by_mill(forest, truck, shift, trip.delivery, gate, trip.loading.ends, margin)
}

// The order runs without a gap from here and now to the driver's home, on roads that bear the truck
// as it will then be loaded, and keeps every warning. If it's a trip, it ends within the shift.
pub spec fn is_sound_order(
  forest: Forest,
  truck: Truck,
  shift: Shift,
  order: Order,
  at: JunctionId,
  now: Moment,
) -> Bool {
  match order {
    :fetch(trip) => truck.cargo is none
      and is_way_by_stand(forest, truck, shift, trip, at, now, 0s)
      and trip.delivery.to_home.arrives <= shift.ends
    :deliver(delivery) => truck.cargo is not none
      and is_way_by_mill(forest, truck, shift, delivery, at, now, 0s)
      and delivery.to_home.arrives <= shift.ends
    :go_home(route) =>
      route.leaves == now and is_allowed(forest.network, route, as_it_is(truck), 0s, at, shift.home)
    :go_home_by_mill(delivery) =>
      truck.cargo is not none and is_way_by_mill(forest, truck, shift, delivery, at, now, 0s)
    :wait(_) => true
  }
}

// Both stretches clear each warning with the margin to spare.
pub spec fn is_safe_delivery(
  network: Network,
  truck: Truck,
  delivery: Delivery,
  margin: Span,
) -> Bool {
  keeps_warnings(network, delivery.to_mill, when_loaded(truck), margin)
    and keeps_warnings(network, delivery.to_home, when_empty(truck), margin)
}

pub spec fn is_safe_trip(network: Network, truck: Truck, trip: Trip, margin: Span) -> Bool {
  keeps_warnings(network, trip.to_stand, when_empty(truck), margin)
    and is_safe_delivery(network, truck, trip.delivery, margin)
}

spec fn is_unbeaten(
  forest: Forest,
  route: Route,
  rig: Rig,
  margin: Span,
  from: JunctionId,
  to: JunctionId,
) -> Bool {
  is_quickest(forest.network, route, rig, margin, from, to, route.leaves)
}

pub spec fn is_quickest_delivery(
  forest: Forest,
  truck: Truck,
  shift: Shift,
  delivery: Delivery,
  from: JunctionId,
  margin: Span,
) -> Bool {
  mill = forest.mill.junction
  is_unbeaten(forest, delivery.to_mill, when_loaded(truck), margin, from, mill)
    and is_unbeaten(forest, delivery.to_home, when_empty(truck), margin, mill, shift.home)
}

pub spec fn is_quickest_trip(
  forest: Forest,
  truck: Truck,
  shift: Shift,
  trip: Trip,
  at: JunctionId,
  margin: Span,
) -> Bool {
  forest.stands.get(trip.stand) is some(stand)
    and is_unbeaten(forest, trip.to_stand, when_empty(truck), margin, at, stand.site.junction)
    and is_quickest_delivery(forest, truck, shift, trip.delivery, stand.site.junction, margin)
}

// Each stretch of the order is as quick as any that the truck may drive. A trip or a delivery that
// keeps the margin before each warning is only set against roads that keep it too.
pub spec fn takes_quickest_roads(
  forest: Forest,
  policy: Policy,
  truck: Truck,
  shift: Shift,
  order: Order,
  at: JunctionId,
) -> Bool {
  margin = policy.shift_margin
  match order {
    :fetch(trip) => {
      kept = if is_safe_trip(forest.network, truck, trip, margin) { margin } else { 0s }
      is_quickest_trip(forest, truck, shift, trip, at, kept)
    }
    :deliver(delivery) => {
      kept = if is_safe_delivery(forest.network, truck, delivery, margin) { margin } else { 0s }
      is_quickest_delivery(forest, truck, shift, delivery, at, kept)
    }
    :go_home_by_mill(delivery) => is_quickest_delivery(forest, truck, shift, delivery, at, 0s)
    :go_home(route) => is_unbeaten(forest, route, as_it_is(truck), 0s, at, shift.home)
    :wait(_) => true
  }
}
