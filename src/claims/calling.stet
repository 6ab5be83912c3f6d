// Which trucks a report about a road has to name. Nothing here calls the code that it judges.

import ../fleet { Fleet, Truck, TruckId }
import ../roads { Network, Rig, Route }
import ./routes { keeps_warnings }
import ./timetables { as_it_is, when_empty, when_loaded }

spec fn is_clear(network: Network, route: Route, rig: Rig) -> Bool {
  keeps_warnings(network, route, rig, 0s) and every leg in route.legs {
    network.roads.get(leg.road)?.condition is some(:open(limit)) and rig.weight <= limit
  }
}

// Every road of the order that the truck already has is open, and bears it as it will then be
// loaded, for as long as it's expected to be there.
spec fn may_carry_on(network: Network, truck: Truck) -> Bool {
  match truck.order {
    some(:fetch(trip)) => is_clear(network, trip.to_stand, when_empty(truck))
      and is_clear(network, trip.delivery.to_mill, when_loaded(truck))
      and is_clear(network, trip.delivery.to_home, when_empty(truck))
    some(:deliver(delivery) | :go_home_by_mill(delivery)) => is_clear(
      network,
      delivery.to_mill,
      when_loaded(truck),
    ) and is_clear(network, delivery.to_home, when_empty(truck))
    some(:go_home(route)) => is_clear(network, route, as_it_is(truck))
    some(:wait(_)) | none => true
  }
}

// The list has every truck that's waiting, and every one whose order can no longer be driven.
pub spec fn calls_enough(network: Network, trucks: Fleet, listed: [TruckId]) -> Bool {
  every id, truck in trucks {
    listed.has(id) or (truck.order is not some(:wait(_)) and may_carry_on(network, truck))
  }
}
