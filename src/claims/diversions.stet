// When a truck counts as diverted, and what it then keeps. Nothing here calls the code that it
// judges.

import ../fleet { Fleet, Truck }
import ../forest { Forest }
import ../orders { Order, Trip }
import ../policy { Policy }
import ../request { Request }
import ./promises { is_under_way }
import ./work { is_possible_trip }

// The order takes the truck from one stand to another, or keeps it on a trip that came of that.
pub spec fn stays_diverted(truck: Truck, order: Order) -> Bool {
  :fetch(trip) = order else return false
  if is_under_way(truck, trip.stand) { truck.is_diverted } else { truck.order is some(:fetch(_)) }
}

// A truck that has been diverted keeps its new stand, while any trip there is possible.
pub spec fn keeps_its_stand(
  forest: Forest,
  trucks: Fleet,
  policy: Policy,
  request: Request,
  order: Order,
) -> Bool {
  truck = request.truck
  if not truck.is_diverted or (order is :fetch(trip) and is_under_way(truck, trip.stand)) {
    return true
  }

  every other: Trip {
    if is_under_way(truck, other.stand) {
      not is_possible_trip(forest, trucks, policy, request, other)
    }
  }
}
