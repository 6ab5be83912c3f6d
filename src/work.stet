// When a truck has to be given work, as the claims state it. Nothing here calls the code that it
// judges.

import ./fleet { Fleet }
import ./forest { Forest, StandId }
import ./orders { Delivery, Order, Trip }
import ./planner { Request }
import ./policy { Policy }
import ./predictions { at_mill_gate, queues_at_mill, queues_at_stand }
import ./rules { is_sound_delivery, is_sound_trip, loads_at, promises }

spec fn is_under_way(request: Request, stand: StandId) -> Bool {
  request.truck.order is some(:fetch(trip)) and trip.stand == stand
}

pub spec fn has_wood(forest: Forest, trucks: Fleet, request: Request, stand: StandId) -> Bool {
  is_under_way(request, stand) or promises(trucks, stand) < loads_at(forest, stand)
}

// A trip by any roads at all that keeps the three rules, and waits its turn in both queues. If it's
// new, it leaves the margin to spare.
pub spec fn is_possible_trip(
  forest: Forest,
  trucks: Fleet,
  policy: Policy,
  request: Request,
  trip: Trip,
) -> Bool {
  margin = if is_under_way(request, trip.stand) { 0s } else { policy.shift_margin }
  request.truck.cargo is none
    and has_wood(forest, trucks, request, trip.stand)
    and is_sound_trip(forest, request.truck, request.shift, trip, request.at, request.now)
    and queues_at_stand(forest, trucks, request, trip)
    and queues_at_mill(forest, trucks, request, none, trip.delivery)
    and trip.delivery.to_home.arrives + margin <= request.shift.ends
}

pub spec fn is_possible_delivery(
  forest: Forest,
  trucks: Fleet,
  request: Request,
  delivery: Delivery,
) -> Bool {
  request.truck.cargo is not none
    and is_sound_delivery(forest, request.truck, request.shift, delivery, request.at, request.now)
    and queues_at_mill(forest, trucks, request, at_mill_gate(forest, request), delivery)
}

pub spec fn has_no_work(forest: Forest, trucks: Fleet, policy: Policy, request: Request) -> Bool {
  (every trip: Trip { not is_possible_trip(forest, trucks, policy, request, trip) })
    and every delivery: Delivery { not is_possible_delivery(forest, trucks, request, delivery) }
}

// The truck is given work just when some is possible.
pub spec fn misses_no_work(
  forest: Forest,
  trucks: Fleet,
  policy: Policy,
  request: Request,
  order: Order,
) -> Bool {
  match order {
    :fetch(trip) => is_possible_trip(forest, trucks, policy, request, trip)
    :deliver(delivery) => is_possible_delivery(forest, trucks, request, delivery)
    :go_home(_) | :go_home_by_mill(_) | :wait(_) => has_no_work(forest, trucks, policy, request)
  }
}
