// When a truck has to be given work, as the claims state it. Nothing here calls the code that it
// judges.

import ../fleet { Fleet, Truck }
import ../forest { Forest, StandId }
import ../orders { Delivery, Order, Trip }
import ../policy { Policy }
import ../request { Request }
import ../roads { Span }
import ./predictions { approach_with_load, queues_at_mill, queues_at_stand, ticket_for }
import ./promises { is_under_way, loads_at, promises }
import ./timetables { is_safe_delivery, is_safe_trip, is_way_by_mill, is_way_by_stand }

// The time that a trip to this stand has to leave spare, before each warning and the shift's end.
pub spec fn margin_for(policy: Policy, truck: Truck, stand: StandId) -> Span {
  if is_under_way(truck, stand) { 0s } else { policy.shift_margin }
}

pub spec fn has_wood(forest: Forest, trucks: Fleet, request: Request, stand: StandId) -> Bool {
  is_under_way(request.truck, stand) or promises(trucks, stand) < loads_at(forest, stand)
}

// A trip by any roads at all that waits its turn in both queues, however late it ends. It keeps
// the warnings with `margin` to spare.
pub spec fn can_drive_trip(
  forest: Forest,
  trucks: Fleet,
  request: Request,
  trip: Trip,
  margin: Span,
) -> Bool {
  Request { truck, shift, at, now, .. } = request
  is_way_by_stand(forest, truck, shift, trip, at, now, margin)
    and queues_at_stand(forest, trucks, request, trip)
    and queues_at_mill(
      forest,
      trucks,
      request,
      :by_road(ticket_for(request, trip.stand)),
      trip.delivery,
    )
}

// The same for the load that's on board, which needs no margin.
pub spec fn can_drive_delivery(
  forest: Forest,
  trucks: Fleet,
  request: Request,
  delivery: Delivery,
) -> Bool {
  is_way_by_mill(forest, request.truck, request.shift, delivery, request.at, request.now, 0s)
    and queues_at_mill(forest, trucks, request, approach_with_load(forest, request), delivery)
}

// A trip that keeps every rule. If it's new, it leaves the margin to spare in the shift too.
pub spec fn is_possible_trip(
  forest: Forest,
  trucks: Fleet,
  policy: Policy,
  request: Request,
  trip: Trip,
) -> Bool {
  margin = margin_for(policy, request.truck, trip.stand)
  request.truck.cargo is none
    and has_wood(forest, trucks, request, trip.stand)
    and can_drive_trip(forest, trucks, request, trip, margin)
    and trip.delivery.to_home.arrives + margin <= request.shift.ends
}

pub spec fn is_possible_delivery(
  forest: Forest,
  trucks: Fleet,
  request: Request,
  delivery: Delivery,
) -> Bool {
  request.truck.cargo is not none
    and can_drive_delivery(forest, trucks, request, delivery)
    and delivery.to_home.arrives <= request.shift.ends
}

pub spec fn has_no_work(forest: Forest, trucks: Fleet, policy: Policy, request: Request) -> Bool {
  (every trip: Trip { not is_possible_trip(forest, trucks, policy, request, trip) })
    and every delivery: Delivery { not is_possible_delivery(forest, trucks, request, delivery) }
}

// The truck is given work just when some is possible.
pub spec fn misses_no_work(
  forest: Forest,
  trucks: Fleet,
  policy: Policy,
  request: Request,
  order: Order,
) -> Bool {
  match order {
    :fetch(trip) => is_possible_trip(forest, trucks, policy, request, trip)
    :deliver(delivery) => is_possible_delivery(forest, trucks, request, delivery)
    :go_home(_) | :go_home_by_mill(_) | :wait(_) => has_no_work(forest, trucks, policy, request)
  }
}

// A trip or a delivery only uses up the margin before a warning if every other way to make it
// within the shift would too.
pub spec fn risks_no_margin(
  forest: Forest,
  trucks: Fleet,
  policy: Policy,
  request: Request,
  order: Order,
) -> Bool {
  (network, truck, margin) = (forest.network, request.truck, policy.shift_margin)
  match order {
    :fetch(trip) => is_safe_trip(network, truck, trip, margin) or every other: Trip {
      if other.stand == trip.stand and is_possible_trip(forest, trucks, policy, request, other) {
        not is_safe_trip(network, truck, other, margin)
      }
    }
    :deliver(delivery) => is_safe_delivery(network, truck, delivery, margin)
      or every other: Delivery {
        if is_possible_delivery(forest, trucks, request, other) {
          not is_safe_delivery(network, truck, other, margin)
        }
      }
    :go_home(_) | :go_home_by_mill(_) | :wait(_) => true
  }
}
