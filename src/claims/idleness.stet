// What a truck with no work should be told, as the claims state it. Nothing here calls the code
// that it judges.

import ../fleet { Fleet }
import ../forest { Forest, StandId }
import ../orders { Delivery, Obstacle, Order, Trip }
import ../policy { Policy }
import ../request { Request }
import ../roads { Route, Span }
import ./predictions { usable }
import ./routes { is_allowed, is_quickest }
import ./timetables { as_it_is }
import ./work { can_drive_delivery, can_drive_trip, has_wood, margin_for }

// What stops a trip to this stand, given that something does.
pub spec fn obstacle_at(
  forest: Forest,
  trucks: Fleet,
  policy: Policy,
  request: Request,
  id: StandId,
) -> Obstacle {
  stand = forest.stands.get(id) else return :no_wood
  if not has_wood(forest, trucks, request, id) { return :no_wood }
  if usable(stand.site.station, request.now).size == 0 { return :no_loader }
  margin = margin_for(policy, request.truck, id)
  has_roads = any trip: Trip {
    trip.stand == id and can_drive_trip(forest, trucks, request, trip, margin)
  }

  if has_roads { :no_time } else { :no_road }
}

// An empty truck's reason is that of the stand which came closest to giving it a trip.
pub spec fn is_reason(
  forest: Forest,
  trucks: Fleet,
  policy: Policy,
  request: Request,
  reason: Obstacle,
) -> Bool {
  if request.truck.cargo is not none {
    has_roads = any delivery: Delivery { can_drive_delivery(forest, trucks, request, delivery) }
    return reason == if has_roads { :no_time } else { :no_road }
  }

  (every id, _ in forest.stands {
    Int(obstacle_at(forest, trucks, policy, request, id)) <= Int(reason)
  })
    and (reason == :no_wood
      or any id, _ in forest.stands { obstacle_at(forest, trucks, policy, request, id) == reason })
}

// The route leaves then, and goes straight home with the margin to spare before each warning.
spec fn is_way_home(
  forest: Forest,
  request: Request,
  route: Route,
  leaves: Moment,
  margin: Span,
) -> Bool {
  Request { truck, shift, at, .. } = request
  route.leaves == leaves
    and is_allowed(forest.network, route, as_it_is(truck), margin, at, shift.home)
}

// The driver could leave then, and drive straight home by the deadline.
pub spec fn is_home_by(
  forest: Forest,
  request: Request,
  leaves: Moment,
  margin: Span,
  deadline: Moment,
) -> Bool {
  any route: Route {
    is_way_home(forest, request, route, leaves, margin) and route.arrives <= deadline
  }
}

// A truck with no work waits, for the true reason, unless it lacks time or has to leave for home.
// Then it takes the quickest way, and only goes by the mill if going straight would be later.
pub spec fn idles_rightly(
  forest: Forest,
  trucks: Fleet,
  policy: Policy,
  request: Request,
  order: Order,
) -> Bool {
  Request { truck, shift, at, now, .. } = request
  has_way_home = any route: Route { is_way_home(forest, request, route, now, 0s) }
  next_due = now + policy.ask_again_after
  may_wait = is_home_by(forest, request, next_due, policy.shift_margin, shift.ends)
  match order {
    :wait(wait) => wait.ask_again_at == next_due
      and if has_way_home {
        is_reason(forest, trucks, policy, request, wait.reason)
          and (at == shift.home or (may_wait and wait.reason != :no_time))
      } else {
        wait.reason == :no_way_home
      }
    :go_home(route) => at != shift.home
      and is_quickest(forest.network, route, as_it_is(truck), 0s, at, shift.home, now)
      and (not may_wait or is_reason(forest, trucks, policy, request, :no_time))
    :go_home_by_mill(delivery) =>
      at != shift.home and not is_home_by(forest, request, now, 0s, delivery.to_home.arrives)
    :fetch(_) | :deliver(_) => true
  }
}

// A driver who has any way home, straight or by the mill, still has one when a wait ends.
pub spec fn keeps_way_home(forest: Forest, trucks: Fleet, request: Request, order: Order) -> Bool {
  :wait(wait) = order else return true
  has_way = (any route: Route { is_way_home(forest, request, route, request.now, 0s) })
    or (request.truck.cargo is not none
      and any by_mill: Delivery { can_drive_delivery(forest, trucks, request, by_mill) })
  if has_way and request.at != request.shift.home {
    any route: Route { is_way_home(forest, request, route, wait.ask_again_at, 0s) }
  }
}

// When the driver gets home, if the order is to go there.
spec fn home_at(order: Order) -> Moment? {
  match order {
    :go_home(route) => route.arrives
    :go_home_by_mill(delivery) => delivery.to_home.arrives
    :fetch(_) | :deliver(_) | :wait(_) => none
  }
}

// If a loaded truck could get home by the mill, but isn't told to deliver, it leaves for home now.
// No way that it could drive, with its load or by the mill, would have the driver there sooner.
pub spec fn goes_home_soonest(
  forest: Forest,
  trucks: Fleet,
  request: Request,
  order: Order,
) -> Bool {
  Request { truck, shift, at, now, .. } = request
  if truck.cargo is none or at == shift.home or order is :deliver(_) { return true }

  every by_mill: Delivery {
    if can_drive_delivery(forest, trucks, request, by_mill) {
      home_at(order) is some(home) and home <= by_mill.to_home.arrives and every straight: Route {
        if is_way_home(forest, request, straight, now, 0s) { home <= straight.arrives }
      }
    }
  }
}
