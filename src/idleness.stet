// What a truck with no work should be told, as the claims state it. Nothing here calls the code
// that it judges.

import ./fleet { Fleet }
import ./forest { Forest, StandId }
import ./orders { Delivery, Obstacle, Order }
import ./planner { Request }
import ./policy { Policy }
import ./predictions { at_mill_gate, queues_at_mill, usable }
import ./roads { JunctionId, Rig, Route }
import ./rules { as_it_is, is_drivable, is_quickest, is_way_by_mill, when_empty, when_loaded }
import ./work { has_wood }

spec fn is_connected(forest: Forest, rig: Rig, from: JunctionId, to: JunctionId) -> Bool {
  any route: Route { is_drivable(forest.network.roads, route, rig, from, to) }
}

// What stops a load at this junction from being delivered, given that something does.
pub spec fn obstacle_from(forest: Forest, request: Request, from: JunctionId) -> Obstacle {
  has_roads = is_connected(forest, when_loaded(request.truck), from, forest.mill.junction)
    and is_connected(forest, when_empty(request.truck), forest.mill.junction, request.shift.home)
  if has_roads { :no_time } else { :no_road }
}

// What stops a trip to this stand, given that something does.
pub spec fn obstacle_at(forest: Forest, trucks: Fleet, request: Request, id: StandId) -> Obstacle {
  stand = forest.stands.get(id) else return :no_wood
  gate = stand.site.junction
  if not has_wood(forest, trucks, request, id) { return :no_wood }
  if usable(stand.site.station, request.now).size == 0 { return :no_loader }
  if not is_connected(forest, when_empty(request.truck), request.at, gate) { return :no_road }
  obstacle_from(forest, request, gate)
}

// An empty truck's reason is that of the stand which came closest to giving it a trip.
pub spec fn is_reason(forest: Forest, trucks: Fleet, request: Request, reason: Obstacle) -> Bool {
  if request.truck.cargo is not none { return reason == obstacle_from(forest, request, request.at) }

  (every id, _ in forest.stands { Int(obstacle_at(forest, trucks, request, id)) <= Int(reason) })
    and (reason == :no_wood
      or any id, _ in forest.stands { obstacle_at(forest, trucks, request, id) == reason })
}

// The driver could stay this long, and then drive straight home by the deadline.
spec fn is_home_by(forest: Forest, request: Request, pause: Duration, deadline: Moment) -> Bool {
  any route: Route {
    route.leaves == request.now
      and is_drivable(
        forest.network.roads,
        route,
        as_it_is(request.truck),
        request.at,
        request.shift.home,
      )
      and route.arrives + pause <= deadline
  }
}

// A truck with no work waits, for the true reason, unless it lacks time or has to leave for home.
// Then it takes the quickest way, and only goes by the mill if going straight would be later.
pub spec fn idles_rightly(
  forest: Forest,
  trucks: Fleet,
  policy: Policy,
  request: Request,
  order: Order,
) -> Bool {
  Request { truck, shift, at, now, .. } = request
  has_way_home = is_connected(forest, as_it_is(truck), at, shift.home)
  may_wait = is_home_by(forest, request, policy.ask_again_after, shift.ends)
  match order {
    :wait(wait) => wait.ask_again_at == now + policy.ask_again_after
      and if has_way_home {
        is_reason(forest, trucks, request, wait.reason)
          and (at == shift.home or (may_wait and wait.reason != :no_time))
      } else {
        wait.reason == :no_way_home
      }
    :go_home(route) => at != shift.home
      and is_quickest(forest.network.roads, route, as_it_is(truck), at, shift.home, now)
      and (not may_wait or is_reason(forest, trucks, request, :no_time))
    :go_home_by_mill(delivery) =>
      at != shift.home and not is_home_by(forest, request, 0s, delivery.to_home.arrives)
    :fetch(_) | :deliver(_) => true
  }
}

// When the driver gets home, if the order is to go there.
spec fn home_at(order: Order) -> Moment? {
  match order {
    :go_home(route) => route.arrives
    :go_home_by_mill(delivery) => delivery.to_home.arrives
    :fetch(_) | :deliver(_) | :wait(_) => none
  }
}

// If a loaded truck could get home by the mill, but isn't told to deliver, it leaves for home now.
// No way that it could drive, with its load or by the mill, would have the driver there sooner.
pub spec fn goes_home_soonest(
  forest: Forest,
  trucks: Fleet,
  request: Request,
  order: Order,
) -> Bool {
  Request { truck, shift, at, now, .. } = request
  if truck.cargo is none or at == shift.home or order is :deliver(_) { return true }

  every by_mill: Delivery {
    if is_way_by_mill(forest, truck, shift, by_mill, at, now)
        and queues_at_mill(forest, trucks, request, at_mill_gate(forest, request), by_mill) {
      home_at(order) is some(home) and home <= by_mill.to_home.arrives and every straight: Route {
        if straight.leaves == now
            and is_drivable(forest.network.roads, straight, as_it_is(truck), at, shift.home) {
          home <= straight.arrives
        }
      }
    }
  }
}
