// Chooses one truck's next order, and changes nothing. An empty truck gets a trip to the best stand
// and a loaded one delivers. If neither can be done, the truck waits or goes home.

part planner/trips, planner/stands, planner/home, proofs/planner

import ./claims/diversions { keeps_its_stand }
import ./claims/idleness {
  goes_home_soonest, idles_rightly, is_home_by, is_reason, keeps_way_home, obstacle_at,
}
import ./claims/predictions {
  after_all, allows_for_queues, keeps_place, queues_at_mill, turn, usable,
}
import ./claims/routes { is_allowed }
import ./claims/state { cranes_all_work, has_its_stand, has_use_for_all_wood }
import ./claims/timetables {
  is_quickest_delivery, is_quickest_trip, is_sound_order, is_way_by_mill, takes_quickest_roads,
}
import ./claims/work {
  can_drive_trip, has_no_work, is_possible_trip, misses_no_work, risks_no_margin,
}
import ./fleet { Fleet, promised_loads }
import ./forest { AgeClass, Forest, Harvest, StandId }
import ./mix { Yard }
import ./orders { Delivery, Obstacle, Order, Trip, Wait }
import ./policy { Policy }
import ./queues { Approach, Arrival, Place, Station, Ticket }
import ./request { Request }
import ./roads { Departure, JunctionId, Route, Span, Ways }
import ./traffic { Traffic }

// Three searches of the map serve for all of the stands. A stretch only needs one of its own where
// a warning is in the way.
type Planner {
  forest: read Forest,
  trucks: read Fleet,
  yard: read Yard,
  policy: Policy,
  request: read Request,
  traffic: Traffic,
  from_here: Ways,
  loaded_to_mill: Ways,
  empty_from_mill: Ways,
}
  claim cranes_all_work(@forest) and has_use_for_all_wood(@forest, @yard)
  claim every _, truck in @trucks { has_its_stand(@forest, truck) }
  claim has_its_stand(@forest, @request.truck)
  claim @traffic.is_view_of(@trucks, @request.id, @request.now)
  claim @from_here.is_search_of(@forest.network, @request.at, @request.truck.rig())
  claim @loaded_to_mill.is_search_of(
    @forest.network,
    @forest.mill.junction,
    @request.truck.loaded_rig(),
  )
  claim @loaded_to_mill.departure is none
  claim @empty_from_mill.is_search_of(
    @forest.network,
    @forest.mill.junction,
    @request.truck.empty_rig(),
  )

spec fn is_well_routed(forest: Forest, policy: Policy, request: Request, order: Order) -> Bool {
  Request { truck, shift, at, now, .. } = request
  is_sound_order(forest, truck, shift, order, at, now)
    and takes_quickest_roads(forest, policy, truck, shift, order, at)
}

pub fn choose_order(
  forest: Forest,
  trucks: Fleet,
  yard: Yard,
  policy: Policy,
  request: Request,
) -> Order {
  proved require cranes_all_work(forest) and has_use_for_all_wood(forest, yard)
  proved require every _, truck in trucks { has_its_stand(forest, truck) }
  proved require has_its_stand(forest, request.truck)
  claim is_well_routed(forest, policy, request, result)
  claim allows_for_queues(forest, trucks, request, result)
  claim misses_no_work(forest, trucks, policy, request, result)
  claim risks_no_margin(forest, trucks, policy, request, result)
  claim keeps_its_stand(forest, trucks, policy, request, result)
  claim idles_rightly(forest, trucks, policy, request, result)
  claim goes_home_soonest(forest, trucks, request, result)
  claim keeps_way_home(forest, trucks, request, result)
  claim request.truck.stays_in_queue(result) == keeps_place(forest, request, result)

  // Without warnings, one search from here suits every departure. With them, it's made for the one
  // that most stands need.
  truck = request.truck
  new_trip = Departure { leaves: request.now, margin: policy.shift_margin }
  planner = Planner {
    forest,
    trucks,
    yard,
    policy,
    request,
    traffic: Traffic(trucks, request.id, request.now),
    from_here: forest.network.ways(
      request.at,
      truck.rig(),
      if forest.network.warnings.is_empty() { none } else { new_trip },
    ),
    loaded_to_mill: forest.network.ways(forest.mill.junction, truck.loaded_rig()),
    empty_from_mill: forest.network.ways(forest.mill.junction, truck.empty_rig()),
  }

  planner.find_work() catch obstacle { planner.stand_by(obstacle) }
}

fn Planner.find_work(self) -> Order fails Obstacle {
  claim if succeeds { is_well_routed(@forest, @policy, @request, result) }
  claim if succeeds { misses_no_work(@forest, @trucks, @policy, @request, result) }
  claim if succeeds { risks_no_margin(@forest, @trucks, @policy, @request, result) }
  claim if succeeds { keeps_its_stand(@forest, @trucks, @policy, @request, result) }
  claim if succeeds { result is :fetch(_) | :deliver(_) }
  claim if succeeds {
    @request.truck.stays_in_queue(result) == keeps_place(@forest, @request, result)
  }

  claim if fails { has_no_work(@forest, @trucks, @policy, @request) }
  claim if fails Obstacle(reason) { is_reason(@forest, @trucks, @policy, @request, reason) }

  if @request.truck.cargo is none { return :fetch(@best_trip()) }
  :deliver(@with_margin_if_possible(margin => @delivery_in_time(margin)))
}
