// Chooses one truck's next order. It changes nothing.

part proofs/planner

import ./facts { has_its_stand, is_in_order }
import ./fleet { Fleet, Shift, Truck, TruckId, promised_loads }
import ./forest { AgeClass, Forest, Harvest, StandId }
import ./idleness {
  goes_home_soonest, idles_rightly, is_home_by, is_reason, keeps_way_home, obstacle_at,
}
import ./mix { Yard }
import ./orders { Delivery, Obstacle, Order, Trip, Wait }
import ./policy { Policy }
import ./predictions { after_all, allows_for_queues, keeps_place, queues_at_mill, turn, usable }
import ./queues { Approach, Arrival, Place, Station, Ticket }
import ./roads { Departure, JunctionId, Route, Span, Ways }
import ./rules {
  is_allowed, is_quickest_delivery, is_quickest_trip, is_sound_order, is_way_by_mill, margin_for,
  takes_quickest_roads,
}
import ./traffic { Traffic }
import ./work {
  can_drive_trip, has_no_work, is_possible_trip, keeps_its_stand, misses_no_work, risks_no_margin,
}

// A truck at a junction, asking where to go. Its new order comes with `ticket`, which is higher
// than any that a truck holds.
pub data Request {
  id: TruckId,
  truck: read Truck,
  shift: Shift,
  at: JunctionId,
  now: Moment,
  ticket: Ticket,
}

// Three searches of the map serve for all of the stands. A stretch only needs one of its own where
// a warning is in the way.
type Planner {
  forest: read Forest,
  trucks: read Fleet,
  yard: read Yard,
  policy: Policy,
  request: read Request,
  traffic: Traffic,
  from_here: Ways,
  loaded_to_mill: Ways,
  empty_from_mill: Ways,
}
  claim is_in_order(@forest, @yard) and every _, truck in @trucks { has_its_stand(@forest, truck) }
  claim has_its_stand(@forest, @request.truck)
  claim @traffic.is_view_of(@trucks, @request.id, @request.now)
  claim @from_here.is_search_of(@forest.network, @request.at, @request.truck.rig())
  claim @loaded_to_mill.is_search_of(
    @forest.network,
    @forest.mill.junction,
    @request.truck.loaded_rig(),
  )
  claim @loaded_to_mill.departure is none
  claim @empty_from_mill.is_search_of(
    @forest.network,
    @forest.mill.junction,
    @request.truck.empty_rig(),
  )

spec fn Request.allows(self, forest: Forest, policy: Policy, order: Order) -> Bool {
  is_sound_order(forest, @truck, @shift, order, @at, @now)
    and takes_quickest_roads(forest, policy, @truck, @shift, order, @at)
}

pub fn choose_order(
  forest: Forest,
  trucks: Fleet,
  yard: Yard,
  policy: Policy,
  request: Request,
) -> Order {
  proved require is_in_order(forest, yard)
  proved require every _, truck in trucks { has_its_stand(forest, truck) }
  proved require has_its_stand(forest, request.truck)
  claim request.allows(forest, policy, result)
  claim allows_for_queues(forest, trucks, request, result)
  claim misses_no_work(forest, trucks, policy, request, result)
  claim risks_no_margin(forest, trucks, policy, request, result)
  claim keeps_its_stand(forest, trucks, policy, request, result)
  claim idles_rightly(forest, trucks, policy, request, result)
  claim goes_home_soonest(forest, trucks, request, result)
  claim keeps_way_home(forest, trucks, request, result)
  claim request.truck.stays_in_queue(result) == keeps_place(forest, request, result)

  // Without warnings, one search from here suits every departure. With them, it's made for the one
  // that most stands need.
  truck = request.truck
  new_trip = Departure { leaves: request.now, margin: policy.shift_margin }
  planner = Planner {
    forest,
    trucks,
    yard,
    policy,
    request,
    traffic: Traffic(trucks, request.id, request.now),
    from_here: forest.network.ways(
      request.at,
      truck.rig(),
      if forest.network.warnings.is_empty() { none } else { new_trip },
    ),
    loaded_to_mill: forest.network.ways(forest.mill.junction, truck.loaded_rig()),
    empty_from_mill: forest.network.ways(forest.mill.junction, truck.empty_rig()),
  }

  planner.find_work() catch obstacle { planner.stand_by(obstacle) }
}

fn Planner.find_work(self) -> Order fails Obstacle {
  claim if succeeds { @request.allows(@forest, @policy, result) }
  claim if succeeds { misses_no_work(@forest, @trucks, @policy, @request, result) }
  claim if succeeds { risks_no_margin(@forest, @trucks, @policy, @request, result) }
  claim if succeeds { keeps_its_stand(@forest, @trucks, @policy, @request, result) }
  claim if succeeds { result is :fetch(_) | :deliver(_) }
  claim if succeeds {
    @request.truck.stays_in_queue(result) == keeps_place(@forest, @request, result)
  }

  claim if fails { has_no_work(@forest, @trucks, @policy, @request) }
  claim if fails Obstacle(reason) { is_reason(@forest, @trucks, @policy, @request, reason) }

  if @request.truck.cargo is none { return :fetch(@best_trip()) }
  :deliver(@deliver_in_time(@policy.shift_margin) catch _ { @deliver_in_time(0s) })
}

// A delivery that ends within the shift, and clears each warning with `margin` to spare.
fn Planner.deliver_in_time(self, margin: Span) -> Delivery fails Obstacle {
  delivery = @plan_from_here(margin)
  if delivery.to_home.arrives > @request.shift.ends { fail :no_time }
  delivery
}

// How the load that's on board would be delivered.
fn Planner.plan_from_here(self, margin: Span) -> Delivery fails Obstacle {
  @plan_delivery(@request.at, Departure { leaves: @request.now, margin }, @approach_to_mill())
}

// A trip that keeps every rule. `queueing` is this truck's wait at the stand and the waits that it
// adds for others, and `working` is the rest of the time until it's unloaded.
data Candidate { trip: Trip, age_class: AgeClass, working: Duration, queueing: Duration }

spec fn Planner.may_assign(self, trip: Trip) -> Bool {
  is_possible_trip(@forest, @trucks, @policy, @request, trip)
}

spec fn Planner.ends_in_time(self, trip: Trip) -> Bool {
  trip.delivery.to_home.arrives + margin_for(@policy, @request.truck, trip.stand)
    <= @request.shift.ends
}

// The trip takes the quickest roads that are safe, and none at all to a stand that the truck is at.
spec fn Planner.is_direct(self, trip: Trip) -> Bool {
  trip.to_stand.legs.is_empty() == (@forest.stands.get(trip.stand)?.site.junction == @request.at)
    and takes_quickest_roads(
      @forest,
      @policy,
      @request.truck,
      @request.shift,
      :fetch(trip),
      @request.at,
    )
    and risks_no_margin(@forest, @trucks, @policy, @request, :fetch(trip))
}

fn Planner.best_trip(self) -> Trip fails Obstacle {
  proved require @request.truck.cargo is none
  claim if succeeds { @may_assign(result) and @is_direct(result) }
  claim if succeeds {
    keeps_its_stand(@forest, @trucks, @policy, @request, :fetch(result))
  }

  claim if fails Obstacle(reason) { is_reason(@forest, @trucks, @policy, @request, reason) }
  claim if fails {
    every trip: Trip { not @may_assign(trip) }
  }

  if @kept_trip() is some(trip) { return trip }

  var candidates = List<Candidate>(), furthest = Obstacle.no_wood
  for id, stand in @forest.stands {
    invariant every it in candidates {
      @may_assign(it.trip) and @is_direct(it.trip) and @yard.recipe.has(it.age_class)
    }

    invariant if candidates.is_empty() {
      every trip: Trip { _rest.has(trip.stand) or not @may_assign(trip) }
    }

    invariant if candidates.is_empty() {
      every done, _ in @forest.stands {
        _rest.has(done)
          or Int(obstacle_at(@forest, @trucks, @policy, @request, done)) <= Int(furthest)
      }
    }

    invariant furthest == :no_wood or any done, _ in @forest.stands {
      obstacle_at(@forest, @trucks, @policy, @request, done) == furthest
    }

    candidate = @consider(id, stand) catch obstacle {
      if Int(obstacle) > Int(furthest) { furthest = obstacle }
      continue
    }

    candidates.push(candidate)
  }

  candidates[@find_best(candidates) else fail furthest].trip
}

// The trip that the truck was diverted to, if it can still be made.
fn Planner.kept_trip(self) -> Trip? {
  proved require @request.truck.cargo is none

  if not @request.truck.is_diverted { return none }
  :fetch(before) = @request.truck.order else return none
  stand = @forest.stands.get(before.stand) else panic("stands are never removed")
  candidate = @consider(before.stand, stand) catch _ { return none }
  candidate.trip
}

fn Planner.find_best(self, candidates: [Candidate]) -> Size? {
  proved require every it in candidates { @yard.recipe.has(it.age_class) }
  claim if result is some(index) { index < candidates.size } else { candidates.is_empty() }

  if @yard.is_low(@policy) { return candidates.find_min_by(it => @cost(it, 1)) }

  needs = @yard.needs(@forest, @trucks, @request.id, @policy)
  quickest = try candidates.map(it => @cost(it, @policy.queue_weight)).min()
  candidates.find_min_by(it => {
    need = needs.get(it.age_class) else panic("a stand's class is in the recipe")
    need.rank(@cost(it, @policy.queue_weight), quickest)
  })
}

fn Planner.cost(self, candidate: Candidate, queue_weight: u8) -> Duration {
  cost = candidate.working + candidate.queueing * queue_weight
  if @request.truck.is_bound_for(candidate.trip.stand) {
    cost - @policy.diversion_gain
  } else {
    cost
  }
}

fn Planner.consider(self, id: StandId, stand: Harvest) -> Candidate fails Obstacle {
  proved require @request.truck.cargo is none and identical(@forest.stands.get(id), stand)
  claim if succeeds {
    result.trip.stand == id and @may_assign(result.trip) and @is_direct(result.trip)
  }

  claim if fails Obstacle(reason) {
    reason == obstacle_at(@forest, @trucks, @policy, @request, id)
  }

  claim if fails {
    every trip: Trip { trip.stand != id or not @may_assign(trip) }
  }

  is_under_way = @request.truck.is_bound_for(id)
  if not is_under_way and promised_loads(@trucks, id) >= stand.loads_left { fail :no_wood }
  if not stand.site.station.can_serve(@request.now) { fail :no_loader }

  @plan_trip(id, stand, @policy.shift_margin) catch obstacle {
    if not is_under_way { fail obstacle }
    @plan_trip(id, stand, 0s)
  }
}

// Plans a trip that clears each warning with `margin` to spare, and ends within the shift. A new
// one has to leave the policy's margin there too.
fn Planner.plan_trip(self, id: StandId, stand: Harvest, margin: Span) -> Candidate fails Obstacle {
  proved require @request.truck.cargo is none and identical(@forest.stands.get(id), stand)
  proved require usable(stand.site.station, @request.now).size > 0
  claim if succeeds {
    result.trip.stand == id
      and can_drive_trip(@forest, @trucks, @request, result.trip, margin)
      and @ends_in_time(result.trip)
      and is_quickest_trip(
        @forest, @request.truck, @request.shift, result.trip, @request.at, margin,
      )
      and result.trip.to_stand.legs.is_empty() == (stand.site.junction == @request.at)
  }

  claim if fails Obstacle(reason) {
    has_roads = any trip: Trip {
      trip.stand == id and can_drive_trip(@forest, @trucks, @request, trip, margin)
    }

    reason == if has_roads { :no_time } else { :no_road }
  }

  claim if fails {
    every trip: Trip {
      if trip.stand == id and can_drive_trip(@forest, @trucks, @request, trip, margin) {
        not @ends_in_time(trip)
      }
    }
  }

  now = @request.now
  is_under_way = @request.truck.is_bound_for(id)
  to_stand =
    @from_here.route_to(stand.site.junction, Departure { leaves: now, margin }) else fail :no_road
  place = @approach_to_stand(id, stand.site.junction).place(to_stand)
  forecast = stand.site.station.forecast(@traffic.at_stand(id), place, now)
  loading = forecast.visit
  proof later_is_no_sooner(stand.site.station, @traffic.at_stand(id), place, now)

  onward = Departure { leaves: loading.ends, margin }
  delivery = @plan_delivery(stand.site.junction, onward, :by_road(@road_ticket_by(id)))
  spare = if is_under_way { 0s } else { @policy.shift_margin }
  if delivery.to_home.arrives + spare > @request.shift.ends { fail :no_time }

  // The trucks behind one that's under way have allowed for it already. To charge it for them too
  // would turn away the front of a queue instead of the back.
  holds_up = if is_under_way { 0s } else { forecast.holds_up }
  own_wait = loading.starts - to_stand.arrives
  Candidate {
    trip: Trip { stand: id, to_stand, loading, delivery },
    age_class: stand.age_class,
    working: delivery.unloading.ends - now - own_wait,
    queueing: own_wait + holds_up,
  }
}

fn Planner.road_ticket_by(self, stand: StandId) -> Ticket {
  @request.truck.tickets_by(stand)?.road else @request.ticket
}

fn Planner.approach_to_stand(self, id: StandId, gate: JunctionId) -> Approach {
  if @request.at != gate { return :by_road(@road_ticket_by(id)) }
  :at_gate(@place_in_queue(@request.truck.place_at_stand(id)))
}

// This is for the load that's on board.
fn Planner.approach_to_mill(self) -> Approach {
  Request { truck, at, ticket, .. } = @request
  if at != @forest.mill.junction { return :by_road(truck.tickets?.road else ticket) }
  :at_gate(@place_in_queue(truck.place_at_mill()))
}

// A truck that's at a gate keeps the place that it has in the queue, or else joins the back.
fn Planner.place_in_queue(self, held: Place?) -> Place {
  if held is some(place) and not place.is_on_road { return place }
  Place.at_gate(@request.now, @request.ticket)
}

// Plans the way home by the mill, whether or not the shift has time for it.
fn Planner.plan_delivery(
  self,
  from: JunctionId,
  departure: Departure,
  approach: Approach,
) -> Delivery fails Obstacle {
  spec leaves = departure.leaves
  spec margin = departure.margin
  proved require approach is :by_road(_)
    or (from == @forest.mill.junction and leaves == @request.now)
  claim if succeeds {
    is_way_by_mill(@forest, @request.truck, @request.shift, result, from, leaves, margin)
      and is_quickest_delivery(@forest, @request.truck, @request.shift, result, from, margin)
  }

  claim if succeeds { queues_at_mill(@forest, @trucks, @request, approach, result) }

  claim if fails Obstacle(reason) { reason == :no_road }
  claim if succeeds {
    result.to_mill.legs.is_empty() == (from == @forest.mill.junction)
  }

  claim every other: Delivery {
    if other.to_mill.leaves >= leaves
        and is_way_by_mill(
          @forest, @request.truck, @request.shift, other, from, other.to_mill.leaves, margin,
        )
        and queues_at_mill(@forest, @trucks, @request, approach, other) {
      succeeds and result.to_home.arrives <= other.to_home.arrives
    }
  }

  to_mill = @loaded_to_mill.route_from(from, departure) else fail :no_road
  place = approach.place(to_mill)
  unloading = @forest.mill.station.forecast(@traffic.at_mill, place, @request.now).visit
  proof later_is_no_sooner(@forest.mill.station, @traffic.at_mill, place, @request.now)
  to_home = @empty_from_mill.route_to(@request.shift.home, Departure {
    ..departure,
    leaves: unloading.ends,
  }) else fail :no_road

  Delivery { to_mill, unloading, to_home }
}

// A truck without a trip stays where it is while work may turn up, until it has to leave for home.
// A loaded one goes by the mill if that gets its driver home sooner.
fn Planner.stand_by(self, reason: Obstacle) -> Order {
  proved require is_reason(@forest, @trucks, @policy, @request, reason)
  claim result is not :fetch(_) | :deliver(_) and @request.allows(@forest, @policy, result)
  claim allows_for_queues(@forest, @trucks, @request, result)
  claim idles_rightly(@forest, @trucks, @policy, @request, result)
  claim goes_home_soonest(@forest, @trucks, @request, result)
  claim keeps_way_home(@forest, @trucks, @request, result)
  claim @request.truck.stays_in_queue(result) == keeps_place(@forest, @request, result)

  Request { truck, shift, at, now, .. } = @request
  straight = @from_here.route_to(shift.home, Departure { leaves: now, margin: 0s })
  by_mill: Delivery? = if truck.cargo is none {
    none
  } else {
    @plan_from_here(0s) catch _ { none }
  }

  if by_mill is some(delivery)
      and not (straight is some(direct) and direct.arrives <= delivery.to_home.arrives) {
    // A driver who was home already would have a way that takes no time.
    prove at != shift.home by {
      spec staying = Route { leaves: now, legs: [], arrives: now }
      prove is_allowed(@forest.network, staying, truck.rig(), 0s, at, at)
      prove now <= delivery.to_home.arrives
    }

    return :go_home_by_mill(delivery)
  }

  ask_again_at = now + @policy.ask_again_after
  route = straight else return :wait(Wait { reason: :no_way_home, ask_again_at })

  if at != shift.home and (reason == :no_time or not @may_stay_until(ask_again_at)) {
    return :go_home(route)
  }

  :wait(Wait { reason, ask_again_at })
}

// Whether the truck could leave then, clear each warning with the margin to spare, and be home
// within the shift.
fn Planner.may_stay_until(self, leaves: Moment) -> Bool {
  claim result == is_home_by(@forest, @request, leaves, @policy.shift_margin, @request.shift.ends)

  later =
    @from_here.route_to(@request.shift.home, Departure { leaves, margin: @policy.shift_margin })
  later is some(route) and route.arrives <= @request.shift.ends
}
