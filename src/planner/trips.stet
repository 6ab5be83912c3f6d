// Plans the roads and the turns of one trip or delivery.

part of planner

// A trip and its wood. `holds_up` is the time that its loading would cost the trucks behind it.
data Candidate { trip: Trip, age_class: AgeClass, holds_up: Duration }

// Work that's under way keeps the margin before each warning if it can, and otherwise keeps none.
inline fn Planner.with_margin_if_possible<T>(self, plan: fn(Span) -> T fails Obstacle) -> T
    fails Obstacle {
  plan(@policy.shift_margin) catch _ { plan(0s) }
}

// A delivery that clears each warning with `margin` to spare, and ends within the shift.
fn Planner.delivery_in_time(self, margin: Span) -> Delivery fails Obstacle {
  delivery = @plan_from_here(margin)
  if delivery.to_home.arrives > @request.shift.ends { fail :no_time }
  delivery
}

// A trip that clears each warning with `margin` to spare, and ends within the shift.
fn Planner.trip_in_time(self, id: StandId, stand: Harvest, margin: Span) -> Candidate
    fails Obstacle {
  proved require @request.truck.cargo is none and identical(@forest.stands.get(id), stand)
  proved require usable(stand.site.station, @request.now).size > 0

  candidate = @plan_trip(id, stand, margin)
  if not @ends_in_time(candidate.trip) { fail :no_time }
  candidate
}

// A new trip has to leave the margin before the shift's end too.
fn Planner.ends_in_time(self, trip: Trip) -> Bool {
  margin = if @request.truck.is_bound_for(trip.stand) { 0s } else { @policy.shift_margin }
  trip.delivery.to_home.arrives + margin <= @request.shift.ends
}

// How the load that's on board would be delivered.
fn Planner.plan_from_here(self, margin: Span) -> Delivery fails Obstacle {
  @plan_delivery(@request.at, Departure { leaves: @request.now, margin }, @approach_to_mill())
}

// Plans the soonest trip that clears each warning with `margin` to spare, whether or not the shift
// has time for it.
fn Planner.plan_trip(self, id: StandId, stand: Harvest, margin: Span) -> Candidate fails Obstacle {
  proved require @request.truck.cargo is none and identical(@forest.stands.get(id), stand)
  proved require usable(stand.site.station, @request.now).size > 0
  claim if succeeds {
    result.trip.stand == id
      and result.age_class == stand.age_class
      and can_drive_trip(@forest, @trucks, @request, result.trip, margin)
      and is_quickest_trip(
        @forest, @request.truck, @request.shift, result.trip, @request.at, margin,
      )
      and result.trip.to_stand.legs.is_empty() == (stand.site.junction == @request.at)
  }

  claim if fails Obstacle(reason) { reason == :no_road }
  claim every other: Trip {
    if other.stand == id and can_drive_trip(@forest, @trucks, @request, other, margin) {
      succeeds and result.trip.delivery.to_home.arrives <= other.delivery.to_home.arrives
    }
  }

  (gate, now) = (stand.site.junction, @request.now)
  to_stand = @from_here.route_to(gate, Departure { leaves: now, margin }) else fail :no_road
  place = @approach_to_stand(id, gate).place(to_stand)
  forecast = stand.site.station.forecast(@traffic.at_stand(id), place, now)
  proof later_is_no_sooner(stand.site.station, @traffic.at_stand(id), place, now)

  onward = Departure { leaves: forecast.visit.ends, margin }
  delivery = @plan_delivery(gate, onward, :by_road(@road_ticket_by(id)))
  Candidate {
    trip: Trip { stand: id, to_stand, loading: forecast.visit, delivery },
    age_class: stand.age_class,
    holds_up: forecast.holds_up,
  }
}

// Plans the way home by the mill, whether or not the shift has time for it.
fn Planner.plan_delivery(
  self,
  from: JunctionId,
  departure: Departure,
  approach: Approach,
) -> Delivery fails Obstacle {
  spec leaves = departure.leaves
  spec margin = departure.margin
  proved require approach is :by_road(_)
    or (from == @forest.mill.junction and leaves == @request.now)
  claim if succeeds {
    is_way_by_mill(@forest, @request.truck, @request.shift, result, from, leaves, margin)
      and is_quickest_delivery(@forest, @request.truck, @request.shift, result, from, margin)
  }

  claim if succeeds { queues_at_mill(@forest, @trucks, @request, approach, result) }
  claim if fails Obstacle(reason) { reason == :no_road }
  claim if succeeds {
    result.to_mill.legs.is_empty() == (from == @forest.mill.junction)
  }

  claim every other: Delivery {
    if other.to_mill.leaves >= leaves
        and is_way_by_mill(
          @forest, @request.truck, @request.shift, other, from, other.to_mill.leaves, margin,
        )
        and queues_at_mill(@forest, @trucks, @request, approach, other) {
      succeeds and result.to_home.arrives <= other.to_home.arrives
    }
  }

  to_mill = @loaded_to_mill.route_from(from, departure) else fail :no_road
  place = approach.place(to_mill)
  unloading = @forest.mill.station.forecast(@traffic.at_mill, place, @request.now).visit
  proof later_is_no_sooner(@forest.mill.station, @traffic.at_mill, place, @request.now)
  to_home = @empty_from_mill.route_to(@request.shift.home, Departure {
    ..departure,
    leaves: unloading.ends,
  }) else fail :no_road

  Delivery { to_mill, unloading, to_home }
}

fn Planner.road_ticket_by(self, stand: StandId) -> Ticket {
  @request.truck.tickets_by(stand)?.road else @request.ticket
}

fn Planner.approach_to_stand(self, id: StandId, gate: JunctionId) -> Approach {
  if @request.at != gate { return :by_road(@road_ticket_by(id)) }
  :at_gate(@place_in_queue(@request.truck.place_at_stand(id)))
}

// This is for the load that's on board.
fn Planner.approach_to_mill(self) -> Approach {
  Request { truck, at, ticket, .. } = @request
  if at != @forest.mill.junction { return :by_road(truck.tickets?.road else ticket) }
  :at_gate(@place_in_queue(truck.place_at_mill()))
}

// A truck that's at a gate keeps the place that it has in the queue, or else joins the back.
fn Planner.place_in_queue(self, held: Place?) -> Place {
  if held is some(place) and not place.is_on_road { return place }
  Place.at_gate(@request.now, @request.ticket)
}
