// Plans the roads and the turns of one trip or delivery.

part of planner

// A delivery that ends within the shift, and clears each warning with `margin` to spare.
fn Planner.deliver_in_time(self, margin: Span) -> Delivery fails Obstacle {
  delivery = @plan_from_here(margin)
  if delivery.to_home.arrives > @request.shift.ends { fail :no_time }
  delivery
}

// How the load that's on board would be delivered.
fn Planner.plan_from_here(self, margin: Span) -> Delivery fails Obstacle {
  @plan_delivery(@request.at, Departure { leaves: @request.now, margin }, @approach_to_mill())
}

// Plans a trip that clears each warning with `margin` to spare, and ends within the shift. A new
// one has to leave the policy's margin there too.
fn Planner.plan_trip(self, id: StandId, stand: Harvest, margin: Span) -> Candidate fails Obstacle {
  proved require @request.truck.cargo is none and identical(@forest.stands.get(id), stand)
  proved require usable(stand.site.station, @request.now).size > 0
  claim if succeeds {
    result.trip.stand == id
      and can_drive_trip(@forest, @trucks, @request, result.trip, margin)
      and @ends_in_time(result.trip)
      and is_quickest_trip(
        @forest, @request.truck, @request.shift, result.trip, @request.at, margin,
      )
      and result.trip.to_stand.legs.is_empty() == (stand.site.junction == @request.at)
  }

  claim if fails Obstacle(reason) {
    has_roads = any trip: Trip {
      trip.stand == id and can_drive_trip(@forest, @trucks, @request, trip, margin)
    }

    reason == if has_roads { :no_time } else { :no_road }
  }

  claim if fails {
    every trip: Trip {
      if trip.stand == id and can_drive_trip(@forest, @trucks, @request, trip, margin) {
        not @ends_in_time(trip)
      }
    }
  }

  now = @request.now
  is_under_way = @request.truck.is_bound_for(id)
  to_stand =
    @from_here.route_to(stand.site.junction, Departure { leaves: now, margin }) else fail :no_road
  place = @approach_to_stand(id, stand.site.junction).place(to_stand)
  forecast = stand.site.station.forecast(@traffic.at_stand(id), place, now)
  loading = forecast.visit
  proof later_is_no_sooner(stand.site.station, @traffic.at_stand(id), place, now)

  onward = Departure { leaves: loading.ends, margin }
  delivery = @plan_delivery(stand.site.junction, onward, :by_road(@road_ticket_by(id)))
  spare = if is_under_way { 0s } else { @policy.shift_margin }
  if delivery.to_home.arrives + spare > @request.shift.ends { fail :no_time }

  // The trucks behind one that's under way have allowed for it already. To charge it for them too
  // would turn away the front of a queue instead of the back.
  holds_up = if is_under_way { 0s } else { forecast.holds_up }
  own_wait = loading.starts - to_stand.arrives
  Candidate {
    trip: Trip { stand: id, to_stand, loading, delivery },
    age_class: stand.age_class,
    working: delivery.unloading.ends - now - own_wait,
    queueing: own_wait + holds_up,
  }
}

fn Planner.road_ticket_by(self, stand: StandId) -> Ticket {
  @request.truck.tickets_by(stand)?.road else @request.ticket
}

fn Planner.approach_to_stand(self, id: StandId, gate: JunctionId) -> Approach {
  if @request.at != gate { return :by_road(@road_ticket_by(id)) }
  :at_gate(@place_in_queue(@request.truck.place_at_stand(id)))
}

// This is for the load that's on board.
fn Planner.approach_to_mill(self) -> Approach {
  Request { truck, at, ticket, .. } = @request
  if at != @forest.mill.junction { return :by_road(truck.tickets?.road else ticket) }
  :at_gate(@place_in_queue(truck.place_at_mill()))
}

// A truck that's at a gate keeps the place that it has in the queue, or else joins the back.
fn Planner.place_in_queue(self, held: Place?) -> Place {
  if held is some(place) and not place.is_on_road { return place }
  Place.at_gate(@request.now, @request.ticket)
}

// Plans the way home by the mill, whether or not the shift has time for it.
fn Planner.plan_delivery(
  self,
  from: JunctionId,
  departure: Departure,
  approach: Approach,
) -> Delivery fails Obstacle {
  spec leaves = departure.leaves
  spec margin = departure.margin
  proved require approach is :by_road(_)
    or (from == @forest.mill.junction and leaves == @request.now)
  claim if succeeds {
    is_way_by_mill(@forest, @request.truck, @request.shift, result, from, leaves, margin)
      and is_quickest_delivery(@forest, @request.truck, @request.shift, result, from, margin)
  }

  claim if succeeds { queues_at_mill(@forest, @trucks, @request, approach, result) }

  claim if fails Obstacle(reason) { reason == :no_road }
  claim if succeeds {
    result.to_mill.legs.is_empty() == (from == @forest.mill.junction)
  }

  claim every other: Delivery {
    if other.to_mill.leaves >= leaves
        and is_way_by_mill(
          @forest, @request.truck, @request.shift, other, from, other.to_mill.leaves, margin,
        )
        and queues_at_mill(@forest, @trucks, @request, approach, other) {
      succeeds and result.to_home.arrives <= other.to_home.arrives
    }
  }

  to_mill = @loaded_to_mill.route_from(from, departure) else fail :no_road
  place = approach.place(to_mill)
  unloading = @forest.mill.station.forecast(@traffic.at_mill, place, @request.now).visit
  proof later_is_no_sooner(@forest.mill.station, @traffic.at_mill, place, @request.now)
  to_home = @empty_from_mill.route_to(@request.shift.home, Departure {
    ..departure,
    leaves: unloading.ends,
  }) else fail :no_road

  Delivery { to_mill, unloading, to_home }
}
