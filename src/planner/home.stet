// Has a truck with no work wait, or sends its driver home.

part of planner

// A truck without a trip stays where it is while work may turn up, until it has to leave for home.
// A loaded one goes by the mill if that gets its driver home sooner.
fn Planner.stand_by(self, reason: Obstacle) -> Order {
  proved require is_reason(@forest, @trucks, @policy, @request, reason)
  claim result is not :fetch(_) | :deliver(_) and is_well_routed(@forest, @policy, @request, result)
  claim allows_for_queues(@forest, @trucks, @request, result)
  claim idles_rightly(@forest, @trucks, @policy, @request, result)
  claim goes_home_soonest(@forest, @trucks, @request, result)
  claim keeps_way_home(@forest, @trucks, @request, result)
  claim @request.truck.stays_in_queue(result) == keeps_place(@forest, @request, result)

  Request { truck, shift, at, now, .. } = @request
  straight = @from_here.route_to(shift.home, Departure { leaves: now, margin: 0s })
  by_mill: Delivery? = if truck.cargo is none {
    none
  } else {
    @plan_from_here(0s) catch _ { none }
  }

  if by_mill is some(delivery)
      and not (straight is some(direct) and direct.arrives <= delivery.to_home.arrives) {
    // A driver who was home already would have a way that takes no time.
    prove at != shift.home by {
      spec staying = Route { leaves: now, legs: [], arrives: now }
      prove is_allowed(@forest.network, staying, truck.rig(), 0s, at, at)
      prove now <= delivery.to_home.arrives
    }

    return :go_home_by_mill(delivery)
  }

  ask_again_at = now + @policy.ask_again_after
  route = straight else return :wait(Wait { reason: :no_way_home, ask_again_at })

  if at != shift.home and (reason == :no_time or not @may_stay_until(ask_again_at)) {
    return :go_home(route)
  }

  :wait(Wait { reason, ask_again_at })
}

// Whether the truck could leave then, clear each warning with the margin to spare, and be home
// within the shift.
fn Planner.may_stay_until(self, leaves: Moment) -> Bool {
  claim result == is_home_by(@forest, @request, leaves, @policy.shift_margin, @request.shift.ends)

  later =
    @from_here.route_to(@request.shift.home, Departure { leaves, margin: @policy.shift_margin })
  later is some(route) and route.arrives <= @request.shift.ends
}
