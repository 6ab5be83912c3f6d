// Chooses among the stands for an empty truck.

part of planner

spec fn Planner.may_assign(self, trip: Trip) -> Bool {
  is_possible_trip(@forest, @trucks, @policy, @request, trip)
}

// The trip takes the quickest roads, and none at all to a stand that the truck is at.
spec fn Planner.is_direct(self, trip: Trip) -> Bool {
  Request { truck, shift, at, .. } = @request
  trip.to_stand.legs.is_empty() == (@forest.stands.get(trip.stand)?.site.junction == at)
    and takes_quickest_roads(@forest, @policy, truck, shift, :fetch(trip), at)
}

// The trip keeps every rule, and is the right way to its stand and back.
spec fn Planner.is_right_way(self, trip: Trip) -> Bool {
  @may_assign(trip)
    and @is_direct(trip)
    and risks_no_margin(@forest, @trucks, @policy, @request, :fetch(trip))
}

fn Planner.best_trip(self) -> Trip fails Obstacle {
  proved require @request.truck.cargo is none
  claim if succeeds { @is_right_way(result) }
  claim if succeeds {
    keeps_its_stand(@forest, @trucks, @policy, @request, :fetch(result))
  }

  claim if fails Obstacle(reason) { is_reason(@forest, @trucks, @policy, @request, reason) }
  claim if fails {
    every trip: Trip { not @may_assign(trip) }
  }

  if @kept_trip() is some(trip) { return trip }

  var candidates = List<Candidate>(), furthest = Obstacle.no_wood
  for id, stand in @forest.stands {
    invariant every it in candidates { @is_right_way(it.trip) and @yard.recipe.has(it.age_class) }

    invariant if candidates.is_empty() {
      every trip: Trip { _rest.has(trip.stand) or not @may_assign(trip) }
    }

    invariant if candidates.is_empty() {
      every done, _ in @forest.stands {
        _rest.has(done)
          or Int(obstacle_at(@forest, @trucks, @policy, @request, done)) <= Int(furthest)
      }
    }

    invariant furthest == :no_wood or any done, _ in @forest.stands {
      obstacle_at(@forest, @trucks, @policy, @request, done) == furthest
    }

    candidate = @consider(id, stand) catch obstacle {
      furthest = further_of(furthest, obstacle)
      continue
    }

    candidates.push(candidate)
  }

  candidates[@find_best(candidates) else fail furthest].trip
}

// Obstacles are listed in the order that a stand is checked for them, so the later one stopped the
// stand that came closer to giving a trip.
fn further_of(a: Obstacle, b: Obstacle) -> Obstacle {
  if Int(b) > Int(a) { b } else { a }
}

// The trip that the truck was diverted to, if it can still be made.
fn Planner.kept_trip(self) -> Trip? {
  proved require @request.truck.cargo is none

  if not @request.truck.is_diverted { return none }
  :fetch(before) = @request.truck.order else return none
  stand = @forest.stands.get(before.stand) else panic("stands are never removed")
  candidate = @consider(before.stand, stand) catch _ { return none }
  candidate.trip
}

fn Planner.find_best(self, candidates: [Candidate]) -> Size? {
  proved require every it in candidates { @yard.recipe.has(it.age_class) }
  claim if result is some(index) { index < candidates.size } else { candidates.is_empty() }

  if @yard.is_low(@policy) { return candidates.find_min_by(it => @cost(it, 1)) }

  needs = @yard.needs(@forest, @trucks, @request.id, @policy)
  lowest_cost = try candidates.map(it => @cost(it, @policy.queue_weight)).min()
  candidates.find_min_by(it => {
    need = needs.get(it.age_class) else panic("a stand's class is in the recipe")
    need.rank(@cost(it, @policy.queue_weight), lowest_cost)
  })
}

// The time until the truck is unloaded. Queueing at the stand has its own weight, and includes the
// waits that the truck would add for others.
fn Planner.cost(self, candidate: Candidate, queue_weight: u8) -> Duration {
  Candidate { trip, holds_up, .. } = candidate
  own_wait = trip.loading.starts - trip.to_stand.arrives
  working = trip.delivery.unloading.ends - @request.now - own_wait

  // The trucks behind one that's under way have allowed for it already. To charge it for them too
  // would turn away the front of a queue instead of the back.
  if @request.truck.is_bound_for(trip.stand) {
    working + own_wait * queue_weight - @policy.diversion_gain
  } else {
    working + (own_wait + holds_up) * queue_weight
  }
}

// Returns the trip to one stand, or what stops it.
fn Planner.consider(self, id: StandId, stand: Harvest) -> Candidate fails Obstacle {
  proved require @request.truck.cargo is none and identical(@forest.stands.get(id), stand)
  claim if succeeds { result.trip.stand == id and @is_right_way(result.trip) }

  claim if fails Obstacle(reason) {
    reason == obstacle_at(@forest, @trucks, @policy, @request, id)
  }

  claim if fails {
    every trip: Trip { trip.stand != id or not @may_assign(trip) }
  }

  is_under_way = @request.truck.is_bound_for(id)
  if not is_under_way and promised_loads(@trucks, id) >= stand.loads_left { fail :no_wood }
  if not stand.site.station.can_serve(@request.now) { fail :no_loader }

  if not is_under_way { return @trip_in_time(id, stand, @policy.shift_margin) }
  @with_margin_if_possible(margin => @trip_in_time(id, stand, margin))
}
