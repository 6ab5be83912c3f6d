// Chooses among the stands for an empty truck.

part of planner

// A trip that keeps every rule. `queueing` is this truck's wait at the stand and the waits that it
// adds for others, and `working` is the rest of the time until it's unloaded.
data Candidate { trip: Trip, age_class: AgeClass, working: Duration, queueing: Duration }

spec fn Planner.may_assign(self, trip: Trip) -> Bool {
  is_possible_trip(@forest, @trucks, @policy, @request, trip)
}

spec fn Planner.ends_in_time(self, trip: Trip) -> Bool {
  trip.delivery.to_home.arrives + margin_for(@policy, @request.truck, trip.stand)
    <= @request.shift.ends
}

// The trip takes the quickest roads that are safe, and none at all to a stand that the truck is at.
spec fn Planner.is_direct(self, trip: Trip) -> Bool {
  trip.to_stand.legs.is_empty() == (@forest.stands.get(trip.stand)?.site.junction == @request.at)
    and takes_quickest_roads(
      @forest,
      @policy,
      @request.truck,
      @request.shift,
      :fetch(trip),
      @request.at,
    )
    and risks_no_margin(@forest, @trucks, @policy, @request, :fetch(trip))
}

fn Planner.best_trip(self) -> Trip fails Obstacle {
  proved require @request.truck.cargo is none
  claim if succeeds { @may_assign(result) and @is_direct(result) }
  claim if succeeds {
    keeps_its_stand(@forest, @trucks, @policy, @request, :fetch(result))
  }

  claim if fails Obstacle(reason) { is_reason(@forest, @trucks, @policy, @request, reason) }
  claim if fails {
    every trip: Trip { not @may_assign(trip) }
  }

  if @kept_trip() is some(trip) { return trip }

  var candidates = List<Candidate>(), furthest = Obstacle.no_wood
  for id, stand in @forest.stands {
    invariant every it in candidates {
      @may_assign(it.trip) and @is_direct(it.trip) and @yard.recipe.has(it.age_class)
    }

    invariant if candidates.is_empty() {
      every trip: Trip { _rest.has(trip.stand) or not @may_assign(trip) }
    }

    invariant if candidates.is_empty() {
      every done, _ in @forest.stands {
        _rest.has(done)
          or Int(obstacle_at(@forest, @trucks, @policy, @request, done)) <= Int(furthest)
      }
    }

    invariant furthest == :no_wood or any done, _ in @forest.stands {
      obstacle_at(@forest, @trucks, @policy, @request, done) == furthest
    }

    candidate = @consider(id, stand) catch obstacle {
      if Int(obstacle) > Int(furthest) { furthest = obstacle }
      continue
    }

    candidates.push(candidate)
  }

  candidates[@find_best(candidates) else fail furthest].trip
}

// The trip that the truck was diverted to, if it can still be made.
fn Planner.kept_trip(self) -> Trip? {
  proved require @request.truck.cargo is none

  if not @request.truck.is_diverted { return none }
  :fetch(before) = @request.truck.order else return none
  stand = @forest.stands.get(before.stand) else panic("stands are never removed")
  candidate = @consider(before.stand, stand) catch _ { return none }
  candidate.trip
}

fn Planner.find_best(self, candidates: [Candidate]) -> Size? {
  proved require every it in candidates { @yard.recipe.has(it.age_class) }
  claim if result is some(index) { index < candidates.size } else { candidates.is_empty() }

  if @yard.is_low(@policy) { return candidates.find_min_by(it => @cost(it, 1)) }

  needs = @yard.needs(@forest, @trucks, @request.id, @policy)
  quickest = try candidates.map(it => @cost(it, @policy.queue_weight)).min()
  candidates.find_min_by(it => {
    need = needs.get(it.age_class) else panic("a stand's class is in the recipe")
    need.rank(@cost(it, @policy.queue_weight), quickest)
  })
}

fn Planner.cost(self, candidate: Candidate, queue_weight: u8) -> Duration {
  cost = candidate.working + candidate.queueing * queue_weight
  if @request.truck.is_bound_for(candidate.trip.stand) {
    cost - @policy.diversion_gain
  } else {
    cost
  }
}

fn Planner.consider(self, id: StandId, stand: Harvest) -> Candidate fails Obstacle {
  proved require @request.truck.cargo is none and identical(@forest.stands.get(id), stand)
  claim if succeeds {
    result.trip.stand == id and @may_assign(result.trip) and @is_direct(result.trip)
  }

  claim if fails Obstacle(reason) {
    reason == obstacle_at(@forest, @trucks, @policy, @request, id)
  }

  claim if fails {
    every trip: Trip { trip.stand != id or not @may_assign(trip) }
  }

  is_under_way = @request.truck.is_bound_for(id)
  if not is_under_way and promised_loads(@trucks, id) >= stand.loads_left { fail :no_wood }
  if not stand.site.station.can_serve(@request.now) { fail :no_loader }

  @plan_trip(id, stand, @policy.shift_margin) catch obstacle {
    if not is_under_way { fail obstacle }
    @plan_trip(id, stand, 0s)
  }
}
