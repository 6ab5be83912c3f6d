// A slow, plain dispatcher, written from README.md and NOTES.md. It counts in whole minutes, tries
// every road again and again, and watches each queue minute by minute. It calls none of the
// library's code. books.tests keeps it up to date.

import /dispatcher { Setup }
import /src/fleet { TruckId, Weights }
import /src/forest { AgeClass, StandId }
import /src/orders { Obstacle, Order }
import /src/policy { Policy }
import /src/queues { LoaderStatus }
import /src/roads { Condition, JunctionId, RoadId, Route, Warning }
import ../helpers/common { minute_of, minutes }

pub type Stop = stand(StandId) | mill
pub data Machine { status: LoaderStatus, free_since: Int }

// A stop that a truck is expected at. It's `there` once it has joined the queue.
pub data Booking { stop: Stop, arrives: Int, is_there: Bool }

pub data Lorry {
  id: TruckId,
  weights: Weights,
  home: JunctionId,
  shift_ends: Int? = none,
  load: (AgeClass, Int)? = none,
  order: Order? = none,
  bookings: List<Booking> = [],
  last_asked: Int = 0,
  // The stand that it was diverted to, until it has no trip there or is named.
  must_keep: StandId? = none,
  // How many orders had been given when it was sent on its trip, which settles ties on the road.
  sent_after: Int? = none,
}

pub data Reference {
  world: Setup,
  policy: Policy,
  machines: Map<Stop, List<Machine>>,
  // In the order that they were booked, which settles ties at a gate.
  lorries: List<Lorry>,
  yard: Map<AgeClass, Int> = Map(),
  warnings: Map<RoadId, Warning> = Map(),
  now: Int = 0,
  orders_given: Int = 0,
}

// The minutes of one stop. The truck `reaches` it now if it's already in the queue.
pub data Turn { booking: Booking, reaches: Int, starts: Int, ends: Int, holds_up: Int }

// The stops that a truck would make, and when its driver would be home.
pub data Plan { turns: List<Turn>, returns: Int }

pub fn Lorry.stand(self) -> StandId? {
  :stand(id) = @bookings.first()?.stop else return none
  id
}

pub fn Lorry.wood(self) -> Int { @load?.1 else Int(@weights.full) - @weights.empty }

pub fn Lorry.gross(self, is_loaded: Bool) -> Int {
  @weights.empty + if is_loaded { @wood() } else { 0 }
}

pub fn Lorry.is_stuck(self) -> Bool {
  @shift_ends is none
    or (@order is some(:wait(wait)) and [Obstacle.no_road, :no_way_home].has(wait.reason))
}

pub fn Lorry.is_idle(self) -> Bool { @order is some(:wait(_) | :go_home(_) | :go_home_by_mill(_)) }

// When its order has the driver home, if that goes by the mill.
pub fn Lorry.returns(self) -> Int? {
  match @order {
    some(:fetch(trip)) => minute_of(trip.delivery.to_home.arrives)
    some(:deliver(delivery) | :go_home_by_mill(delivery)) => minute_of(delivery.to_home.arrives)
    some(:go_home(_) | :wait(_)) | none => none
  }
}

// Whether the plan leaves it in the queue that it has joined.
pub fn Lorry.stays_in_queue(self, plan: Plan) -> Bool {
  first = plan.turns[0].booking
  first.is_there and @bookings.first() == first
}

pub fn Lorry.withdraw(edit self) {
  @order = none
  @bookings = []
  @must_keep = none
  @sent_after = none
}

fn is_too_weak(condition: Condition, gross: Int) -> Bool {
  not (condition is :open(limit) and limit >= gross)
}

// Whether a truck of this weight may be on the road until that minute.
pub fn Reference.may_use(self, id: RoadId, gross: Int, until: Int) -> Bool {
  if is_too_weak(@world.roads[id].condition, gross) { return false }
  warning = @warnings.get(id) else return true
  until <= minute_of(warning.starts) or not is_too_weak(warning.condition, gross)
}

// Whether every road of the order may be used at its expected time.
pub fn Reference.can_drive(self, lorry: Lorry, order: Order) -> Bool {
  stretches: List<(Route, Bool)> = match order {
    :fetch(trip) => [
      (trip.to_stand, false),
      (trip.delivery.to_mill, true),
      (trip.delivery.to_home, false),
    ]
    :deliver(delivery) | :go_home_by_mill(delivery) => [
      (delivery.to_mill, true),
      (delivery.to_home, false),
    ]
    :go_home(route) => [(route, lorry.load is not none)]
    :wait(_) => []
  }

  stretches.all(((route, is_loaded)) => route.legs.all(leg => {
    @may_use(leg.road, lorry.gross(is_loaded), minute_of(leg.arrives))
  }))
}

// Returns the first minute when the truck could be there, with `spare` minutes before each warning.
pub fn Reference.drive(
  self,
  lorry: Lorry,
  is_loaded: Bool,
  from: JunctionId,
  to: JunctionId,
  leaves: Int,
  spare: Int = 0,
) -> Int? {
  var best = Map.of_pairs([(from, leaves)]), has_changed = true
  while has_changed {
    has_changed = false
    for id, road in @world.roads {
      takes = minutes(if is_loaded { road.loaded_time } else { road.empty_time })
      for (a, b) in [road.ends, (road.ends.1, road.ends.0)] {
        time = (best.get(a) else continue) + takes
        if best.get(b) is some(known) and known <= time { continue }
        if not @may_use(id, lorry.gross(is_loaded), time + spare) { continue }
        best[b] = time
        has_changed = true
      }
    }
  }

  best.get(to)
}

pub fn Reference.promised(self, stand: StandId) -> Size {
  @lorries.count(lorry => lorry.stand() == stand)
}

fn Reference.usable_from(self, stop: Stop) -> List<Int> {
  @machines[stop].filter_map(machine => match machine.status {
    :working => min(machine.free_since, @now)
    :down_until(repair) if minute_of(repair) >= @now => minute_of(repair)
    :down_until(_) | :down => none
  })
}

// Sorts a line. Trucks at the gate that tie are left as they're listed.
pub fn Reference.rank(self, is_there: Bool, minute: Int, sent_after: Int?) -> (Bool, Int, Int) {
  (not is_there, minute, if is_there { 0 } else { sent_after else @orders_given })
}

// A truck is in line from `minute`, and is known not to have started before `waiting_at`.
data Arrival { is_asking: Bool, is_there: Bool, minute: Int, waiting_at: Int, sent_after: Int? }

// Returns the minute when each truck in the line starts to be served.
fn Reference.watch(self, stop: Stop, takes: Int, line: [Arrival]) -> List<Int> {
  var busy_until = @usable_from(stop), starts = List<Int>()
  var minute = line.first()?.waiting_at else 0
  while starts.size < line.size {
    for edit until in busy_until {
      while until <= minute and line.get(starts.size) is some(next) {
        if next.waiting_at > minute { break }
        starts.push(minute)
        until = max(minute + takes, @now)
      }
    }

    minute += 1
  }

  starts
}

fn Reference.turn(
  self,
  lorry: Lorry,
  stop: Stop,
  reaches: Int,
  is_there: Bool,
  takes: Int,
) -> Turn {
  held = lorry.bookings.find_where(held => held.stop == stop and held.is_there and is_there)
  arrives = if held is some(i) { lorry.bookings[i].arrives } else { reaches }

  asking = Arrival {
    is_asking: true,
    is_there,
    minute: arrives,
    waiting_at: max(arrives, @now),
    sent_after: lorry.sent_after,
  }

  var line = List<Arrival>()
  for other in @lorries {
    if other.id == lorry.id {
      if held is not none { line.push(asking) }
    } else if other.bookings.first_where(booking => booking.stop == stop) is some(booking) {
      minute = if booking.is_there { booking.arrives } else { max(booking.arrives, @now) }
      waiting_at = if booking.is_there { other.last_asked } else { minute }
      line.push(Arrival {
        is_asking: false,
        is_there: booking.is_there,
        minute,
        waiting_at,
        sent_after: other.sent_after,
      })
    }
  }

  if held is none { line.push(asking) }
  line.sort_by(arrival => @rank(arrival.is_there, arrival.minute, arrival.sent_after))

  all_starts = @watch(stop, takes, line)
  starts = all_starts[line.find_where(arrival => arrival.is_asking) else panic("it's in line")]
  without = @watch(stop, takes, line.filter(arrival => not arrival.is_asking))
  Turn {
    booking: Booking { stop, arrives, is_there },
    reaches,
    starts,
    ends: starts + takes,
    holds_up: all_starts.sum() - starts - without.sum(),
  }
}

// Plans a delivery, whether or not the shift has time for it.
pub fn Reference.delivery(self, lorry: Lorry, from: JunctionId, leaves: Int, spare: Int = 0) -> Plan
    fails Obstacle {
  mill = @world.mill
  reaches = @drive(lorry, true, from, mill.junction, leaves, spare) else fail :no_road
  is_there = lorry.load is not none and from == mill.junction
  turn = @turn(lorry, :mill, reaches, is_there, minutes(mill.unloading_time))
  returns = @drive(lorry, false, mill.junction, lorry.home, turn.ends, spare) else fail :no_road
  Plan { turns: [turn], returns }
}

// Plans a trip, whether or not the shift has time for it.
fn Reference.trip(self, lorry: Lorry, here: JunctionId, id: StandId, spare: Int) -> Plan
    fails Obstacle {
  stand = @world.stands[id]
  to_others = @lorries.count(other => other.id != lorry.id and other.stand() == id)
  if to_others >= stand.loads_left { fail :no_wood }
  if @usable_from(:stand(id)).is_empty() { fail :no_loader }

  reaches = @drive(lorry, false, here, stand.junction, @now, spare) else fail :no_road
  turn = @turn(lorry, :stand(id), reaches, here == stand.junction, minutes(stand.loading_time))
  back = @delivery(lorry, stand.junction, turn.ends, spare)
  Plan { turns: [turn, back.turns[0]], returns: back.returns }
}

// Work that's under way keeps the margin before each warning, if the shift has time for that.
fn Reference.safest(self, lorry: Lorry, plan_with: fn(Int) -> Plan fails Obstacle) -> Plan
    fails Obstacle {
  risky = plan_with(0)
  safe = plan_with(minutes(@policy.shift_margin)) catch _ { return risky }
  if lorry.shift_ends is some(ends) and safe.returns <= ends { safe } else { risky }
}

// The earliest end of a shift that allows the plan.
pub fn Reference.needs_until(self, lorry: Lorry, plan: Plan) -> Int {
  is_new_trip = plan.turns[0].booking.stop is :stand(id) and lorry.stand() != id
  plan.returns + if is_new_trip { minutes(@policy.shift_margin) } else { 0 }
}

// Every plan that has wood, a loader and roads, and the obstacles that the others met.
pub fn Reference.options(self, lorry: Lorry, here: JunctionId) -> (List<Plan>, List<Obstacle>) {
  var plans = List<Plan>(), obstacles = List<Obstacle>()
  if lorry.load is none {
    for id, _ in @world.stands {
      plans.push(
        if lorry.stand() == id {
          @safest(lorry, spare => @trip(lorry, here, id, spare))
        } else {
          @trip(Lorry { ..lorry, sent_after: none }, here, id, minutes(@policy.shift_margin))
        }
      ) catch obstacle {
        obstacles.push(obstacle)
      }
    }
  } else {
    plans.push(@safest(lorry, spare => @delivery(lorry, here, @now, spare))) catch obstacle {
      obstacles.push(obstacle)
    }
  }

  (plans, obstacles)
}

// The plan of a loaded truck that has no time to deliver, if the mill is its soonest way home.
fn Reference.way_by_mill(self, lorry: Lorry, here: JunctionId) -> Plan? {
  if lorry.load is none or here == lorry.home { return none }
  plan = @delivery(lorry, here, @now) catch _ { return none }
  straight = @drive(lorry, true, here, lorry.home, @now) else return plan
  if plan.returns < straight { plan } else { none }
}

// An age's share of the wood that's in the yard or coming, in hundredths of a percentage point.
fn Reference.share(self, lorry: Lorry, class: AgeClass) -> Int {
  var wood = @yard.map((age, kilograms) => (age, kilograms))
  for other in @lorries.filter(other => other.id != lorry.id) {
    if other.is_stuck() { continue }
    if other.load is some(load) { wood.push(load) }
    if other.stand() is some(id) { wood.push((@world.stands[id].age_class, other.wood())) }
  }

  of_class = wood.filter(pile => pile.0 == class).sum(pile => pile.1)
  of_class * 10_000 / max(wood.sum(pile => pile.1), 1)
}

// What a trip costs, and what the mix makes of its wood.
data Offer { plan: Plan, cost: Duration, handicap: Duration, worth: Duration }

fn Reference.offer(self, lorry: Lorry, plan: Plan) -> Offer {
  loading = plan.turns[0]
  :stand(id) = loading.booking.stop else return Offer { plan, cost: 0s, handicap: 0s, worth: 0s }
  is_under_way = lorry.stand() == id
  waits = loading.starts - loading.reaches
  queueing = waits + if is_under_way { 0 } else { loading.holds_up }

  var cost = (plan.turns[1].ends - @now - waits) * 1m
  if is_under_way { cost -= @policy.diversion_gain }
  if @yard.values().sum() < Int(@policy.low_yard) * 1000 {
    return Offer { plan, cost: cost + queueing * 1m, handicap: 0s, worth: 0s }
  }

  class = @world.stands[id].age_class
  (share, wanted) = (@share(lorry, class), @world.recipe[class])
  (rate, limit) = (@policy.mix_time_per_point, @policy.mix_time_limit)
  Offer {
    plan,
    cost: cost + queueing * @policy.queue_weight * 1m,
    handicap: (rate * (share - wanted * 100) / 100).clamp(-limit, limit),
    worth: (rate * (9000 - share * 100 / wanted) / 100).clamp(0s, limit * 2),
  }
}

// The plans that the truck may be given, of those that fit. There are several only if they tie.
pub fn Reference.best(self, lorry: Lorry, plans: [Plan]) -> List<Plan> {
  offers = plans.map(plan => @offer(lorry, plan))
  urgent =
    offers.filter(it => it.worth > 0s and offers.all(other => it.cost <= other.cost + it.worth))
  best = if urgent.is_empty() {
    offers.filter(it => offers.all(other => it.cost + it.handicap <= other.cost + other.handicap))
  } else {
    urgent.filter(it => urgent.all(other => it.cost - it.worth <= other.cost - other.worth))
  }

  best.map(it => it.plan)
}

// What a truck should be told.
pub type Answer =
  // Any one of these trips or deliveries.
  | work(List<Plan>)
  | home_by_mill(Plan)
  // The minute when the driver gets home, and why there's no work.
  | home(Int, Obstacle)
  // The minute when the truck asks again, and why there's no work.
  | wait(Int, Obstacle)

// An answer, with the truck's options and those of them that fit its shift.
pub data Choice { answer: Answer, plans: List<Plan>, fitting: List<Plan> }

pub fn Reference.choose(self, lorry: Lorry, here: JunctionId) -> Choice {
  ends = lorry.shift_ends else panic("it has a driver")
  (plans, obstacles) = @options(lorry, here)
  fitting = plans.filter(plan => @needs_until(lorry, plan) <= ends)
  kept =
    fitting.filter(it => lorry.must_keep is some(id) and it.turns[0].booking.stop == :stand(id))
  answer: Answer = if not kept.is_empty() {
    :work(kept)
  } else if not fitting.is_empty() {
    :work(@best(lorry, fitting))
  } else if @way_by_mill(lorry, here) is some(plan) {
    :home_by_mill(plan)
  } else {
    @idle(lorry, here, ends, obstacles + plans.map(_ => Obstacle.no_time))
  }

  Choice { answer, plans, fitting }
}

fn Reference.idle(
  self,
  lorry: Lorry,
  here: JunctionId,
  ends: Int,
  obstacles: [Obstacle],
) -> Answer {
  asks_again = @now + minutes(@policy.ask_again_after)
  at_home = @drive(lorry, lorry.load is not none, here, lorry.home, @now)
    else return :wait(asks_again, :no_way_home)
  reason = [Obstacle.no_time, :no_road, :no_loader].first_where(it => obstacles.has(it))
    else Obstacle.no_wood
  may_wait = @home_after_a_wait(lorry, here) is some(returns) and returns <= ends
  if here != lorry.home and (reason == :no_time or not may_wait) {
    :home(at_home, reason)
  } else {
    :wait(asks_again, reason)
  }
}

// When the driver would be home after one more wait, with the margin before each warning.
pub fn Reference.home_after_a_wait(self, lorry: Lorry, here: JunctionId) -> Int? {
  leaves = @now + minutes(@policy.ask_again_after)
  @drive(lorry, lorry.load is not none, here, lorry.home, leaves, minutes(@policy.shift_margin))
}
