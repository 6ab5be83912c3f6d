// Runs random days in random regions, and compares every answer with the reference's. All of the
// numbers are small, so that ties and trips that only just fit are common.

import random { Rng }
import ../dispatcher { Dispatcher, Loads, Setup }
import ../src/fleet { Shift, TruckId, Weights }
import ../src/forest { AgeClass, Mill, Stand, StandId }
import ../src/mix { Recipe }
import ../src/orders { Delivery, Obstacle, Order, Wait }
import ../src/policy { Policy }
import ../src/queues { LoaderStatus, Visit }
import ../src/roads { Condition, JunctionId, Road, RoadId, Route, Warning }
import ./helpers/common { at, minute_of, minutes }
import ./reference { Lorry, Machine, Plan, Reference, Stop, Turn }

const junction_count = 5
const truck_count = 6

fn pick<T: Copy>(edit rng: Rng, choices: [T]) -> T { choices[rng.below(choices.size)] }
fn any_junction(edit rng: Rng) -> JunctionId { JunctionId(rng.below(junction_count)) }

// Each limit is some truck's weight, empty or full.
fn any_condition(edit rng: Rng) -> Condition {
  if rng.below(12) == 0 { return :closed }
  :open(u32(pick(edit rng, [20, 50, 70, 80, 80, 80, 80, 80]) * 1000))
}

fn any_stand(edit rng: Rng) -> Stand {
  Stand {
    junction: any_junction(edit rng),
    age_class: AgeClass(rng.below(3)),
    loads_left: u32(rng.below(8)),
    loaders: u8(pick(edit rng, [1, 1, 2, 3])),
    loading_time: rng.below(12) * 1m,
  }
}

fn any_world(edit rng: Rng) -> Setup {
  var roads = Map<RoadId, Road>(), stands = Map<StandId, Stand>()
  for i in 0..junction_count + rng.below(5) {
    roads[RoadId(i)] = Road {
      ends: (JunctionId(i % junction_count), any_junction(edit rng)),
      empty_time: rng.below(6) * 1m,
      loaded_time: rng.below(9) * 1m,
      condition: any_condition(edit rng),
    }
  }

  for i in 0..1 + rng.below(3) { stands[StandId(i)] = any_stand(edit rng) }
  mill = Mill {
    junction: any_junction(edit rng),
    cranes: u8(1 + rng.below(2)),
    unloading_time: rng.below(8) * 1m,
  }

  recipe: Recipe = Map.of_pairs([(AgeClass(0), 20), (AgeClass(1), 30), (AgeClass(2), 50)])
  Setup { roads, mill, recipe, stands }
}

fn any_policy(edit rng: Rng) -> Policy {
  Policy {
    queue_weight: u8(rng.below(4)),
    mix_time_per_point: rng.below(4) * 10s,
    mix_time_limit: rng.below(10) * 1m,
    low_yard: u32(rng.below(4) * 50),
    diversion_gain: rng.below(5) * 1m,
    shift_margin: rng.below(4) * 1m,
    ask_again_after: rng.below(4) * 1m,
  }
}

// `seen` names the kinds of answer that have come up.
data Day { rng: Rng, dispatcher: Dispatcher, model: Reference, seen: Set<Text> = Set() }

fn idle_machines(count: u8, now: Int) -> List<Machine> {
  List.filled(count, Machine { status: :working, free_since: now })
}

fn Day.new(seed: Int) -> Day {
  var rng = random.new(seed)
  (world, policy) = (any_world(edit rng), any_policy(edit rng))
  var machines = Map.of_pairs([(Stop.mill, idle_machines(world.mill.cranes, 0))])
  for id, stand in world.stands { machines[:stand(id)] = idle_machines(stand.loaders, 0) }

  dispatcher = Dispatcher(world, policy, at(0))
  var day = Day { rng, dispatcher, model: Reference { world, policy, machines, lorries: [] } }
  for i in 0..truck_count {
    weights = Weights {
      empty: u32(pick(edit day.rng, [20, 20, 25]) * 1000),
      full: u32(pick(edit day.rng, [50, 70]) * 1000),
    }

    day.dispatcher.add_truck(TruckId(i), weights)
    day.model.lorries.push(Lorry { id: TruckId(i), weights, home: JunctionId(0) })
    day.start_shift(i, any_junction(edit day.rng), day.rng.below(200))
  }

  day
}

fn Day.start_shift(edit self, i: Int, home: JunctionId, ends: Int) {
  lorry = @model.lorries[i]
  @dispatcher.start_shift(lorry.id, Shift { home, ends: at(ends) })
  @model.lorries[i] = Lorry { ..lorry, home, shift_ends: ends }
  @model.lorries[i].withdraw()
}

// The new end is often within a minute of the return that the truck's order expects.
fn Day.move_shift_end(edit self, i: Int) {
  edit lorry = @model.lorries[i]
  returns: Int? = match lorry.order {
    some(:fetch(trip)) => minute_of(trip.delivery.to_home.arrives)
    some(:deliver(delivery) | :go_home_by_mill(delivery)) => minute_of(delivery.to_home.arrives)
    some(:go_home(_) | :wait(_)) | none => none
  }

  ends = (returns else @model.now) + pick(edit @rng, [-1, 0, 1, @rng.below(200) - 30])
  if lorry.shift_ends is none {
    expect @dispatcher.move_shift_end(lorry.id, at(ends)) fails :no_driver(_)
    return
  }

  lorry.shift_ends = ends
  is_late = returns is some(minute) and minute > ends
  is_idle = lorry.order is some(:wait(_) | :go_home(_) | :go_home_by_mill(_))
  to_call: List<TruckId> = if is_idle or is_late { [lorry.id] } else { [] }
  expect @dispatcher.move_shift_end(lorry.id, at(ends)) == to_call

  if is_idle {
    @seen.add("called for its new end")
  } else if is_late and lorry.order is some(:deliver(delivery)) {
    lorry.order = :go_home_by_mill(delivery)
    @seen.add("delivery cut short")
  } else if is_late {
    lorry.withdraw()
    @seen.add("fetch cut short")
  } else if returns == ends {
    @seen.add("just keeps its trip")
  }
}

fn is_timed_as(route: Route, visit: Visit, turn: Turn) -> Bool {
  route.arrives == at(turn.reaches)
    and visit
      == Visit { arrives: at(turn.booking.arrives), starts: at(turn.starts), ends: at(turn.ends) }
}

fn is_delivered_as(delivery: Delivery, plan: Plan) -> Bool {
  is_timed_as(delivery.to_mill, delivery.unloading, plan.turns[plan.turns.size - 1])
    and delivery.to_home.arrives == at(plan.returns)
}

fn is_order_for(order: Order, plan: Plan) -> Bool {
  first = plan.turns[0]
  match order {
    :fetch(trip) => first.booking.stop == :stand(trip.stand)
      and is_timed_as(trip.to_stand, trip.loading, first)
      and is_delivered_as(trip.delivery, plan)
    :deliver(delivery) => first.booking.stop == :mill and is_delivered_as(delivery, plan)
    :go_home(_) | :go_home_by_mill(_) | :wait(_) => false
  }
}

fn Day.expect_idle(edit self, order: Order, lorry: Lorry, here: JunctionId, obstacles: [Obstacle]) {
  Reference { now, policy, .. } = @model
  ask_again_at = at(now) + policy.ask_again_after
  (is_loaded, margin) = (lorry.load is not none, minutes(policy.shift_margin))
  to_home = @model.drive(lorry, is_loaded, here, lorry.home, now)
  after_wait = @model.drive(lorry, is_loaded, here, lorry.home, minute_of(ask_again_at), margin)
  may_wait = after_wait is some(returns) and returns <= (lorry.shift_ends else 0)
  var reason = [Obstacle.no_time, :no_road, :no_loader].first_where(it => obstacles.has(it))
    else Obstacle.no_wood
  if to_home is none { reason = :no_way_home }

  if here != lorry.home and to_home is some(time) and (reason == :no_time or not may_wait) {
    expect order is :go_home(route) and route.arrives == at(time)
    if reason != :no_time and after_wait is none { @seen.add("home before a warning") }
    @seen.add(if reason == :no_time { "home at once" } else { "home at the last moment" })
  } else {
    expect order == :wait(Wait { reason, ask_again_at })
    @seen.add(reason.name)
  }
}

// Whether every road of the order may be used at its expected time.
fn Day.can_drive(self, lorry: Lorry, order: Order) -> Bool {
  stretches: List<(Route, Bool)> = match order {
    :fetch(trip) => [
      (trip.to_stand, false),
      (trip.delivery.to_mill, true),
      (trip.delivery.to_home, false),
    ]
    :deliver(delivery) | :go_home_by_mill(delivery) => [
      (delivery.to_mill, true),
      (delivery.to_home, false),
    ]
    :go_home(route) => [(route, lorry.load is not none)]
    :wait(_) => []
  }

  stretches.all(((route, is_loaded)) => route.legs.all(leg => {
    @model.may_use(leg.road, lorry.gross(is_loaded), minute_of(leg.arrives))
  }))
}

fn Day.ask(edit self, i: Int, here: JunctionId) {
  lorry = @model.lorries[i]
  ends = lorry.shift_ends else {
    expect @dispatcher.next_order(lorry.id, here, at(@model.now)) fails :no_driver(_)
    return
  }

  order = @dispatcher.next_order(lorry.id, here, at(@model.now))
  expect @can_drive(lorry, order)
  (plans, obstacles) = @model.options(lorry, here)
  fitting = plans.filter(plan => @model.needs_until(lorry, plan) <= ends)
  var next = Lorry { ..lorry, order, bookings: [], last_asked: @model.now, must_keep: none }
  if fitting.is_empty() and @model.way_by_mill(lorry, here) is some(plan) {
    expect order is :go_home_by_mill(delivery) and is_delivered_as(delivery, plan)
    next.bookings = plan.turns.map(turn => turn.booking)
    @seen.add("home by the mill")
  } else if fitting.is_empty() {
    @expect_idle(order, lorry, here, obstacles + plans.map(_ => Obstacle.no_time))
    if plans.any(plan => @model.needs_until(lorry, plan) == ends + 1) { @seen.add("just too long") }
  } else {
    plan = fitting.first_where(plan => is_order_for(order, plan))
      else panic("{order} is none of {fitting}")
    best = @model.best(lorry, fitting)
    if lorry.must_keep is some(id)
        and fitting.first_where(it => it.turns[0].booking.stop == :stand(id)) is some(kept) {
      expect plan == kept
      if not best.has(plan) { @seen.add("isn't diverted again") }
    } else {
      expect best.has(plan)
    }

    next.bookings = plan.turns.map(turn => turn.booking)
    if lorry.stand() is some(id) and (next.stand() != id or lorry.must_keep == id) {
      next.must_keep = next.stand()
    }

    if @model.needs_until(lorry, plan) == ends { @seen.add("just fits") }
    if not Reference { ..@model, warnings: Map() }.options(lorry, here).0.has(plan) {
      @seen.add("goes around a warning")
    }

    if plan.turns.all(turn => turn.starts > turn.reaches) { @seen.add("queues") }
    if fitting.size > 1 and lorry.stand() is some(id) and next.stand() != id {
      @seen.add("diverted")
    }
  }

  if next.bookings.is_empty() {
    next.sent_after = none
  } else if lorry.sent_after is none or next.stand() != lorry.stand() {
    next.sent_after = @model.orders_given
  }

  @model.orders_given += 1
  if next.bookings.first() is some(first) and first.is_there and lorry.bookings.first() == first {
    @model.lorries[i] = next
    @seen.add(
      if fitting.is_empty() { "keeps its place on the way home" } else { "keeps its place" }
    )
  } else {
    @model.lorries.remove(i)
    @model.lorries.push(next)
  }
}

// Ends the shift within a minute of what the truck's shortest trip needs, and asks.
fn Day.ask_with_no_time_to_spare(edit self, i: Int, here: JunctionId) {
  @start_shift(i, any_junction(edit @rng), 0)
  lorry = @model.lorries[i]
  needed = @model.options(lorry, here).0.map(plan => @model.needs_until(lorry, plan)).min()
  @start_shift(i, lorry.home, (needed else @model.now + 5) + @rng.below(3) - 1)
  @ask(i, here)
}

// The truck asks from its next junction, or from the queue that it's in. It may be early or late.
fn Day.drive_on(edit self, i: Int) {
  lorry = @model.lorries[i]
  (route, end) = match lorry.order {
    some(:fetch(trip)) => (trip.to_stand, @model.world.stands[trip.stand].junction)
    some(:deliver(delivery) | :go_home_by_mill(delivery)) =>
      (delivery.to_mill, @model.world.mill.junction)
    some(:go_home(route)) => (route, lorry.home)
    some(:wait(_)) | none => return @ask(i, any_junction(edit @rng))
  }

  @ask(i, route.legs.first()?.to else end)
}

// The minute that a report is dated, which is sometimes wrong.
fn Day.report_date(edit self) -> Int { @model.now + pick(edit @rng, [0, 0, 0, 0, 0, -5, 5, 1440]) }

fn Day.free_a_machine(edit self, stop: Stop, dated: Int) {
  edit machines = @model.machines[stop]
  longest = machines.filter(machine => machine.status == :working).min_by(it => it.free_since)
  if longest is some(machine) and machines.find(machine) is some(i) {
    machines[i].free_since = dated
  }
}

// Returns the trucks that lose their promises at a stand, from the back of its line.
fn Day.recount(edit self, stand: StandId, loads: u32) -> List<TruckId> {
  @model.world.stands[stand].loads_left = loads
  var line = @model.lorries.filter(lorry => lorry.stand() == stand)
  line.sort_by(
    lorry => @model.rank(lorry.bookings[0].is_there, lorry.bookings[0].arrives, lorry.sent_after)
  )
  losers = line.reversed().first_items(max(line.size - loads, 0)).map(lorry => lorry.id)
  for edit lorry in @model.lorries {
    if losers.has(lorry.id) { lorry.withdraw() }
  }

  if not losers.is_empty() { @seen.add("loses its promise") }
  losers
}

fn Day.load_or_unload(edit self, i: Int, any_stand_id: StandId) {
  lorry = @model.lorries[i]
  dated = @report_date()
  @model.lorries[i].withdraw()
  if lorry.load is some((class, kilograms)) {
    @dispatcher.report_unloaded(lorry.id, at(dated))
    @model.lorries[i].load = none
    @model.yard.get_or_insert(class, 0) += kilograms
    @free_a_machine(:mill, dated)
    return
  }

  id = lorry.stand() else any_stand_id
  stand = @model.world.stands[id]
  gross = u32(Int(lorry.weights.full) + pick(edit @rng, [0, 0, 1, -20_000]))
  @model.lorries[i].load = (stand.age_class, Int(gross) - lorry.weights.empty)
  @model.lorries[i].sent_after = lorry.sent_after
  @free_a_machine(:stand(id), dated)
  losers = @recount(id, u32(max(Int(stand.loads_left) - 1, 0)))
  expect @dispatcher.report_loaded(lorry.id, id, gross, at(dated)) == losers
}

fn Day.trucks_where(self, test: fn(Lorry) -> Bool) -> List<TruckId> {
  @model.lorries.filter(test).map(lorry => lorry.id).sorted()
}

// A truck that's named is free to be diverted again.
fn Day.expect_named(edit self, named: [TruckId], expected: [TruckId]) {
  expect named == expected
  for edit lorry in @model.lorries {
    if expected.has(lorry.id) { lorry.must_keep = none }
  }
}

fn Day.to_call_about_roads(self) -> List<TruckId> {
  @trucks_where(
    lorry => lorry.order is some(order) and (order is :wait(_) or not @can_drive(lorry, order))
  )
}

fn Day.change_a_road(edit self) {
  (id, condition) = (RoadId(@rng.below(@model.world.roads.size)), any_condition(edit @rng))
  @model.world.roads[id].condition = condition
  named = @dispatcher.report_road(id, condition)
  @expect_named(named, @to_call_about_roads())
}

// Most warnings start while the orders that are out are still being driven.
fn Day.change_a_warning(edit self) {
  id = RoadId(@rng.below(@model.world.roads.size))
  if @rng.below(3) == 0 {
    _ = @model.warnings.swap_remove(id)
    named = @dispatcher.lift_warning(id)
    @expect_named(named, @to_call_about_roads())
    return
  }

  condition = if @rng.below(2) == 0 { Condition.closed } else { any_condition(edit @rng) }
  warning = Warning { starts: at(@model.now + @rng.below(35) - 5), condition }
  called_before = @to_call_about_roads()
  @model.warnings[id] = warning
  to_call = @dispatcher.report_warning(id, warning)
  @expect_named(to_call, @to_call_about_roads())
  if to_call.size > called_before.size { @seen.add("caught by a warning") }
}

fn Day.change_a_loader(edit self, stand: StandId) {
  dated = @report_date()
  loader = @rng.below(@model.machines[:stand(stand)].size)
  repair = at(@model.now + @rng.below(10))
  status = pick(edit @rng, [LoaderStatus.working, :working, :down, :down_until(repair)])
  edit machine = @model.machines[:stand(stand)][loader]
  is_late = machine.status is :down_until(due) and minute_of(due) < dated
  if machine.status != status { machine = Machine { status, free_since: dated } }

  to_call = @trucks_where(lorry => (status != :working or is_late) and lorry.stand() == stand)
  named = @dispatcher.report_loader(stand, loader, status, at(dated))
  @expect_named(named, to_call)
}

fn Day.count_the_yard(edit self) {
  var stock = Map<AgeClass, u32>()
  @model.yard.clear()
  for class in 0..3 {
    if @rng.below(3) == 0 { continue }
    tonnes = @rng.below(5) * 25
    stock[AgeClass(class)] = u32(tonnes)
    @model.yard[AgeClass(class)] = tonnes * 1000
  }

  @dispatcher.report_yard(stock)
}

fn Day.add_a_stand(edit self) {
  (id, stand) = (StandId(@model.world.stands.size), any_stand(edit @rng))
  @dispatcher.add_stand(id, stand, at(@model.now))
  @model.world.stands[id] = stand
  @model.machines[:stand(id)] = idle_machines(stand.loaders, @model.now)
}

fn Day.take_a_step(edit self) {
  (i, here) = (@rng.below(truck_count), any_junction(edit @rng))
  stand = StandId(@rng.below(@model.world.stands.size))
  match @rng.below(100) {
    0..=39 => @drive_on(i)
    40..=47 => @ask(i, here)
    48..=53 => @ask_with_no_time_to_spare(i, here)
    54..=63 => @load_or_unload(i, stand)
    64..=67 => @start_shift(i, here, @model.now + @rng.below(200))
    68..=71 => @change_a_road()
    72..=76 => @change_a_loader(stand)
    77..=80 => {
      loads = u32(@rng.below(8))
      losers = @recount(stand, loads)
      expect @dispatcher.report_loads_left(stand, loads) == losers
    }
    81..=84 => @count_the_yard()
    85 => @add_a_stand()
    86 => {
      @dispatcher.end_shift(@model.lorries[i].id)
      @model.lorries[i].shift_ends = none
      @model.lorries[i].withdraw()
    }
    // The clock sometimes steps back.
    else => @model.now += @rng.below(9) - 1
  }

  for id, each_stand in @model.world.stands {
    expect @dispatcher.loads(id)
      == Loads { left: each_stand.loads_left, promised: @model.promised(id) }
  }
}

fn run_day(seed: Int, has_warnings: Bool = false, moves_shifts: Bool = false) -> Set<Text> {
  var day = Day(seed)
  for _ in 0..150 {
    if has_warnings and day.rng.below(5) == 0 { day.change_a_warning() }
    if moves_shifts and day.rng.below(5) == 0 { day.move_shift_end(day.rng.below(truck_count)) }
    day.take_a_step()
  }

  day.seen
}

test "every answer of a random day is the reference's" (seed: Int) { _ = run_day(seed) }

test "every answer of a random day with warnings is the reference's" (seed: Int) {
  _ = run_day(seed, has_warnings: true)
}

test "every answer of a random day with moved shifts is the reference's" (
  seed: Int,
  has_warnings: Bool,
) {
  _ = run_day(seed, has_warnings, moves_shifts: true)
}

test "a hundred fixed days with moved shifts agree with the reference, and reach each outcome" {
  set_time_limit(120s)
  var seen = Set<Text>()
  for seed in 0..100 { seen.add_all(run_day(seed, moves_shifts: true)) }
  expect seen.has_all(Set.of([
    "called for its new end",
    "delivery cut short",
    "fetch cut short",
    "just keeps its trip",
  ]))
}

test "a hundred fixed days with warnings agree with the reference, and the warnings matter" {
  set_time_limit(120s)
  var seen = Set<Text>()
  for seed in 0..100 { seen.add_all(run_day(seed, has_warnings: true)) }
  expect seen.has_all(Set.of([
    "goes around a warning",
    "home before a warning",
    "caught by a warning",
  ]))
}

test "a hundred fixed days agree with the reference, and reach every kind of answer" {
  set_time_limit(120s)
  var seen = Set<Text>()
  for seed in 0..100 { seen.add_all(run_day(seed)) }
  expect seen == Set.of([
    "no_wood",
    "no_loader",
    "no_road",
    "no_time",
    "no_way_home",
    "home at once",
    "home by the mill",
    "home at the last moment",
    "just fits",
    "just too long",
    "queues",
    "diverted",
    "isn't diverted again",
    "keeps its place",
    "keeps its place on the way home",
    "loses its promise",
  ])
}
