// Runs random days in random regions. Each step makes the same call on the dispatcher and on the
// reference, and expects the same answer.

import random { Rng }
import /dispatcher { Dispatcher, Loads }
import /src/fleet { Shift, TruckId }
import /src/forest { StandId }
import /src/queues { LoaderStatus }
import /src/roads { Condition, JunctionId, RoadId, Warning }
import ../helpers/common { at }
import ./books
import ./judge { judge }
import ./outcomes {
  Outcome, outcome_of_move, outcomes_of_moved_shifts, outcomes_of_order, outcomes_of_warnings,
  usual_outcomes,
}
import ./reference { Reference }
import ./regions {
  any_condition, any_junction, any_policy, any_stand, any_stock, any_weights, any_world, pick,
}

const truck_count = 6

data Day { rng: Rng, dispatcher: Dispatcher, model: Reference, seen: Set<Outcome> = Set() }

fn Day.new(seed: Int) -> Day {
  var rng = random.new(seed)
  (world, policy) = (any_world(edit rng), any_policy(edit rng))
  dispatcher = Dispatcher(world, policy, at(0))
  var day = Day { rng, dispatcher, model: books.open(world, policy) }
  for i in 0..truck_count {
    weights = any_weights(edit day.rng)
    day.dispatcher.add_truck(TruckId(i), weights)
    books.add_truck(edit day.model, TruckId(i), weights)
    day.start_shift(i, any_junction(edit day.rng), day.rng.below(200))
  }

  day
}

fn Day.start_shift(edit self, i: Int, home: JunctionId, ends: Int) {
  @dispatcher.start_shift(@model.lorries[i].id, Shift { home, ends: at(ends) })
  books.start_shift(edit @model, i, home, ends)
}

fn Day.end_shift(edit self, i: Int) {
  @dispatcher.end_shift(@model.lorries[i].id)
  books.end_shift(edit @model, i)
}

// The new end is often within a minute of the return that the truck's order expects.
fn Day.move_shift_end(edit self, i: Int) {
  lorry = @model.lorries[i]
  ends = (lorry.returns() else @model.now) + pick(edit @rng, [-1, 0, 1, @rng.below(200) - 30])
  if lorry.shift_ends is none {
    expect @dispatcher.move_shift_end(lorry.id, at(ends)) fails :no_driver(_)
    return
  }

  expect @dispatcher.move_shift_end(lorry.id, at(ends))
    == books.move_shift_end(edit @model, i, ends)
  if outcome_of_move(lorry, ends) is some(outcome) { @seen.add(outcome) }
}

fn Day.ask(edit self, i: Int, here: JunctionId) {
  lorry = @model.lorries[i]
  if lorry.shift_ends is none {
    expect @dispatcher.next_order(lorry.id, here, at(@model.now)) fails :no_driver(_)
    return
  }

  order = @dispatcher.next_order(lorry.id, here, at(@model.now))
  expect @model.can_drive(lorry, order)
  choice = @model.choose(lorry, here)
  plan = judge(order, choice.answer)
  @seen.extend(outcomes_of_order(@model, lorry, here, choice, plan))
  books.record_order(edit @model, i, order, plan)
}

// Ends the shift within a minute of what the truck's shortest trip needs, and asks.
fn Day.ask_with_no_time_to_spare(edit self, i: Int, here: JunctionId) {
  @start_shift(i, any_junction(edit @rng), 0)
  lorry = @model.lorries[i]
  needed = @model.options(lorry, here).0.map(plan => @model.needs_until(lorry, plan)).min()
  @start_shift(i, lorry.home, (needed else @model.now + 5) + @rng.below(3) - 1)
  @ask(i, here)
}

// The truck asks from its next junction, or from the queue that it's in. It may be early or late.
fn Day.drive_on(edit self, i: Int) {
  lorry = @model.lorries[i]
  (route, end) = match lorry.order {
    some(:fetch(trip)) => (trip.to_stand, @model.world.stands[trip.stand].junction)
    some(:deliver(delivery) | :go_home_by_mill(delivery)) =>
      (delivery.to_mill, @model.world.mill.junction)
    some(:go_home(route)) => (route, lorry.home)
    some(:wait(_)) | none => return @ask(i, any_junction(edit @rng))
  }

  @ask(i, route.legs.first()?.to else end)
}

// The minute that a report is dated, which is sometimes wrong.
fn Day.report_date(edit self) -> Int { @model.now + pick(edit @rng, [0, 0, 0, 0, 0, -5, 5, 1440]) }

fn Day.load_or_unload(edit self, i: Int, any_stand_id: StandId) {
  lorry = @model.lorries[i]
  dated = @report_date()
  if lorry.load is not none {
    @dispatcher.report_unloaded(lorry.id, at(dated))
    books.unload(edit @model, i, dated)
    return
  }

  id = lorry.stand() else any_stand_id
  gross = u32(Int(lorry.weights.full) + pick(edit @rng, [0, 0, 1, -20_000]))
  losers = @dispatcher.report_loaded(lorry.id, id, gross, at(dated))
  expect losers == books.load(edit @model, i, id, gross, dated)
  if not losers.is_empty() { @seen.add(:loses_its_promise) }
}

fn Day.recount(edit self, stand: StandId) {
  loads = u32(@rng.below(8))
  losers = @dispatcher.report_loads_left(stand, loads)
  expect losers == books.recount(edit @model, stand, loads)
  if not losers.is_empty() { @seen.add(:loses_its_promise) }
}

fn Day.change_a_road(edit self) {
  (id, condition) = (RoadId(@rng.below(@model.world.roads.size)), any_condition(edit @rng))
  expect @dispatcher.report_road(id, condition) == books.set_road(edit @model, id, condition)
}

// Most warnings start while the orders that are out are still being driven.
fn Day.change_a_warning(edit self) {
  id = RoadId(@rng.below(@model.world.roads.size))
  if @rng.below(3) == 0 {
    expect @dispatcher.lift_warning(id) == books.lift_warning(edit @model, id)
    return
  }

  condition = if @rng.below(2) == 0 { Condition.closed } else { any_condition(edit @rng) }
  warning = Warning { starts: at(@model.now + @rng.below(35) - 5), condition }
  called_before = books.to_call_about_roads(@model).size
  named = @dispatcher.report_warning(id, warning)
  expect named == books.set_warning(edit @model, id, warning)
  if named.size > called_before { @seen.add(:caught_by_a_warning) }
}

fn Day.change_a_loader(edit self, stand: StandId) {
  dated = @report_date()
  loader = @rng.below(@model.machines[:stand(stand)].size)
  repair = at(@model.now + @rng.below(10))
  status = pick(edit @rng, [LoaderStatus.working, :working, :down, :down_until(repair)])
  expect @dispatcher.report_loader(stand, loader, status, at(dated))
    == books.set_loader(edit @model, stand, loader, status, dated)
}

fn Day.count_the_yard(edit self) {
  counted = any_stock(edit @rng)
  @dispatcher.report_yard(counted)
  books.count_yard(edit @model, counted)
}

fn Day.add_a_stand(edit self) {
  (id, stand) = (StandId(@model.world.stands.size), any_stand(edit @rng))
  @dispatcher.add_stand(id, stand, at(@model.now))
  books.add_stand(edit @model, id, stand)
}

fn Day.take_a_step(edit self) {
  (i, here) = (@rng.below(truck_count), any_junction(edit @rng))
  stand = StandId(@rng.below(@model.world.stands.size))
  match @rng.below(100) {
    0..=39 => @drive_on(i)
    40..=47 => @ask(i, here)
    48..=53 => @ask_with_no_time_to_spare(i, here)
    54..=63 => @load_or_unload(i, stand)
    64..=67 => @start_shift(i, here, @model.now + @rng.below(200))
    68..=71 => @change_a_road()
    72..=76 => @change_a_loader(stand)
    77..=80 => @recount(stand)
    81..=84 => @count_the_yard()
    85 => @add_a_stand()
    86 => @end_shift(i)
    // The clock sometimes steps back.
    else => @model.now += @rng.below(9) - 1
  }

  for id, each_stand in @model.world.stands {
    expect @dispatcher.loads(id)
      == Loads { left: each_stand.loads_left, promised: @model.promised(id) }
  }
}

table DayKind | has_warnings: Bool | moves_shifts: Bool {
  plain       | false              | false
  warned      | true               | false
  moved       | false              | true
  both        | true               | true
}

fn run_day(seed: Int, kind: DayKind) -> Set<Outcome> {
  var day = Day(seed)
  for _ in 0..150 {
    if kind.has_warnings and day.rng.below(5) == 0 { day.change_a_warning() }
    if kind.moves_shifts and day.rng.below(5) == 0 {
      day.move_shift_end(day.rng.below(truck_count))
    }

    day.take_a_step()
  }

  day.seen
}

// A thorough run gives a test this slow only 200 inputs, so each is the seed of many days.
test "every answer of a random day is the reference's" (seed: Int) {
  set_time_limit(120s)
  var rng = random.new(seed)
  for _ in 0..14 {
    for kind in DayKind.all { _ = run_day(rng.below(1 << 60), kind) }
  }
}

test "a hundred fixed days agree with the reference, and reach every outcome of their kind" {
  set_time_limit(120s)
  (kind, outcomes) = each(
    (DayKind.plain, usual_outcomes),
    (DayKind.warned, outcomes_of_warnings),
    (DayKind.moved, outcomes_of_moved_shifts),
  )
  var seen = Set<Outcome>()
  for seed in 0..100 { seen.add_all(run_day(seed, kind)) }
  expect seen.has_all(Set.of(outcomes))
  expect Set.of(usual_outcomes + outcomes).has_all(seen)
}
