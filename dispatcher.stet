// Sends each emptied timber truck to a harvest site. The calling service keeps the radios and the
// clock. It reports what happens, and asks for an order whenever a truck reaches a junction.

import ./src/claims/calling { calls_enough }
import ./src/claims/diversions { keeps_its_stand, stays_diverted }
import ./src/claims/idleness { goes_home_soonest, idles_rightly, keeps_way_home }
import ./src/claims/predictions { allows_for_queues, next_tickets }
import ./src/claims/promises { are_last_in_line, is_under_way, loads_at, promises }
import ./src/claims/reports {
  adds_wood, frees_one, has_opened_mill, has_opened_stand, is_set_back, keeps_layout,
  keeps_other_stands, keeps_others, kilograms_of, loaders_at, only_frees, only_withdraws,
  sets_loads, sets_status, sets_warning,
}
import ./src/claims/routes { is_on_map }
import ./src/claims/shifts { is_home_in_time, is_idle, without_trip }
import ./src/claims/state { cranes_all_work, has_its_stand, has_its_tickets, has_use_for_all_wood }
import ./src/claims/timetables { is_sound_order, takes_quickest_roads }
import ./src/claims/work { misses_no_work, risks_no_margin }
import ./src/fleet {
  Cargo, Fleet, Shift, Truck, TruckId, Weights, name_for_roads, name_where, promised_loads,
  withdraw_excess,
}
import ./src/forest { AgeClass, Forest, Mill, Stand, StandId }
import ./src/mix { Recipe, Tonnes, Yard }
import ./src/orders { Order }
import ./src/planner { choose_order }
import ./src/policy { Policy }
import ./src/queues { LoaderStatus }
import ./src/request { Request, request_of }
import ./src/roads { Condition, JunctionId, Kilograms, Network, Road, RoadId, Warning }

// The junctions are those that the roads end at.
pub data Setup { roads: Map<RoadId, Road>, mill: Mill, recipe: Recipe, stands: Map<StandId, Stand> }

pub data Loads { left: u32, promised: Size }

// Why a call was refused. A refused call changes nothing.
pub type Problem =
  | unknown_age_class(AgeClass)
  | unknown_junction(JunctionId)
  | unknown_road(RoadId)
  | unknown_stand(StandId)
  | unknown_loader(StandId)
  | unknown_truck(TruckId)
  | duplicate_stand(StandId)
  | duplicate_truck(TruckId)
  | no_driver(TruckId)
  | already_loaded(TruckId)
  | not_loaded(TruckId)
  | too_light(TruckId)

Problem is Shown {
  fn text(self) -> Text {
    match self {
      :unknown_age_class(id) => "age class {Int(id)} isn't in the mill's recipe"
      :unknown_junction(id) => "no road ends at junction {Int(id)}"
      :unknown_road(id) => "there's no road {Int(id)}"
      :unknown_stand(id) => "there's no stand {Int(id)}"
      :unknown_loader(id) => "stand {Int(id)} has no such loader"
      :unknown_truck(id) => "there's no truck {Int(id)}"
      :duplicate_stand(id) => "there's already a stand {Int(id)}"
      :duplicate_truck(id) => "there's already a truck {Int(id)}"
      :no_driver(id) => "truck {Int(id)} has no driver on shift"
      :already_loaded(id) => "truck {Int(id)} is already loaded"
      :not_loaded(id) => "truck {Int(id)} has no load"
      :too_light(id) => "truck {Int(id)} can't be loaded and weigh no more than it does empty"
    }
  }
}

// All that's known about one mill's roads, stands and trucks.
pub type Dispatcher {
  forest: Forest,
  yard: Yard,
  policy: Policy,
  trucks: Fleet = Map(),
  last_ticket: Size = 0,
}
  claim every stand: StandId { promises(@trucks, stand) <= loads_at(@forest, stand) }
  claim every method {
    if fails { identical(self, old self) }
  }
  claim every _, truck in @trucks { is_home_in_time(truck) }
  claim every _, truck in @trucks { has_its_tickets(truck) }
  // A truck that's sent later loses a tie to every one that was sent before.
  claim every _, truck in @trucks {
    if truck.tickets is some(held) { held.road <= @last_ticket and held.gate <= @last_ticket }
  }
  // A diversion doesn't outlive its order.
  claim every _, truck in @trucks {
    if truck.is_diverted { truck.order is some(:fetch(_)) }
  }
  claim every method except [add_stand, report_loaded, report_loads_left] {
    every stand: StandId { loads_at(@forest, stand) == loads_at(old @forest, stand) }
  }
  claim cranes_all_work(@forest) and has_use_for_all_wood(@forest, @yard)
  claim every _, truck in @trucks { has_its_stand(@forest, truck) }
  claim every _, truck in @trucks {
    if truck.cargo is some(cargo) { cargo.gross > truck.weights.empty }
  }
  // A truck's weights, load and shift are those last reported.
  claim every method {
    every id, truck in old @trucks { @trucks.get(id)?.weights == truck.weights }
  }
  claim every method except [report_loaded, report_unloaded] {
    every id, truck in old @trucks { @trucks.get(id)?.cargo == truck.cargo }
  }
  claim every method except [start_shift, move_shift_end, end_shift] {
    every id, truck in old @trucks { @trucks.get(id)?.shift == truck.shift }
  }
  // Orders change only by being given or withdrawn, or when a shift is cut too short for them.
  // The last four of these only free the trucks that they name to be diverted again.
  claim every method except [
    add_truck,
    start_shift,
    move_shift_end,
    end_shift,
    next_order,
    report_loaded,
    report_unloaded,
    report_loads_left,
    report_road,
    report_warning,
    lift_warning,
    report_loader,
  ] { identical(@trucks, old @trucks) }
  // Nothing but a report makes it forget that a road is closed or weak.
  claim every method except [report_road] {
    identical(@forest.network.roads, old @forest.network.roads)
  }
  claim every method except [report_warning, lift_warning] {
    identical(@forest.network.warnings, old @forest.network.warnings)
  }
  // The same goes for the loaders, the cranes and the yard. The rest stays as it was set up.
  claim every method except [add_stand, report_loaded, report_loader] {
    every stand: StandId { loaders_at(@forest, stand) == loaders_at(old @forest, stand) }
  }
  claim every method except [report_unloaded] { identical(@forest.mill, old @forest.mill) }
  claim every method except [report_unloaded, report_yard] { identical(@yard, old @yard) }
  claim every method {
    keeps_layout(old @forest, @forest)
      and @policy == old @policy
      and identical(@yard.recipe, old @yard.recipe)
  }

// Starts with every loader working, an empty yard and no trucks.
export fn Dispatcher.new(setup: Setup, policy: Policy, now: Moment) -> Dispatcher fails Problem {
  claim never panics
  claim succeeds
    == (is_on_map(setup.roads, setup.mill.junction) and every _, stand in setup.stands {
      is_on_map(setup.roads, stand.junction) and setup.recipe.has(stand.age_class)
    })

  claim if succeeds { identical(result.forest.network.roads, setup.roads) }
  claim if succeeds { has_opened_mill(result.forest.mill, setup.mill, now) }
  claim if succeeds {
    every id, stand in setup.stands { has_opened_stand(result.forest, id, stand, now) }
  }

  claim if succeeds {
    result.policy == policy
      and identical(result.yard.recipe, setup.recipe)
      and result.yard.stock.is_empty()
      and result.trucks.is_empty()
      and result.forest.network.warnings.is_empty()
  }

  claim if succeeds {
    every id: StandId {
      loads_at(result.forest, id) == (setup.stands.get(id)?.loads_left else 0)
    }
  }

  network = Network(setup.roads)
  check_junction(network, setup.mill.junction)

  forest = Forest { network, mill: setup.mill.open(now), stands: Map() }
  var dispatcher = Dispatcher { forest, yard: Yard(setup.recipe), policy }
  for id, stand in setup.stands {
    invariant every done, _ in dispatcher.forest.stands { not _rest.has(done) }

    dispatcher.add_stand(id, stand, now)
  }

  dispatcher
}

// Opens another stand. To close one, report that it has no loads left.
export fn Dispatcher.add_stand(edit self, id: StandId, stand: Stand, now: Moment) fails Problem {
  claim never panics
  claim succeeds
    == (not (old @forest.stands).has(id)
      and @forest.network.has_junction(stand.junction)
      and @yard.recipe.has(stand.age_class))
  claim if succeeds { sets_loads(old @forest, @forest, id, stand.loads_left) }
  claim if succeeds { has_opened_stand(@forest, id, stand, now) }
  claim keeps_other_stands(old @forest, @forest, id)

  if @forest.stands.has(id) { fail :duplicate_stand(id) }
  check_junction(@forest.network, stand.junction)
  check_age_class(@yard, stand.age_class)
  @forest.stands[id] = stand.open(now)
}

// Adds an empty truck, which has no driver until `start_shift`.
export fn Dispatcher.add_truck(edit self, id: TruckId, weights: Weights) fails Problem {
  claim never panics
  claim succeeds == not (old @trucks).has(id)
  claim if succeeds { @trucks.get(id) == Truck { weights } }
  claim keeps_others(old @trucks, @trucks, id)

  if @trucks.has(id) { fail :duplicate_truck(id) }
  @trucks[id] = Truck { weights }
}

// Gives a truck a new driver, or starts its driver's shift afresh. Its order is withdrawn, so ask
// for another.
export fn Dispatcher.start_shift(edit self, id: TruckId, shift: Shift) fails Problem {
  claim never panics
  claim succeeds == ((old @trucks).has(id) and @forest.network.has_junction(shift.home))
  claim if succeeds {
    @trucks.get(id)?.shift == shift and @trucks.get(id)?.order is none
  }

  claim if succeeds { @trucks.get(id)?.tickets is none }
  claim keeps_others(old @trucks, @trucks, id)

  check_junction(@forest.network, shift.home)
  edit truck = @trucks.get(id) else fail :unknown_truck(id)
  truck.shift = shift
  truck.drop_order()
}

// Moves the end of a truck's shift, later or earlier. It keeps its order, its promised load and its
// place in any queue. Returns the truck if it has to ask again, which is when it's waiting or has
// been sent home, or its trip would now end after the shift. In that last case, an order to fetch
// is withdrawn, and a delivery becomes a way home by the mill.
export fn Dispatcher.move_shift_end(edit self, id: TruckId, ends: Moment) -> List<TruckId>
    fails Problem {
  claim never panics
  claim succeeds == ((old @trucks).get(id)?.shift is not none)
  claim if succeeds and (old @trucks).get(id) is some(before) and before.shift is some(was) {
    moved = Truck { ..before, shift: Shift { home: was.home, ends } }
    must_ask = is_idle(before) or not is_home_in_time(moved)
    @trucks.get(id) == (if is_home_in_time(moved) { moved } else { without_trip(moved) })
      and if must_ask { result.size == 1 and result[0] == id } else { result.is_empty() }
  }

  // A driver who stays on loses nothing. The order and the tickets hold the load and the place.
  claim if (old @trucks).get(id) is some(before)
      and before.shift is some(was)
      and ends >= was.ends {
    @trucks.get(id)?.order == before.order and @trucks.get(id)?.tickets == before.tickets
  }

  claim keeps_others(old @trucks, @trucks, id)

  edit truck = @trucks.get(id) else fail :unknown_truck(id)
  shift = truck.shift else fail :no_driver(id)
  truck.shift = Shift { ..shift, ends }

  match truck.order {
    some(:fetch(trip)) if trip.delivery.to_home.arrives > ends => truck.drop_order()
    // A way home may be late, and keeps the truck's place at the mill.
    some(:deliver(delivery)) if delivery.to_home.arrives > ends =>
      truck.order = :go_home_by_mill(delivery)
    some(:fetch(_) | :deliver(_)) | none => return []
    some(:go_home(_) | :go_home_by_mill(_) | :wait(_)) => {}
  }

  [id]
}

// Takes a truck out of service, as when it breaks down or has no relief driver, and withdraws its
// order.
export fn Dispatcher.end_shift(edit self, id: TruckId) fails Problem {
  claim never panics
  claim succeeds == (old @trucks).has(id)
  claim @trucks.get(id)?.shift is none and @trucks.get(id)?.order is none
  claim keeps_others(old @trucks, @trucks, id)

  edit truck = @trucks.get(id) else fail :unknown_truck(id)
  truck.shift = none
  truck.drop_order()
}

// Reports that a truck is at a junction, and returns an order that replaces its last one. Ask at
// every junction, including the one where the route ends, and whenever the truck has been loaded or
// unloaded. A route with no legs means that it has arrived, and should join the queue. If it's
// still queueing after its turn should have started, ask again, or it may wait past the end of the
// shift. Let a truck that's under a loader or a crane finish first, since it would be taken to be
// starting over.
export fn Dispatcher.next_order(edit self, id: TruckId, at: JunctionId, now: Moment) -> Order
    fails Problem {
  // The exceptions are for overflow, in the count of tickets and in sums of kilograms.
  claim never panics except [Dispatcher.next_order, Yard.needs, mix.need, prelude.Slice.sum]
  claim succeeds == (@forest.network.has_junction(at) and (old @trucks).get(id)?.shift is not none)

  spec before = old @trucks
  spec asked = request_of(before, id, at, now, old @last_ticket + 1)

  // The order keeps off closed and weak roads, obeys each warning, and if it's a trip, ends within
  // the shift.
  claim if succeeds and asked is some(it) {
    is_sound_order(@forest, it.truck, it.shift, result, at, now)
  }

  // Each stretch takes the quickest roads that it may.
  claim if succeeds and asked is some(it) {
    takes_quickest_roads(@forest, @policy, it.truck, it.shift, result, at)
  }

  // Each turn is predicted to come after those of all the trucks ahead.
  claim if succeeds and asked is some(it) { allows_for_queues(@forest, before, it, result) }

  // No truck is left idle while it could work, and a new trip has its load and its margin.
  claim if succeeds and asked is some(it) { misses_no_work(@forest, before, @policy, it, result) }

  // Work that's under way only uses up the margin before a warning if it has to.
  claim if succeeds and asked is some(it) { risks_no_margin(@forest, before, @policy, it, result) }

  // A diverted truck isn't diverted again while its trip can be made.
  claim if succeeds and asked is some(it) { keeps_its_stand(@forest, before, @policy, it, result) }

  // A wait has a true reason, and no driver is told to wait past the time to leave for home.
  claim if succeeds and asked is some(it) { idles_rightly(@forest, before, @policy, it, result) }

  // A loaded truck that can't deliver in time goes home by the soonest way.
  claim if succeeds and asked is some(it) { goes_home_soonest(@forest, before, it, result) }

  // No driver is told to wait until a warning takes the way home.
  claim if succeeds and asked is some(it) { keeps_way_home(@forest, before, it, result) }

  // The truck holds the order, keeps the places in line that it still needs, and is otherwise as it
  // was.
  claim if succeeds and asked is some(it) {
    @trucks.get(id) == Truck {
      ..it.truck,
      order: result,
      tickets: next_tickets(@forest, it, result),
      is_diverted: stays_diverted(it.truck, result),
    }
  }

  claim if succeeds { @last_ticket == old @last_ticket + 1 }
  claim keeps_others(old @trucks, @trucks, id)

  check_junction(@forest.network, at)
  truck = @trucks.get(id) else fail :unknown_truck(id)
  shift = truck.shift else fail :no_driver(id)

  ticket = @last_ticket + 1
  request = Request { id, truck, shift, at, now, ticket }
  order = choose_order(@forest, @trucks, @yard, @policy, request)
  @trucks[id].take_order(order, ticket)
  @last_ticket = ticket
  order
}

// Reports that a truck has been loaded, and now weighs `gross` in all. That ends its order. It's
// accepted even if the truck wasn't sent there, and then returns any truck that has lost its
// promise as a result.
export fn Dispatcher.report_loaded(
  edit self,
  id: TruckId,
  from: StandId,
  gross: Kilograms,
  now: Moment,
) -> List<TruckId> fails Problem {
  claim never panics
  claim succeeds
    == ((old @forest.stands).has(from)
      and (old @trucks).get(id) is some(before)
      and before.cargo is none
      and gross > before.weights.empty)
  claim if succeeds {
    @trucks.get(id)?.cargo?.gross == gross and @trucks.get(id)?.order is none
  }

  claim if succeeds {
    @trucks.get(id)?.cargo?.age_class == @forest.stands.get(from)?.age_class
  }

  claim if succeeds and (old @trucks).get(id) is some(before) {
    @trucks.get(id)?.tickets == if is_under_way(before, from) { before.tickets } else { none }
  }

  claim if succeeds {
    frees_one(loaders_at(old @forest, from), loaders_at(@forest, from), now)
  }

  claim keeps_other_stands(old @forest, @forest, from)
  claim if succeeds { are_last_in_line(old @trucks, @trucks, from, result) }
  claim if succeeds {
    result.is_empty() or promises(@trucks, from) == loads_at(@forest, from)
  }

  claim every other, before in old @trucks {
    other == id or @trucks.get(other)?.cargo == before.cargo
  }

  claim if succeeds {
    every other: TruckId {
      other == id or result.has(other) or @trucks.get(other) == (old @trucks).get(other)
    }
  }

  claim if succeeds {
    sets_loads(old @forest, @forest, from, max(loads_at(old @forest, from) - 1, 0))
  }

  truck = @trucks.get(id) else fail :unknown_truck(id)
  edit stand = @forest.stands.get(from) else fail :unknown_stand(from)
  if truck.cargo is not none { fail :already_loaded(id) }
  if gross <= truck.weights.empty { fail :too_light(id) }

  @trucks[id].take_load(Cargo { age_class: stand.age_class, gross }, from)
  stand.site.station.finish_truck(now)

  // A stand's count is an estimate, so a truck may be loaded where none was thought to be left.
  if stand.loads_left > 0 { stand.loads_left -= 1 }
  withdraw_excess(edit @trucks, from, stand.loads_left)
}

// Reports that a truck has been emptied at the mill. That ends its order.
export fn Dispatcher.report_unloaded(edit self, id: TruckId, now: Moment) fails Problem {
  claim never panics except [Yard.receive]
  claim succeeds == ((old @trucks).get(id)?.cargo is not none)
  claim if succeeds {
    @trucks.get(id)?.cargo is none and @trucks.get(id)?.order is none
  }

  claim if succeeds {
    frees_one(old @forest.mill.station.machines, @forest.mill.station.machines, now)
  }

  claim if (old @trucks).get(id) is some(before) and before.cargo is some(load) {
    adds_wood(old @yard, @yard, load.age_class, load.gross - before.weights.empty)
  }

  claim keeps_others(old @trucks, @trucks, id)

  edit truck = @trucks.get(id) else fail :unknown_truck(id)
  cargo = truck.cargo else fail :not_loaded(id)

  @yard.receive(cargo.age_class, cargo.gross - truck.weights.empty)
  truck.cargo = none
  truck.drop_order()
  @forest.mill.station.finish_truck(now)
}

// Reports that a road has closed or opened, or that its weight limit has changed. Returns the
// trucks to call at once: those whose orders can no longer be driven, and those that are waiting.
// Each has to ask for a new order before it goes past a junction.
export fn Dispatcher.report_road(edit self, id: RoadId, condition: Condition) -> List<TruckId>
    fails Problem {
  claim never panics
  claim succeeds == (old @forest.network.roads).has(id)
  claim if (old @forest.network.roads).get(id) is some(road) {
    @forest.network.roads.get(id) == Road { ..road, condition }
  }

  claim if succeeds { calls_enough(@forest.network, @trucks, result) }
  claim if succeeds { only_frees(old @trucks, @trucks, result) }
  claim every other: RoadId {
    other == id or @forest.network.roads.get(other) == (old @forest.network.roads).get(other)
  }

  check_road(@forest.network, id)
  @forest.network.set_condition(id, condition)
  name_for_roads(edit @trucks, @forest.network)
}

// Warns that a road is going to close or weaken, in place of any warning that it had. The warning
// stands until it's replaced or lifted, even after its time, and whatever `report_road` says.
// Returns the trucks to call, as that does.
export fn Dispatcher.report_warning(edit self, id: RoadId, warning: Warning) -> List<TruckId>
    fails Problem {
  claim never panics
  claim succeeds == @forest.network.roads.has(id)
  claim if succeeds {
    sets_warning(old @forest.network, @forest.network, id, warning)
  }

  claim if succeeds { calls_enough(@forest.network, @trucks, result) }
  claim if succeeds { only_frees(old @trucks, @trucks, result) }

  check_road(@forest.network, id)
  @forest.network.set_warning(id, warning)
  name_for_roads(edit @trucks, @forest.network)
}

// Lifts a road's warning, if it has one. That doesn't open a road that was reported closed. Returns
// the trucks to call, as `report_road` does.
export fn Dispatcher.lift_warning(edit self, id: RoadId) -> List<TruckId> fails Problem {
  claim never panics
  claim succeeds == @forest.network.roads.has(id)
  claim if succeeds { sets_warning(old @forest.network, @forest.network, id, none) }
  claim if succeeds { calls_enough(@forest.network, @trucks, result) }
  claim if succeeds { only_frees(old @trucks, @trucks, result) }

  check_road(@forest.network, id)
  @forest.network.lift_warning(id)
  name_for_roads(edit @trucks, @forest.network)
}

// Reports a loader's breakdown or repair. After a breakdown, or a repair that's late, returns the
// trucks that are bound for its stand or queueing there, which should ask again. Their loads stay
// promised until they do.
export fn Dispatcher.report_loader(
  edit self,
  id: StandId,
  loader: Size,
  status: LoaderStatus,
  now: Moment,
) -> List<TruckId> fails Problem {
  claim never panics
  claim succeeds == (loader < loaders_at(old @forest, id).size)
  claim if succeeds {
    sets_status(loaders_at(old @forest, id), loaders_at(@forest, id), loader, status, now)
  }

  claim keeps_other_stands(old @forest, @forest, id)
  claim if succeeds { only_frees(old @trucks, @trucks, result) }
  claim if succeeds
      and (status != :working
        or is_set_back(loaders_at(old @forest, id)[loader], loaders_at(@forest, id)[loader])) {
    every truck_id, truck in @trucks {
      if truck.order is some(:fetch(trip)) and trip.stand == id { result.has(truck_id) }
    }
  }

  edit stand = @forest.stands.get(id) else fail :unknown_stand(id)
  if loader >= stand.site.station.machine_count() { fail :unknown_loader(id) }
  is_good_news = status == :working and not stand.site.station.machines[loader].is_overdue(now)
  stand.site.station.set_status(loader, status, now)

  if is_good_news { return [] }
  name_where(edit @trucks, truck => truck.is_bound_for(id))
}

// Reports a new count of the loads at a stand, including those that are promised. If there are now
// too few, the last trucks in line lose their orders. Returns those trucks, which have to ask
// again.
export fn Dispatcher.report_loads_left(edit self, id: StandId, loads_left: u32) -> List<TruckId>
    fails Problem {
  claim never panics
  claim succeeds == (old @forest.stands).has(id)
  claim if succeeds { sets_loads(old @forest, @forest, id, loads_left) }
  claim if succeeds { only_withdraws(old @trucks, @trucks, result) }
  claim if succeeds {
    promises(@trucks, id) == min(promises(old @trucks, id), loads_left)
  }

  claim if succeeds { are_last_in_line(old @trucks, @trucks, id, result) }

  edit stand = @forest.stands.get(id) else fail :unknown_stand(id)
  stand.loads_left = loads_left
  withdraw_excess(edit @trucks, id, loads_left)
}

// Reports all of the wood in the mill's yard. An age class that's left out has none. Only this
// tells the dispatcher what the mill has used, so call it regularly.
export fn Dispatcher.report_yard(edit self, stock: Map<AgeClass, Tonnes>) fails Problem {
  claim never panics
  claim succeeds == every class, _ in stock { @yard.recipe.has(class) }
  claim if succeeds {
    every class: AgeClass {
      kilograms_of(@yard, class) == (stock.get(class) else 0) * 1000
    }
  }

  for class, _ in stock { check_age_class(@yard, class) }
  @yard.set_stock(stock)
}

// Returns how many loads a stand has left, and how many of those are promised to trucks.
export fn Dispatcher.loads(self, id: StandId) -> Loads fails Problem {
  claim never panics
  claim succeeds == @forest.stands.has(id)
  claim if succeeds {
    result.left == loads_at(@forest, id) and result.promised == promises(@trucks, id)
  }

  stand = @forest.stands.get(id) else fail :unknown_stand(id)
  Loads { left: stand.loads_left, promised: promised_loads(@trucks, id) }
}

fn check_junction(network: Network, id: JunctionId) fails Problem {
  if not network.has_junction(id) { fail :unknown_junction(id) }
}

fn check_road(network: Network, id: RoadId) fails Problem {
  if not network.roads.has(id) { fail :unknown_road(id) }
}

fn check_age_class(yard: Yard, id: AgeClass) fails Problem {
  if not yard.recipe.has(id) { fail :unknown_age_class(id) }
}
