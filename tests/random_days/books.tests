// The reference's books: what it records of each report and order, and which trucks it would name.
// A truck is given by its index in `lorries`. Like the reference, it calls none of the library's
// code.

import /dispatcher { Setup }
import /src/fleet { TruckId, Weights }
import /src/forest { AgeClass, Stand, StandId }
import /src/orders { Order }
import /src/policy { Policy }
import /src/queues { LoaderStatus }
import /src/roads { Condition, JunctionId, RoadId, Warning }
import ../helpers/common { minute_of }
import ./reference { Lorry, Machine, Plan, Reference, Stop }

fn idle_machines(count: u8, now: Int) -> List<Machine> {
  List.filled(count, Machine { status: :working, free_since: now })
}

pub fn open(world: Setup, policy: Policy) -> Reference {
  var machines = Map.of_pairs([(Stop.mill, idle_machines(world.mill.cranes, 0))])
  for id, stand in world.stands { machines[:stand(id)] = idle_machines(stand.loaders, 0) }
  Reference { world, policy, machines, lorries: [] }
}

pub fn add_stand(edit model: Reference, id: StandId, stand: Stand) {
  model.world.stands[id] = stand
  model.machines[:stand(id)] = idle_machines(stand.loaders, model.now)
}

pub fn add_truck(edit model: Reference, id: TruckId, weights: Weights) {
  model.lorries.push(Lorry { id, weights, home: JunctionId(0) })
}

pub fn start_shift(edit model: Reference, i: Int, home: JunctionId, ends: Int) {
  model.lorries[i] = Lorry { ..model.lorries[i], home, shift_ends: ends }
  model.lorries[i].withdraw()
}

pub fn end_shift(edit model: Reference, i: Int) {
  model.lorries[i].shift_ends = none
  model.lorries[i].withdraw()
}

pub fn move_shift_end(edit model: Reference, i: Int, ends: Int) -> List<TruckId> {
  edit lorry = model.lorries[i]
  lorry.shift_ends = ends
  if lorry.is_idle() { return [lorry.id] }
  if not (lorry.returns() is some(minute) and minute > ends) { return [] }

  if lorry.order is some(:deliver(delivery)) {
    lorry.order = :go_home_by_mill(delivery)
  } else {
    lorry.withdraw()
  }

  [lorry.id]
}

// `plan` has the order's stops, if it has any.
pub fn record_order(edit model: Reference, i: Int, order: Order, plan: Plan?) {
  lorry = model.lorries[i]
  var next = Lorry { ..lorry, order, bookings: [], last_asked: model.now, must_keep: none }
  if plan is some(it) { next.bookings = it.turns.map(turn => turn.booking) }
  if lorry.stand() is some(id) and (next.stand() != id or lorry.must_keep == id) {
    next.must_keep = next.stand()
  }

  if plan is none {
    next.sent_after = none
  } else if lorry.sent_after is none or next.stand() != lorry.stand() {
    next.sent_after = model.orders_given
  }

  model.orders_given += 1
  if plan is some(it) and lorry.stays_in_queue(it) {
    model.lorries[i] = next
  } else {
    model.lorries.remove(i)
    model.lorries.push(next)
  }
}

fn free_a_machine(edit model: Reference, stop: Stop, dated: Int) {
  edit machines = model.machines[stop]
  longest = machines.filter(machine => machine.status == :working).min_by(it => it.free_since)
  if longest is some(machine) and machines.find(machine) is some(i) {
    machines[i].free_since = dated
  }
}

// Returns the trucks that lose their promises at a stand, from the back of its line.
pub fn recount(edit model: Reference, stand: StandId, loads: u32) -> List<TruckId> {
  model.world.stands[stand].loads_left = loads
  var line = model.lorries.filter(lorry => lorry.stand() == stand)
  line.sort_by(
    lorry => model.rank(lorry.bookings[0].is_there, lorry.bookings[0].arrives, lorry.sent_after)
  )
  losers = line.reversed().first_items(max(line.size - loads, 0)).map(lorry => lorry.id)
  for edit lorry in model.lorries {
    if losers.has(lorry.id) { lorry.withdraw() }
  }

  losers
}

// Returns the trucks that lose their promises by it.
pub fn load(edit model: Reference, i: Int, id: StandId, gross: u32, dated: Int) -> List<TruckId> {
  (lorry, stand) = (model.lorries[i], model.world.stands[id])
  model.lorries[i].withdraw()
  model.lorries[i].load = (stand.age_class, Int(gross) - lorry.weights.empty)
  if lorry.stand() == id { model.lorries[i].sent_after = lorry.sent_after }
  free_a_machine(edit model, :stand(id), dated)
  recount(edit model, id, u32(max(Int(stand.loads_left) - 1, 0)))
}

pub fn unload(edit model: Reference, i: Int, dated: Int) {
  (class, kilograms) = model.lorries[i].load.take() else panic("it's loaded")
  model.lorries[i].withdraw()
  model.yard.get_or_insert(class, 0) += kilograms
  free_a_machine(edit model, :mill, dated)
}

pub fn count_yard(edit model: Reference, stock: Map<AgeClass, u32>) {
  model.yard.clear()
  for class, tonnes in stock { model.yard[class] = Int(tonnes) * 1000 }
}

// A truck that's named is free to be diverted again.
fn call(edit model: Reference, trucks: [Lorry]) -> List<TruckId> {
  named = trucks.map(lorry => lorry.id).sorted()
  for edit lorry in model.lorries {
    if named.has(lorry.id) { lorry.must_keep = none }
  }

  named
}

pub fn to_call_about_roads(model: Reference) -> List<Lorry> {
  model.lorries.filter(
    lorry => lorry.order is some(order) and (order is :wait(_) or not model.can_drive(lorry, order))
  )
}

pub fn set_road(edit model: Reference, id: RoadId, condition: Condition) -> List<TruckId> {
  model.world.roads[id].condition = condition
  call(edit model, to_call_about_roads(model))
}

pub fn set_warning(edit model: Reference, id: RoadId, warning: Warning) -> List<TruckId> {
  model.warnings[id] = warning
  call(edit model, to_call_about_roads(model))
}

pub fn lift_warning(edit model: Reference, id: RoadId) -> List<TruckId> {
  _ = model.warnings.swap_remove(id)
  call(edit model, to_call_about_roads(model))
}

pub fn set_loader(
  edit model: Reference,
  stand: StandId,
  loader: Int,
  status: LoaderStatus,
  dated: Int,
) -> List<TruckId> {
  edit machine = model.machines[:stand(stand)][loader]
  is_late = machine.status is :down_until(due) and minute_of(due) < dated
  if machine.status != status { machine = Machine { status, free_since: dated } }
  call(
    edit model,
    model.lorries.filter(lorry => (status != :working or is_late) and lorry.stand() == stand),
  )
}
