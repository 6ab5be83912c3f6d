// The trucks, and what each was last told.

import ./claims/calling { calls_enough }
import ./claims/promises { are_last_in_line, promises }
import ./claims/reports { only_frees, only_withdraws }
import ./claims/state { has_its_stand, has_its_tickets }
import ./forest { AgeClass, Forest, StandId }
import ./orders { Delivery, Order }
import ./queues { Place, Ticket, Visit }
import ./roads { JunctionId, Kilograms, Network, Rig, Route }

pub type TruckId = distinct Int

// A truck's gross weight, without wood and with a full load. Trips are planned for `full`.
pub data Weights { empty: Kilograms, full: Kilograms }
  where empty < full, "a truck weighs more full than empty"

// The driver has to be at `home` by `ends`.
pub data Shift { home: JunctionId, ends: Moment }

// `gross` is the whole truck's weight, which may be above its `full` one.
pub data Cargo { age_class: AgeClass, gross: Kilograms }

// What settles a truck's ties while it's on a trip.
pub data Tickets {
  // From the order that sent it on the trip. It keeps this one as far as the mill.
  road: Ticket,
  // From the order with which it joined the queue that it's in, or else from its last order.
  gate: Ticket,
}

pub data Truck {
  weights: Weights,
  shift: Shift? = none,
  cargo: Cargo? = none,
  order: Order? = none,
  tickets: Tickets? = none,
  // Its order to fetch came of a diversion, and nothing has named it since. It keeps that stand.
  is_diverted: Bool = false,
}

pub type Fleet = Map<TruckId, Truck>

pub fn Truck.empty_rig(self) -> Rig { Rig { weight: @weights.empty, is_loaded: false } }

// The truck with the load that it has, or else the one that it would get.
pub fn Truck.loaded_rig(self) -> Rig {
  Rig { weight: @cargo?.gross else @weights.full, is_loaded: true }
}

pub fn Truck.rig(self) -> Rig {
  if @cargo is none { @empty_rig() } else { @loaded_rig() }
}

// A promise is nothing more than an order to fetch, so replacing the order frees the load.
pub fn Truck.is_bound_for(self, stand: StandId) -> Bool {
  @order is some(:fetch(trip)) and trip.stand == stand
}

// The tickets that the truck holds for a trip by this stand.
pub fn Truck.tickets_by(self, stand: StandId) -> Tickets? {
  if @is_bound_for(stand) { @tickets } else { none }
}

// The truck's place in this stand's line, if its order takes it there.
pub fn Truck.place_at_stand(self, stand: StandId) -> Place? {
  :fetch(trip) = @order else return none
  (try @tickets_by(stand)).place(trip.to_stand, trip.loading)
}

// The truck's place in the mill's line, if its order takes it there.
pub fn Truck.place_at_mill(self) -> Place? {
  tickets = try @tickets
  match try @order {
    // It isn't at the gate until it's loaded, even if the stand is at the mill's junction.
    :fetch(trip) => Place.on_road(trip.delivery.unloading.arrives, tickets.road)
    :deliver(delivery) | :go_home_by_mill(delivery) =>
      tickets.place(delivery.to_mill, delivery.unloading)
    :go_home(_) | :wait(_) => none
  }
}

// A truck whose route to its next stop has no legs has joined the queue there.
fn Tickets.place(self, route: Route, visit: Visit) -> Place {
  if route.legs.is_empty() {
    Place.at_gate(visit.arrives, @gate)
  } else {
    Place.on_road(visit.arrives, @road)
  }
}

// Replaces the truck's order with one that comes with `ticket`.
pub fn Truck.take_order(edit self, take order: Order, ticket: Ticket) {
  @tickets = @tickets_after(order, ticket)
  @is_diverted = @is_diverted_by(order)
  @order = order
}

// Ends or withdraws the truck's order, and all that it held by it.
pub fn Truck.drop_order(edit self) {
  @order = none
  @tickets = none
  @is_diverted = false
}

// A loading ends the order too, but a truck that was sent to this stand is still on its trip.
pub fn Truck.take_load(edit self, cargo: Cargo, from: StandId) {
  tickets = @tickets_by(from)
  @drop_order()
  @tickets = tickets
  @cargo = cargo
}

fn Truck.tickets_after(self, order: Order, next: Ticket) -> Tickets? {
  held = match order {
    :fetch(trip) => @tickets_by(trip.stand)
    :deliver(_) | :go_home_by_mill(_) => @tickets
    :go_home(_) | :wait(_) => return none
  }

  tickets = held else return Tickets { road: next, gate: next }
  if @stays_in_queue(order) { tickets } else { Tickets { ..tickets, gate: next } }
}

// Whether a new order leaves the truck in the queue that it has already joined.
pub fn Truck.stays_in_queue(self, order: Order) -> Bool {
  match order {
    :fetch(trip) =>
      trip.to_stand.legs.is_empty() and @place_at_stand(trip.stand)?.is_on_road == false
    :deliver(delivery) | :go_home_by_mill(delivery) =>
      delivery.to_mill.legs.is_empty() and @place_at_mill()?.is_on_road == false
    :go_home(_) | :wait(_) => false
  }
}

// Whether a new order diverts the truck, or keeps it on the trip that it was diverted to.
fn Truck.is_diverted_by(self, order: Order) -> Bool {
  @order is some(:fetch(before))
    and order is :fetch(after)
    and (@is_diverted or after.stand != before.stand)
}

// Whether the truck has no driver, or is waiting for a road.
fn Truck.is_stuck(self) -> Bool {
  @shift is none or (@order is some(:wait(wait)) and wait.reason is :no_road | :no_way_home)
}

// The kilograms of wood that the truck has on board or has been promised, unless it's stuck.
pub fn Truck.wood_coming(self, forest: Forest) -> (AgeClass, Int)? {
  proved require has_its_stand(forest, self)
  claim never panics

  if @is_stuck() { return none }
  kilograms = Int(@loaded_rig().weight) - @weights.empty
  if @cargo is some(cargo) { return (cargo.age_class, kilograms) }
  :fetch(trip) = @order else return none
  stand = forest.stands.get(trip.stand) else panic("stands are never removed")
  (stand.age_class, kilograms)
}

// Whether any part of the truck's order, as far as the driver's home, can no longer be driven.
fn Truck.is_blocked(self, network: Network) -> Bool {
  match @order {
    some(:fetch(trip)) =>
      network.blocks(trip.to_stand, @empty_rig()) or @is_delivery_blocked(trip.delivery, network)
    some(:deliver(delivery) | :go_home_by_mill(delivery)) => @is_delivery_blocked(delivery, network)
    some(:go_home(route)) => network.blocks(route, @rig())
    some(:wait(_)) | none => false
  }
}

fn Truck.is_delivery_blocked(self, delivery: Delivery, network: Network) -> Bool {
  network.blocks(delivery.to_mill, @loaded_rig()) or network.blocks(delivery.to_home, @empty_rig())
}

// Returns the trucks to call after news of a road. One that's waiting may now have work, or a
// longer way home.
pub fn name_for_roads(edit trucks: Fleet, network: Network) -> List<TruckId> {
  claim calls_enough(network, trucks, result) and only_frees(old trucks, trucks, result)

  name_where(edit trucks, truck => truck.is_blocked(network) or truck.order is some(:wait(_)))
}

// Returns the trucks that have to be called. Each is then free to be diverted again.
pub fn name_where(edit trucks: Fleet, must_ask: pure fn(Truck) -> Bool) -> List<TruckId> {
  claim only_frees(old trucks, trucks, result)
  claim every id, truck in old trucks { result.has(id) or not must_ask(truck) }
  claim every stand: StandId { promises(trucks, stand) == promises(old trucks, stand) }

  named = trucks.filter_map((id, truck) => if must_ask(truck) { id } else { none })
  for i, id in named {
    invariant only_frees(old trucks, trucks, named[..i])
    invariant every stand: StandId { promises(trucks, stand) == promises(old trucks, stand) }

    trucks[id].is_diverted = false
  }

  named
}

pub fn promised_loads(trucks: Fleet, stand: StandId) -> Size {
  claim result == promises(trucks, stand)

  trucks.count((_, truck) => truck.is_bound_for(stand))
}

// Withdraws promises until no more are out than `loads_left`, starting with the truck that would be
// loaded last. Returns the trucks that lost theirs.
pub fn withdraw_excess(edit trucks: Fleet, stand: StandId, loads_left: u32) -> List<TruckId> {
  proved require every _, truck in trucks { has_its_tickets(truck) }
  claim only_withdraws(old trucks, trucks, result)
  claim promises(trucks, stand) == min(promises(old trucks, stand), loads_left)
  claim result.is_empty() or promises(trucks, stand) == loads_left
  claim are_last_in_line(old trucks, trucks, stand, result)
  claim every other: StandId { promises(trucks, other) <= promises(old trucks, other) }

  var withdrawn = List<TruckId>()
  while promised_loads(trucks, stand) > loads_left {
    invariant only_withdraws(old trucks, trucks, withdrawn)
    invariant are_last_in_line(old trucks, trucks, stand, withdrawn)
    invariant withdrawn.is_empty() or promises(trucks, stand) >= loads_left
    invariant promises(trucks, stand) >= min(promises(old trucks, stand), loads_left)
    invariant every other: StandId { promises(trucks, other) <= promises(old trucks, other) }

    id = last_in_line(trucks, stand) else panic("a promise belongs to a truck")
    trucks[id].drop_order()
    withdrawn.push(id)
  }

  withdrawn
}

// A truck on the road is behind all those in the queue, even if it was due before they came.
fn last_in_line(trucks: Fleet, stand: StandId) -> TruckId? {
  claim if result is some(id) { are_last_in_line(trucks, trucks, stand, [id]) }

  var last: (TruckId, Place)? = none
  for id, truck in trucks {
    invariant if last is some((found, latest)) {
      trucks.get(found) is some(it) and it.place_at_stand(stand) == latest
    }

    invariant every done, it in trucks {
      if not _rest.has(done) and it.place_at_stand(stand) is some(seen) {
        last is some((_, latest)) and seen <= latest
      }
    }

    place = truck.place_at_stand(stand) else continue
    if last is some((_, latest)) and latest > place { continue }
    last = (id, place)
  }

  (try last).0
}
