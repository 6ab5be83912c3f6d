// The trucks, and what each was last told.

import ./facts { has_its_stand }
import ./forest { AgeClass, Forest, StandId }
import ./orders { Delivery, Order }
import ./queues { Place, no_ticket }
import ./roads { JunctionId, Kilograms, Network, Rig }
import ./rules { are_last_in_line, calls_enough, promises, rank_at }

pub type TruckId = distinct Int

// A truck's gross weight, without wood and with a full load. Trips are planned for `full`.
pub data Weights { empty: Kilograms, full: Kilograms }
  where empty < full, "a truck weighs more full than empty"

// The driver has to be at `home` by `ends`.
pub data Shift { home: JunctionId, ends: Moment }

// `gross` is the whole truck's weight, which may be above its `full` one.
pub data Cargo { age_class: AgeClass, gross: Kilograms }

pub data Truck {
  weights: Weights,
  shift: Shift? = none,
  cargo: Cargo? = none,
  order: Order? = none,
  // Each order comes with the next ticket, but a truck keeps its own while it stays in a queue.
  ticket: Int = 0,
  // The ticket of the order that sent it on its trip, which it keeps as far as the mill. This one
  // settles ties on the road.
  road_ticket: Int = no_ticket,
  // Its order to fetch came of a diversion, and nothing has named it since. It keeps that stand.
  is_diverted: Bool = false,
}

pub type Fleet = Map<TruckId, Truck>

pub fn Truck.empty_rig(self) -> Rig { Rig { weight: @weights.empty, is_loaded: false } }

// The truck with the load that it has, or else the one that it would get.
pub fn Truck.loaded_rig(self) -> Rig {
  Rig { weight: @cargo?.gross else @weights.full, is_loaded: true }
}

pub fn Truck.rig(self) -> Rig {
  if @cargo is none { @empty_rig() } else { @loaded_rig() }
}

// A promise is nothing more than an order to fetch, so replacing the order frees the load.
pub fn Truck.is_bound_for(self, stand: StandId) -> Bool {
  @order is some(:fetch(trip)) and trip.stand == stand
}

// The road ticket that the truck holds for a trip by this stand.
pub fn Truck.road_ticket_by(self, stand: StandId) -> Int {
  if @is_bound_for(stand) { @road_ticket } else { no_ticket }
}

// The truck's road ticket after an order that comes with the ticket `next`.
pub fn Truck.road_ticket_after(self, order: Order, next: Int) -> Int {
  held = match order {
    :fetch(trip) => @road_ticket_by(trip.stand)
    :deliver(_) | :go_home_by_mill(_) => @road_ticket
    :go_home(_) | :wait(_) => return no_ticket
  }

  if held == no_ticket { next } else { held }
}

// The truck's place, if it has joined the queue at this stand.
pub fn Truck.place_at_stand(self, stand: StandId) -> Place? {
  :fetch(trip) = @order else return none
  if trip.stand != stand or not trip.to_stand.legs.is_empty() { return none }
  Place { is_on_road: false, arrives: trip.loading.arrives, ticket: @ticket }
}

// The truck's place, if it has joined the queue at the mill.
pub fn Truck.place_at_mill(self) -> Place? {
  :deliver(delivery) | :go_home_by_mill(delivery) = @order else return none
  if not delivery.to_mill.legs.is_empty() { return none }
  Place { is_on_road: false, arrives: delivery.unloading.arrives, ticket: @ticket }
}

// Whether a new order leaves the truck in the queue that it has already joined.
pub fn Truck.stays_in_queue(self, order: Order) -> Bool {
  match order {
    :fetch(trip) => trip.to_stand.legs.is_empty() and @place_at_stand(trip.stand) is not none
    :deliver(delivery) | :go_home_by_mill(delivery) =>
      delivery.to_mill.legs.is_empty() and @place_at_mill() is not none
    :go_home(_) | :wait(_) => false
  }
}

// Whether a new order diverts the truck, or keeps it on the trip that it was diverted to.
pub fn Truck.is_diverted_by(self, order: Order) -> Bool {
  @order is some(:fetch(before))
    and order is :fetch(after)
    and (@is_diverted or after.stand != before.stand)
}

// Whether the truck has no driver, or is waiting for a road.
fn Truck.is_stuck(self) -> Bool {
  @shift is none or (@order is some(:wait(wait)) and wait.reason is :no_road | :no_way_home)
}

// The kilograms of wood that the truck has on board or has been promised, unless it's stuck.
pub fn Truck.wood_coming(self, forest: Forest) -> (AgeClass, Int)? {
  proved require has_its_stand(forest, self)
  claim never panics

  if @is_stuck() { return none }
  kilograms = Int(@loaded_rig().weight) - @weights.empty
  if @cargo is some(cargo) { return (cargo.age_class, kilograms) }
  :fetch(trip) = @order else return none
  stand = forest.stands.get(trip.stand) else panic("stands are never removed")
  (stand.age_class, kilograms)
}

// Whether any part of the truck's order, as far as the driver's home, can no longer be driven.
fn Truck.is_blocked(self, network: Network) -> Bool {
  match @order {
    some(:fetch(trip)) =>
      network.blocks(trip.to_stand, @empty_rig()) or @is_delivery_blocked(trip.delivery, network)
    some(:deliver(delivery) | :go_home_by_mill(delivery)) => @is_delivery_blocked(delivery, network)
    some(:go_home(route)) => network.blocks(route, @rig())
    some(:wait(_)) | none => false
  }
}

fn Truck.is_delivery_blocked(self, delivery: Delivery, network: Network) -> Bool {
  network.blocks(delivery.to_mill, @loaded_rig()) or network.blocks(delivery.to_home, @empty_rig())
}

// Returns the trucks to call after news of a road. One that's waiting may now have work, or a
// longer way home.
pub fn name_for_roads(edit trucks: Fleet, network: Network) -> List<TruckId> {
  claim calls_enough(network, trucks, result) and only_frees(old trucks, trucks, result)

  name_where(edit trucks, truck => truck.is_blocked(network) or truck.order is some(:wait(_)))
}

// Returns the trucks that have to be called. Each is then free to be diverted again.
pub fn name_where(edit trucks: Fleet, must_ask: pure fn(Truck) -> Bool) -> List<TruckId> {
  claim only_frees(old trucks, trucks, result)
  claim every id, truck in old trucks { result.has(id) or not must_ask(truck) }
  claim every stand: StandId { promises(trucks, stand) == promises(old trucks, stand) }

  named = trucks.filter_map((id, truck) => if must_ask(truck) { id } else { none })
  for i, id in named {
    invariant only_frees(old trucks, trucks, named[..i])
    invariant every stand: StandId { promises(trucks, stand) == promises(old trucks, stand) }

    trucks[id].is_diverted = false
  }

  named
}

// The listed trucks may be diverted again, and nothing else has changed.
pub spec fn only_frees(before: Fleet, after: Fleet, listed: [TruckId]) -> Bool {
  every id: TruckId {
    if listed.has(id) {
      before.get(id) is some(truck) and after.get(id) == Truck { ..truck, is_diverted: false }
    } else {
      after.get(id) == before.get(id)
    }
  }
}

pub fn promised_loads(trucks: Fleet, stand: StandId) -> Size {
  claim result == promises(trucks, stand)

  trucks.count((_, truck) => truck.is_bound_for(stand))
}

// The listed trucks have lost their orders, and nothing else has changed.
pub spec fn only_withdraws(before: Fleet, after: Fleet, listed: [TruckId]) -> Bool {
  every id: TruckId {
    if listed.has(id) {
      before.get(id) is some(truck) and after.get(id) == Truck { ..truck, order: none }
    } else {
      after.get(id) == before.get(id)
    }
  }
}

// Withdraws promises until no more are out than `loads_left`, starting with the truck that would be
// loaded last. Returns the trucks that lost theirs.
pub fn withdraw_excess(edit trucks: Fleet, stand: StandId, loads_left: u32) -> List<TruckId> {
  claim only_withdraws(old trucks, trucks, result)
  claim promises(trucks, stand) == min(promises(old trucks, stand), loads_left)
  claim result.is_empty() or promises(trucks, stand) == loads_left
  claim are_last_in_line(old trucks, trucks, stand, result)
  claim every other: StandId { promises(trucks, other) <= promises(old trucks, other) }

  var withdrawn = List<TruckId>()
  while promised_loads(trucks, stand) > loads_left {
    invariant only_withdraws(old trucks, trucks, withdrawn)
    invariant are_last_in_line(old trucks, trucks, stand, withdrawn)
    invariant withdrawn.is_empty() or promises(trucks, stand) >= loads_left
    invariant promises(trucks, stand) >= min(promises(old trucks, stand), loads_left)
    invariant every other: StandId { promises(trucks, other) <= promises(old trucks, other) }

    id = last_in_line(trucks, stand) else panic("a promise belongs to a truck")
    trucks[id].order = none
    withdrawn.push(id)
  }

  withdrawn
}

// A truck on the road is behind all those in the queue, even if it was due before they came.
fn last_in_line(trucks: Fleet, stand: StandId) -> TruckId? {
  claim if result is some(id) { are_last_in_line(trucks, trucks, stand, [id]) }

  var last: (TruckId, (Bool, Moment, Int))? = none
  for id, truck in trucks {
    invariant if last is some((found, latest)) {
      trucks.get(found) is some(it) and rank_at(it, stand) == latest
    }

    invariant every done, it in trucks {
      if not _rest.has(done) and rank_at(it, stand) is some(seen) {
        last is some((_, latest)) and seen <= latest
      }
    }

    :fetch(trip) = truck.order else continue
    if trip.stand != stand { continue }

    is_on_road = not trip.to_stand.legs.is_empty()
    rank =
      (is_on_road, trip.loading.arrives, if is_on_road { truck.road_ticket } else { truck.ticket })
    if last is some((_, latest)) and latest > rank { continue }
    last = (id, rank)
  }

  (try last).0
}
