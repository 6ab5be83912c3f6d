// Sends each emptied timber truck to a harvest site. The calling service keeps the radios and the
// clock. It reports what happens, and asks for an order whenever a truck reaches a junction.

import ./src/fleet { Fleet, Shift, Truck, TruckId, Weights }
import ./src/forest { Forest, Harvest, Mill, Stand, StandId }
import ./src/orders { Order }
import ./src/planner { Request, choose_order }
import ./src/policy { Policy }
import ./src/roads { JunctionId, Network, Road, RoadId }

// The junctions are those that the roads end at.
pub data Setup { roads: Map<RoadId, Road>, mill: Mill, stands: Map<StandId, Stand> }

// Why a call was refused. A refused call changes nothing.
pub type Problem =
  | unknown_junction(JunctionId)
  | unknown_truck(TruckId)
  | duplicate_truck(TruckId)
  | no_driver(TruckId)

Problem is Shown {
  fn text(self) -> Text {
    match self {
      :unknown_junction(id) => "no road ends at junction {Int(id)}"
      :unknown_truck(id) => "there's no truck {Int(id)}"
      :duplicate_truck(id) => "there's already a truck {Int(id)}"
      :no_driver(id) => "truck {Int(id)} has no driver on shift"
    }
  }
}

// All that's known about one mill's roads, stands and trucks.
pub type Dispatcher { forest: Forest, policy: Policy, trucks: Fleet = Map() }

// Starts with every loader working, and no trucks.
export fn Dispatcher.new(setup: Setup, policy: Policy, now: Moment) -> Dispatcher fails Problem {
  network = Network(setup.roads)
  check_junction(network, setup.mill.junction)

  var stands = Map<StandId, Harvest>()
  for id, stand in setup.stands {
    check_junction(network, stand.junction)
    stands[id] = stand.open(now)
  }

  Dispatcher { forest: Forest { network, mill: setup.mill.open(now), stands }, policy }
}

// Adds an empty truck, which has no driver until `start_shift`.
export fn Dispatcher.add_truck(edit self, id: TruckId, weights: Weights) fails Problem {
  if @trucks.has(id) { fail :duplicate_truck(id) }
  @trucks[id] = Truck { weights }
}

// Gives a truck a new driver, or changes its driver's shift. Its order is withdrawn, so ask for
// another.
export fn Dispatcher.start_shift(edit self, id: TruckId, shift: Shift) fails Problem {
  check_junction(@forest.network, shift.home)
  edit truck = @trucks.get(id) else fail :unknown_truck(id)
  truck.shift = shift
  truck.order = none
}

// Takes a truck out of service, as when it breaks down or has no relief driver, and withdraws its
// order.
export fn Dispatcher.end_shift(edit self, id: TruckId) fails Problem {
  edit truck = @trucks.get(id) else fail :unknown_truck(id)
  truck.shift = none
  truck.order = none
}

// Reports that a truck is at a junction, and returns an order that replaces its last one. Ask at
// every junction, including the one where the route ends, and whenever the truck has been loaded or
// unloaded.
export fn Dispatcher.next_order(edit self, id: TruckId, at: JunctionId, now: Moment) -> Order
    fails Problem {
  check_junction(@forest.network, at)
  truck = @trucks.get(id) else fail :unknown_truck(id)
  shift = truck.shift else fail :no_driver(id)

  order = choose_order(@forest, @trucks, @policy, Request { id, truck, shift, at, now })
  @trucks[id] = Truck { ..truck, order }
  order
}

fn check_junction(network: Network, id: JunctionId) fails Problem {
  if not network.has_junction(id) { fail :unknown_junction(id) }
}
