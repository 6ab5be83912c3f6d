// A map with two stands, for tests of which way a truck is sent. Each road shows its number and its
// minutes, empty or loaded.
//
//   town --0: 10-- mill --1: 20-- fork --2: 10-- near stand
//                    \              \----3: 25-- far stand
//                     \-------------4: 60-------/

import /dispatcher { Dispatcher, Setup }
import /src/fleet { TruckId }
import /src/forest { Mill, StandId }
import /src/policy { Policy }
import /src/roads { JunctionId, RoadId }
import ./common { at, mature, mill, road, road_numbers, stand_at, start, stock, town, young }

pub const fork = JunctionId(2)
pub const near_gate = JunctionId(3)
pub const far_gate = JunctionId(4)

pub const near = StandId(1)
pub const far = StandId(2)

pub fn valley_map(near_loads: u32 = 10, far_loads: u32 = 10) -> Setup {
  Setup {
    roads: Map.of_pairs([
      (RoadId(0), road(town, mill, 10, 10)),
      (RoadId(1), road(mill, fork, 20, 20)),
      (RoadId(2), road(fork, near_gate, 10, 10)),
      (RoadId(3), road(fork, far_gate, 25, 25)),
      (RoadId(4), road(mill, far_gate, 60, 60)),
    ]),
    mill: Mill { junction: mill, cranes: 1, unloading_time: 10m },
    recipe: Map.of_pairs([(young, 50), (mature, 50)]),
    stands: Map.of_pairs([
      (near, stand_at(near_gate, young, near_loads)),
      (far, stand_at(far_gate, mature, far_loads)),
    ]),
  }
}

// Starts with a yard that isn't low, and with the mix switched off, so that only roads and queues
// choose between the stands.
pub fn start_without_mix(layout: Setup = valley_map(), policy: Policy = Policy {}) -> Dispatcher {
  var dispatcher = start(layout, Policy { ..policy, mix_time_limit: 0s })
  dispatcher.report_yard(stock(1000, 1000))
  dispatcher
}

// Asks for an order, and returns just its next stop, with the numbers of the roads there.
pub fn ask_way(
  edit dispatcher: Dispatcher,
  truck: TruckId,
  junction: JunctionId,
  minute: Int,
) -> Text {
  match dispatcher.next_order(truck, junction, at(minute)) {
    :fetch(trip) =>
      "{if trip.stand == near { "near" } else { "far" }} by {road_numbers(trip.to_stand)}"
    :deliver(delivery) => "mill by {road_numbers(delivery.to_mill)}"
    :go_home(route) => "home by {road_numbers(route)}"
    :go_home_by_mill(delivery) => "home by the mill, by {road_numbers(delivery.to_mill)}"
    :wait(wait) => "wait: {wait.reason.name}"
  }
}
