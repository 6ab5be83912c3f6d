// A small forest for the example tests. Each road shows its number and its minutes, empty or
// loaded.
//
//   depot --0: 10-- mill --1: 20-- fork --2: 10-- near stand
//                     \              \----3: 25-- far stand
//                      \-------------4: 60-------/

import ../dispatcher { Dispatcher, Setup }
import ../src/fleet { Shift, TruckId, Weights }
import ../src/forest { AgeClass, Mill, Stand, StandId }
import ../src/orders { Order }
import ../src/policy { Policy }
import ../src/roads { JunctionId, Road, RoadId, Route }

pub const depot = JunctionId(0)
pub const mill = JunctionId(1)
pub const fork = JunctionId(2)
pub const near_gate = JunctionId(3)
pub const far_gate = JunctionId(4)

pub const near = StandId(1)
pub const far = StandId(2)
pub const young = AgeClass(1)
pub const mature = AgeClass(2)

pub const ana = TruckId(1)
pub const bia = TruckId(2)
pub const caio = TruckId(3)
pub const weights = Weights { empty: 20_000, full: 70_000 }

pub fn at(minute: Int) -> Moment { Moment.epoch() + minute * 1m }

pub fn shift_until(minute: Int) -> Shift { Shift { home: depot, ends: at(minute) } }

fn road(a: JunctionId, b: JunctionId, time: Duration) -> Road {
  Road { ends: (a, b), empty_time: time, loaded_time: time, condition: :open(74_000) }
}

pub fn setup(near_loads: u32 = 10, far_loads: u32 = 10) -> Setup {
  roads = Map.of_pairs([
    (RoadId(0), road(depot, mill, 10m)),
    (RoadId(1), road(mill, fork, 20m)),
    (RoadId(2), road(fork, near_gate, 10m)),
    (RoadId(3), road(fork, far_gate, 25m)),
    (RoadId(4), road(mill, far_gate, 60m)),
  ])

  near_stand = Stand {
    junction: near_gate,
    age_class: young,
    loads_left: near_loads,
    loaders: 1,
    loading_time: 20m,
  }

  far_stand = Stand { ..near_stand, junction: far_gate, age_class: mature, loads_left: far_loads }
  Setup {
    roads,
    mill: Mill { junction: mill, cranes: 1, unloading_time: 10m },
    recipe: Map.of_pairs([(young, 50), (mature, 50)]),
    stands: Map.of_pairs([(near, near_stand), (far, far_stand)]),
  }
}

pub fn stock(young_tonnes: u32, mature_tonnes: u32) -> Map<AgeClass, u32> {
  Map.of_pairs([(young, young_tonnes), (mature, mature_tonnes)])
}

// Returns a dispatcher with three trucks, whose shifts end at minute 600. The mix is ignored unless
// a test passes its own policy.
pub fn start(
  layout: Setup = setup(),
  policy: Policy = Policy { mix_time_limit: 0s },
) -> Dispatcher {
  var dispatcher = Dispatcher(layout, policy, at(0))
  dispatcher.report_yard(stock(1000, 1000))
  for truck in [ana, bia, caio] {
    dispatcher.add_truck(truck, weights)
    dispatcher.start_shift(truck, shift_until(600))
  }

  dispatcher
}

pub fn road_numbers(route: Route) -> List<Int> { route.legs.map(leg => Int(leg.road)) }

// Returns an order in a few words, with the numbers of the roads to its next stop.
pub fn summary(order: Order) -> Text {
  match order {
    :fetch(trip) =>
      "{if trip.stand == near { "near" } else { "far" }} by {road_numbers(trip.to_stand)}"
    :deliver(delivery) => "mill by {road_numbers(delivery.to_mill)}"
    :go_home(route) => "home by {road_numbers(route)}"
    :go_home_by_mill(delivery) => "home by the mill, by {road_numbers(delivery.to_mill)}"
    :wait(wait) => "wait: {wait.reason.name}"
  }
}

pub fn ask(edit dispatcher: Dispatcher, truck: TruckId, junction: JunctionId, minute: Int) -> Text {
  summary(dispatcher.next_order(truck, junction, at(minute)))
}
