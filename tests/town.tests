// A mill whose drivers live in town, up a road that only bears empty trucks. Each road shows its
// number, and its minutes empty and loaded.
//
//   town --1: 10, 10-- mill --2: 30, 40-- stand

import ../dispatcher { Dispatcher, Setup }
import ../src/fleet { Shift, TruckId }
import ../src/forest { Mill, Stand, StandId }
import ../src/orders { Delivery, Order }
import ../src/policy { Policy }
import ../src/queues { Visit }
import ../src/roads { JunctionId, Kilograms, Road, RoadId }
import ./reference { minute_of }
import ./valley { ana, at, bia, road_numbers, weights, young }

pub const town = JunctionId(0)
pub const mill = JunctionId(1)
pub const gate = JunctionId(2)
pub const stand = StandId(1)

pub fn road(
  a: JunctionId,
  b: JunctionId,
  empty_minutes: Size,
  loaded_minutes: Size,
  bears: Kilograms = 74_000,
) -> Road {
  Road {
    ends: (a, b),
    empty_time: empty_minutes * 1m,
    loaded_time: loaded_minutes * 1m,
    condition: :open(bears),
  }
}

pub fn setup() -> Setup {
  only_stand = Stand {
    junction: gate,
    age_class: young,
    loads_left: 50,
    loaders: 1,
    loading_time: 20m,
  }

  Setup {
    roads: Map.of_pairs([
      (RoadId(1), road(mill, town, 10, 10, bears: 30_000)),
      (RoadId(2), road(mill, gate, 30, 40)),
    ]),
    mill: Mill { junction: mill, cranes: 1, unloading_time: 10m },
    recipe: Map.of_pairs([(young, 100)]),
    stands: Map.of_pairs([(stand, only_stand)]),
  }
}

// The same map, but every road bears a loaded truck.
pub fn firm_roads() -> Setup {
  var layout = setup()
  layout.roads[RoadId(1)] = road(mill, town, 10, 10)
  layout
}

// Returns a dispatcher with two trucks, whose shifts end in town at minute 600.
pub fn start(layout: Setup = setup(), policy: Policy = Policy {}) -> Dispatcher {
  var dispatcher = Dispatcher(layout, policy, at(0))
  for truck in [ana, bia] {
    dispatcher.add_truck(truck, weights)
    dispatcher.start_shift(truck, Shift { home: town, ends: at(600) })
  }

  dispatcher
}

fn span(visit: Visit) -> Text { "{minute_of(visit.starts)}-{minute_of(visit.ends)}" }

fn through_mill(delivery: Delivery) -> Text {
  Delivery { to_mill, unloading, to_home } = delivery
  "{road_numbers(to_mill)}, unload {span(unloading)}, "
    + "{road_numbers(to_home)}, home at {minute_of(to_home.arrives)}"
}

// Returns all of an order's roads and stops, as far as the driver's home.
fn timetable(order: Order) -> Text {
  match order {
    :fetch(trip) => "fetch: {road_numbers(trip.to_stand)}, load {span(trip.loading)}, "
      + through_mill(trip.delivery)
    :deliver(delivery) => "deliver: {through_mill(delivery)}"
    :go_home(route) => "go home: {road_numbers(route)}, home at {minute_of(route.arrives)}"
    :go_home_by_mill(delivery) => "go home by the mill: {through_mill(delivery)}"
    :wait(wait) => "wait: {wait.reason.name}"
  }
}

pub fn ask(edit dispatcher: Dispatcher, truck: TruckId, junction: JunctionId, minute: Int) -> Text {
  timetable(dispatcher.next_order(truck, junction, at(minute)))
}
