// What the tests share, whichever map they use. Times are whole minutes.

import /dispatcher { Dispatcher, Setup }
import /src/fleet { Shift, TruckId, Weights }
import /src/forest { AgeClass, Stand }
import /src/orders { Delivery, Order }
import /src/policy { Policy }
import /src/queues { Visit }
import /src/roads { JunctionId, Kilograms, Road, Route }

pub const town = JunctionId(0)
pub const mill = JunctionId(1)

pub const young = AgeClass(1)
pub const mature = AgeClass(2)

pub const ana = TruckId(1)
pub const bia = TruckId(2)
pub const caio = TruckId(3)
pub const weights = Weights { empty: 20_000, full: 70_000 }

pub fn at(minute: Int) -> Moment { Moment.epoch() + minute * 1m }
pub fn minutes(time: Duration) -> Int { time / 1m }
pub fn minute_of(time: Moment) -> Int { minutes(time - Moment.epoch()) }

pub fn shift_until(minute: Int) -> Shift { Shift { home: town, ends: at(minute) } }

pub fn stock(young_tonnes: u32, mature_tonnes: u32) -> Map<AgeClass, u32> {
  Map.of_pairs([(young, young_tonnes), (mature, mature_tonnes)])
}

pub fn road(
  a: JunctionId,
  b: JunctionId,
  empty_minutes: Size,
  loaded_minutes: Size,
  bears: Kilograms = 74_000,
) -> Road {
  Road {
    ends: (a, b),
    empty_time: empty_minutes * 1m,
    loaded_time: loaded_minutes * 1m,
    condition: :open(bears),
  }
}

pub fn stand_at(junction: JunctionId, age_class: AgeClass, loads_left: u32 = 50) -> Stand {
  Stand { junction, age_class, loads_left, loaders: 1, loading_time: 20m }
}

// Adds a truck whose shift ends in town at minute 600.
pub fn put_on_shift(edit dispatcher: Dispatcher, truck: TruckId) {
  dispatcher.add_truck(truck, weights)
  dispatcher.start_shift(truck, shift_until(600))
}

// Returns a dispatcher at minute 0, with Ana, Bia and Caio on shift.
pub fn start(layout: Setup, policy: Policy = Policy {}) -> Dispatcher {
  var dispatcher = Dispatcher(layout, policy, at(0))
  for truck in [ana, bia, caio] { put_on_shift(edit dispatcher, truck) }
  dispatcher
}

pub fn road_numbers(route: Route) -> List<Int> { route.legs.map(leg => Int(leg.road)) }

fn span(visit: Visit) -> Text { "{minute_of(visit.starts)}-{minute_of(visit.ends)}" }

fn through_mill(delivery: Delivery) -> Text {
  Delivery { to_mill, unloading, to_home } = delivery
  "{road_numbers(to_mill)}, unload {span(unloading)}, "
    + "{road_numbers(to_home)}, home at {minute_of(to_home.arrives)}"
}

fn timetable(order: Order) -> Text {
  match order {
    :fetch(trip) => "fetch: {road_numbers(trip.to_stand)}, load {span(trip.loading)}, "
      + through_mill(trip.delivery)
    :deliver(delivery) => "deliver: {through_mill(delivery)}"
    :go_home(route) => "go home: {road_numbers(route)}, home at {minute_of(route.arrives)}"
    :go_home_by_mill(delivery) => "go home by the mill: {through_mill(delivery)}"
    :wait(wait) => "wait: {wait.reason.name}"
  }
}

// Asks for an order, and returns all of its roads and stops, as far as the driver's home.
pub fn ask(edit dispatcher: Dispatcher, truck: TruckId, junction: JunctionId, minute: Int) -> Text {
  timetable(dispatcher.next_order(truck, junction, at(minute)))
}
