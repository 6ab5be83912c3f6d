// Puts the dispatcher through generated steps, beside a plain record of what it has been told. That
// record says when a truck could certainly have been given work. `misses_no_work` claims that too,
// but this check shares none of the claims' terms, and predicts no queue.

import ../dispatcher { Dispatcher, Loads, Setup }
import ../src/fleet { TruckId }
import ../src/forest { StandId }
import ../src/orders { Order }
import ../src/policy { Policy }
import ../src/roads { Condition, JunctionId, RoadId }
import ./helpers/common { ana, ask, at, bia, caio, mill, road, shift_until, start, stock, town }
import ./helpers/valley_map { valley_map }

type TruckNumber = Int where 1 <= it <= 3
type StandNumber = Int where 1 <= it <= 2
type PlaceNumber = Int where 0 <= it <= 4
type FewLoads = u32 where it <= 3

type Surface = firm | soft | washed_out

table condition(surface: Surface) -> Condition {
  :firm       => :open(74_000)
  :soft       => :open(30_000)
  :washed_out => :closed
}

type Step =
  | ask(TruckNumber, PlaceNumber)
  | load_or_unload(TruckNumber, StandNumber)
  | new_shift(TruckNumber, u8)
  | road(PlaceNumber, Surface)
  | loader(StandNumber, Bool)
  | recount(StandNumber, FewLoads)
  | yard(u32, u32)
  | pass_time(u8)

data Driver { shift_ends: Moment, is_loaded: Bool = false, bound_for: StandId? = none }

data Model {
  world: Setup,
  drivers: Map<TruckId, Driver>,
  broken: Set<StandId> = Set(),
  minute: Int = 0,
}

fn Model.drive_time(self, from: JunctionId, to: JunctionId, is_loaded: Bool) -> Duration? {
  weight = if is_loaded { 70_000 } else { 20_000 }
  var best = Map.of_pairs([(from, 0s)])
  for _ in 0..5 {
    for _, road in @world.roads {
      if not (road.condition is :open(limit) and limit >= weight) { continue }
      for (a, b) in [road.ends, (road.ends.1, road.ends.0)] {
        time = (best.get(a) else continue)
          + if is_loaded { road.loaded_time } else { road.empty_time }
        best[b] = min(time, best.get(b) else time)
      }
    }
  }

  best.get(to)
}

fn Model.promised(self, stand: StandId) -> Size {
  @drivers.count((_, driver) => driver.bound_for == stand)
}

// At worst, both of the other trucks are ahead in each queue.
const worst_loading = 3 * 20m
const worst_unloading = 3 * 10m

fn Model.worst_delivery(self, from: JunctionId) -> Duration? {
  (try @drive_time(from, mill, true)) + worst_unloading + (try @drive_time(mill, town, false))
}

fn Model.surely_has_work(self, driver: Driver, here: JunctionId) -> Bool {
  time_left = driver.shift_ends - at(@minute)
  if driver.is_loaded {
    return @worst_delivery(here) is some(time) and time <= time_left
  }

  @world.stands.any((id, stand) => {
    (driver.bound_for == id or @promised(id) < stand.loads_left)
      and not @broken.has(id)
      and @drive_time(here, stand.junction, false) is some(out)
      and @worst_delivery(stand.junction) is some(back)
      and out + worst_loading + back + Policy {}.shift_margin <= time_left
  })
}

fn Model.judge(self, order: Order, driver: Driver, here: JunctionId) {
  now = at(@minute)
  to_home = @drive_time(here, town, driver.is_loaded)
  match order {
    :fetch(trip) => {
      gate = @world.stands[trip.stand].junction
      expect not driver.is_loaded and not @broken.has(trip.stand)
      expect @drive_time(here, gate, false) == trip.to_stand.arrives - now
      expect @drive_time(gate, mill, true) == trip.delivery.to_mill.arrives - trip.loading.ends
      expect trip.delivery.to_home.arrives <= driver.shift_ends
    }
    :deliver(delivery) => {
      expect driver.is_loaded and @drive_time(here, mill, true) == delivery.to_mill.arrives - now
      expect delivery.to_home.arrives <= driver.shift_ends
    }
    :go_home(route) => {
      expect not @surely_has_work(driver, here)
      expect here != town and to_home == route.arrives - now
    }
    :go_home_by_mill(delivery) => {
      expect not @surely_has_work(driver, here)
      expect driver.is_loaded and @drive_time(here, mill, true) == delivery.to_mill.arrives - now
      if to_home is some(time) { expect delivery.to_home.arrives < now + time }
    }
    :wait(wait) => {
      expect not @surely_has_work(driver, here)
      expect (wait.reason == :no_way_home) == (to_home is none)
      if here != town and to_home is some(time) {
        expect wait.ask_again_at + time <= driver.shift_ends
      }
    }
  }
}

fn Model.withdraw(edit self, trucks: [TruckId]) {
  for truck in trucks { @drivers[truck].bound_for = none }
}

fn Model.take_step(edit self, edit dispatcher: Dispatcher, step: Step) {
  now = at(@minute)
  match step {
    :ask(number, place) => {
      order = dispatcher.next_order(TruckId(number), JunctionId(place), now)
      @judge(order, @drivers[TruckId(number)], JunctionId(place))
      @drivers[TruckId(number)].bound_for = if order is :fetch(trip) { trip.stand } else { none }
    }
    :load_or_unload(number, stand) => {
      truck = TruckId(number)
      driver = @drivers[truck]
      @drivers[truck] = Driver { shift_ends: driver.shift_ends, is_loaded: not driver.is_loaded }
      if driver.is_loaded {
        dispatcher.report_unloaded(truck, now)
      } else {
        @withdraw(dispatcher.report_loaded(truck, StandId(stand), 70_000, now))
        if @world.stands[StandId(stand)].loads_left > 0 {
          @world.stands[StandId(stand)].loads_left -= 1
        }
      }
    }
    :new_shift(number, minutes) => {
      shift = shift_until(@minute + Int(minutes) * 2)
      dispatcher.start_shift(TruckId(number), shift)
      @drivers[TruckId(number)].shift_ends = shift.ends
      @withdraw([TruckId(number)])
    }
    :road(number, surface) => {
      _ = dispatcher.report_road(RoadId(number), condition(surface))
      @world.roads[RoadId(number)].condition = condition(surface)
    }
    :loader(number, works) => {
      _ = dispatcher.report_loader(StandId(number), 0, if works { :working } else { :down }, now)
      if works { _ = @broken.swap_remove(StandId(number)) } else { @broken.add(StandId(number)) }
    }
    :recount(number, loads) => {
      excess = max(@promised(StandId(number)) - loads, 0)
      withdrawn = dispatcher.report_loads_left(StandId(number), loads)
      expect withdrawn.size == excess
      @withdraw(withdrawn)
      @world.stands[StandId(number)].loads_left = loads
    }
    :yard(young_tonnes, mature_tonnes) => dispatcher.report_yard(stock(young_tonnes, mature_tonnes))
    :pass_time(minutes) => @minute += minutes
  }
}

test "a truck gets work when there surely is some, and is otherwise sent home in time" (
  steps: List<(Step, TruckNumber, PlaceNumber)>,
) {
  var world = valley_map(2, 2)
  for _, edit road in world.roads { road.loaded_time += 7m }

  var dispatcher = start(world)
  dispatcher.report_yard(stock(1000, 1000))

  var model = Model {
    world,
    drivers: Map.of([ana, bia, caio], truck => (truck, Driver { shift_ends: at(600) })),
  }

  // Some truck asks for an order after every step.
  for (step, truck, place) in steps {
    for each_step in [step, :ask(truck, place)] {
      model.take_step(edit dispatcher, each_step)
      for id, stand in model.world.stands {
        expect model.promised(id) <= stand.loads_left
        expect dispatcher.loads(id)
          == Loads { left: stand.loads_left, promised: model.promised(id) }
      }
    }
  }
}
