// The queues that orders predict, as a caller sees them.

import ../dispatcher { Dispatcher }
import ../src/fleet { TruckId }
import ../src/roads { JunctionId, RoadId }
import ./helpers/common { ana, at, bia, caio, mill, minute_of, shift_until, town }
import ./helpers/valley_map { fork, near, near_gate, start_without_mix, valley_map }

// Asks for an order, and returns the minute when the truck's turn would start at its next stop.
fn turn(edit dispatcher: Dispatcher, truck: TruckId, junction: JunctionId, minute: Int) -> Int? {
  starts = match dispatcher.next_order(truck, junction, at(minute)) {
    :fetch(trip) => trip.loading.starts
    :deliver(delivery) => delivery.unloading.starts
    :go_home(_) | :go_home_by_mill(_) | :wait(_) => return none
  }

  minute_of(starts)
}

// The near stand is the only one with wood, and the mill has a crane for every truck.
fn with_loaders(loaders: u8) -> Dispatcher {
  var layout = valley_map(10, 0)
  layout.stands[near].loaders = loaders
  layout.mill.cranes = 3
  start_without_mix(layout)
}

fn with_loaded_trucks(cranes: u8 = 1) -> Dispatcher {
  var layout = valley_map()
  layout.mill.cranes = cranes
  var dispatcher = start_without_mix(layout)
  for truck in [ana, bia, caio] { _ = dispatcher.report_loaded(truck, near, 70_000, at(0)) }
  dispatcher
}

test "a stand loads as many trucks at once as it has loaders" {
  (loaders, turns) = each((u8(1), [30, 50, 70]), (u8(2), [30, 30, 50]), (u8(3), [30, 30, 30]))
  var dispatcher = with_loaders(loaders)
  for i, truck in [ana, bia, caio] { expect turn(edit dispatcher, truck, mill, 0) == turns[i] }
}

test "the mill unloads as many trucks at once as it has cranes" {
  (cranes, turns) = each((u8(1), [30, 40, 50]), (u8(2), [30, 30, 40]), (u8(3), [30, 30, 30]))
  var dispatcher = with_loaded_trucks(cranes)
  for i, truck in [ana, bia, caio] {
    expect turn(edit dispatcher, truck, near_gate, 0) == turns[i]
  }
}

test "each loader breaks down and is repaired by itself" {
  (first, second) = each((0, 1), (1, 0))
  var dispatcher = with_loaders(2)
  _ = dispatcher.report_loader(near, first, :down, at(0))
  expect turn(edit dispatcher, ana, mill, 0) == 30
  _ = dispatcher.report_loader(near, second, :down_until(at(45)), at(0))
  expect turn(edit dispatcher, ana, mill, 0) == 45
  _ = dispatcher.report_loader(near, first, :working, at(0))
  expect turn(edit dispatcher, ana, mill, 0) == 30
  expect turn(edit dispatcher, bia, mill, 0) == 45
  expect dispatcher.report_loader(near, 2, :down, at(0)) fails :unknown_loader(_)
}

test "a stand's queue goes by who arrives first, and not by who was added or asked first" {
  var dispatcher = with_loaders(1)
  expect turn(edit dispatcher, ana, town, 0) == 40
  expect turn(edit dispatcher, bia, fork, 0) == 10
  expect turn(edit dispatcher, caio, fork, 5) == 30
  expect turn(edit dispatcher, caio, town, 5) == 60
}

test "the mill's queue goes by who arrives first, and not by who was added or asked first" {
  var dispatcher = with_loaded_trucks()
  expect turn(edit dispatcher, ana, near_gate, 0) == 30
  expect turn(edit dispatcher, bia, town, 0) == 10
  expect turn(edit dispatcher, caio, town, 5) == 20
  expect turn(edit dispatcher, caio, near_gate, 5) == 40
}

test "trucks that join a queue at the same moment keep the order that they reported in" {
  (first, second, third) = each((ana, bia, caio), (caio, bia, ana), (bia, caio, ana))
  var at_stand = with_loaders(1), at_mill = with_loaded_trucks()
  for minute in [0, 0, 5] {
    expect turn(edit at_stand, first, near_gate, minute) == minute
    expect turn(edit at_stand, second, near_gate, minute) == minute + 20
    expect turn(edit at_stand, third, near_gate, minute) == minute + 40

    expect turn(edit at_mill, first, mill, minute) == minute
    expect turn(edit at_mill, second, mill, minute) == minute + 10
    expect turn(edit at_mill, third, mill, minute) == minute + 20
  }

  expect at_stand.report_loads_left(near, 1) == [third, second]
}

test "the truck at the front of a queue isn't sent home for one that came with it" {
  var dispatcher = with_loaders(1)
  dispatcher.start_shift(bia, shift_until(900))
  expect turn(edit dispatcher, ana, near_gate, 515) == 515
  expect turn(edit dispatcher, bia, near_gate, 515) == 535
  expect turn(edit dispatcher, ana, near_gate, 515) == 515
}

test "a truck that leaves a queue loses its place, however short the road" {
  var layout = valley_map(10, 0)
  layout.roads[RoadId(2)].empty_time = 0s
  var dispatcher = start_without_mix(layout)
  expect turn(edit dispatcher, ana, near_gate, 0) == 0
  expect turn(edit dispatcher, bia, near_gate, 1) == 20
  expect turn(edit dispatcher, ana, fork, 2) == 21
}

test "the next loading is timed from the end of the last one" {
  var dispatcher = with_loaders(1)
  expect turn(edit dispatcher, ana, near_gate, 0) == 0
  expect turn(edit dispatcher, bia, near_gate, 1) == 20
  _ = dispatcher.report_loaded(ana, near, 70_000, at(35))
  expect turn(edit dispatcher, caio, near_gate, 36) == 55
}

test "a truck that has to start over after a breakdown holds the other loader for its full time" {
  var dispatcher = with_loaders(2)
  expect turn(edit dispatcher, ana, near_gate, 0) == 0
  expect dispatcher.report_loader(near, 0, :down, at(19)) == [ana]
  expect turn(edit dispatcher, ana, near_gate, 19) == 19

  // Behind that, Bia would be home at 109. She's given the trip if the loader looks free at 20.
  dispatcher.start_shift(bia, shift_until(105))
  expect turn(edit dispatcher, bia, near_gate, 19) is none
  expect turn(edit dispatcher, caio, near_gate, 19) == 39
}

test "a truck at an idle machine isn't sent home for one that hasn't turned up" {
  // Ana is a minute overdue each time.
  var at_mill = with_loaded_trucks()
  expect turn(edit at_mill, ana, near_gate, 540) == 570
  expect turn(edit at_mill, bia, mill, 571) == 571

  var at_stand = with_loaders(1)
  expect turn(edit at_stand, ana, mill, 480) == 510
  expect turn(edit at_stand, bia, near_gate, 511) == 511
}

test "a trip that fits only if there's no queue isn't given" {
  // Alone, a truck would be home at 585, which leaves just its margin.
  var dispatcher = with_loaders(1)
  expect turn(edit dispatcher, ana, mill, 485) == 515
  expect turn(edit dispatcher, bia, mill, 485) is none
}
