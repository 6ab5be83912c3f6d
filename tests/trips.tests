import ../src/policy { Policy }
import ../src/roads { RoadId }
import ./helpers/common { ana, at, bia, caio, mill, road_numbers, shift_until, town }
import ./helpers/valley_map { ask_way, far, fork, near, near_gate, start_without_mix, valley_map }

test "a trip is timed from here to the driver's home" {
  var dispatcher = start_without_mix()
  :fetch(trip) = dispatcher.next_order(ana, mill, at(0)) else panic("no trip")
  expect road_numbers(trip.to_stand) == [1, 2]
  expect (trip.loading.arrives, trip.loading.starts, trip.loading.ends) == (at(30), at(30), at(50))
  expect road_numbers(trip.delivery.to_mill) == [2, 1]
  expect (trip.delivery.unloading.starts, trip.delivery.unloading.ends) == (at(80), at(90))
  expect trip.delivery.to_home.arrives == at(100)
}

test "a queue sends the next truck to an idle loader" {
  var dispatcher = start_without_mix()
  expect ask_way(edit dispatcher, ana, mill, 0) == "near by [1, 2]"
  expect ask_way(edit dispatcher, bia, mill, 0) == "far by [1, 3]"
  expect dispatcher.next_order(caio, mill, at(0)) is :fetch(trip) and trip.loading.starts == at(50)
}

test "the queue at the mill counts toward the expected return" {
  var layout = valley_map(10, 0)
  layout.mill.unloading_time = 50m
  var dispatcher = start_without_mix(layout)
  _ = dispatcher.next_order(ana, mill, at(0))
  :fetch(trip) = dispatcher.next_order(bia, mill, at(0)) else panic("no trip")
  expect (trip.delivery.unloading.arrives, trip.delivery.unloading.starts) == (at(100), at(130))
  expect trip.delivery.to_home.arrives == at(190)
}

test "a truck is diverted at a junction, but only for a real gain" {
  (gain, expected) = each((5m, "far by [3]"), (15m, "near by [2]"))
  var dispatcher = start_without_mix(policy: Policy { queue_weight: 4, diversion_gain: gain })
  expect ask_way(edit dispatcher, ana, mill, 0) == "near by [1, 2]"

  // Another truck gets there first. Ten minutes of queueing now cost 40, and the far stand 30.
  expect ask_way(edit dispatcher, bia, near_gate, 20) == "near by []"
  expect ask_way(edit dispatcher, ana, fork, 20) == expected
}

test "a truck that asks again from the queue keeps its place" {
  var dispatcher = start_without_mix(valley_map(10, 0))
  for minute, truck in [ana, bia, caio] { _ = dispatcher.next_order(truck, near_gate, at(minute)) }
  :fetch(trip) = dispatcher.next_order(bia, near_gate, at(5)) else panic("no trip")
  expect (trip.loading.arrives, trip.loading.starts) == (at(1), at(20))
}

test "a truck that's overdue isn't taken to have been loaded" {
  var dispatcher = start_without_mix(valley_map(10, 0))
  _ = dispatcher.next_order(ana, mill, at(0))
  expect dispatcher.next_order(bia, fork, at(90)) is :fetch(trip) and trip.loading.starts == at(110)
}

test "the last load goes to one truck, until that truck's order is withdrawn" {
  var dispatcher = start_without_mix(valley_map(1, 0))
  expect ask_way(edit dispatcher, ana, mill, 0) == "near by [1, 2]"
  expect ask_way(edit dispatcher, bia, mill, 0) == "wait: no_wood"
  expect ask_way(edit dispatcher, ana, fork, 20) == "near by [2]"

  if each(true, false) {
    dispatcher.end_shift(ana)
  } else {
    dispatcher.start_shift(ana, shift_until(30))
  }

  expect ask_way(edit dispatcher, bia, mill, 20) == "near by [1, 2]"
}

test "a bridge that only bears an empty truck is crossed one way" {
  var layout = valley_map(0, 10)
  layout.roads[RoadId(3)].condition = :open(30_000)
  var dispatcher = start_without_mix(layout)
  :fetch(trip) = dispatcher.next_order(ana, mill, at(0)) else panic("no trip")
  expect (road_numbers(trip.to_stand), road_numbers(trip.delivery.to_mill)) == ([1, 3], [4])
}

test "no truck goes for a load that it couldn't bring out" {
  var layout = valley_map(10, 0)
  layout.roads[RoadId(2)].condition = :open(30_000)
  var dispatcher = start_without_mix(layout)
  expect ask_way(edit dispatcher, ana, mill, 0) == "wait: no_road"
}

test "a new trip needs its margin, and one under way only has to end with the shift" {
  var dispatcher = start_without_mix()
  expect ask_way(edit dispatcher, ana, mill, 486) == "home by [0]"
  expect ask_way(edit dispatcher, ana, mill, 485) == "near by [1, 2]"
  expect ask_way(edit dispatcher, ana, fork, 520) == "near by [2]"
  expect ask_way(edit dispatcher, ana, fork, 521) == "home by [1, 0]"
  expect ask_way(edit dispatcher, ana, town, 551) == "wait: no_time"
}

test "the truck at the front of a queue isn't diverted for the sake of those behind it" {
  var dispatcher = start_without_mix(valley_map(10, 0))
  for minute, truck in [ana, bia, caio] { _ = dispatcher.next_order(truck, mill, at(minute)) }
  _ = dispatcher.report_loads_left(far, 10)
  expect ask_way(edit dispatcher, ana, fork, 20) == "near by [2]"
  expect ask_way(edit dispatcher, caio, fork, 22) == "far by [3]"
}

test "a road that takes forever is never part of a trip" {
  var layout = valley_map(10, 0)
  layout.roads[RoadId(2)].loaded_time = Duration.from_ms(Int.max_value())
  var dispatcher = start_without_mix(layout)
  expect ask_way(edit dispatcher, ana, mill, 0) == "home by [0]"
}

test "a stand, the mill and the driver's home can share a junction" {
  var layout = valley_map(10, 0)
  layout.mill.junction = town
  layout.stands[near].junction = town
  var dispatcher = start_without_mix(layout)
  expect dispatcher.next_order(ana, town, at(0)) is :fetch(trip)
    and trip.delivery.to_home.arrives == at(30)
}
