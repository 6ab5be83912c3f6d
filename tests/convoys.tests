// Trucks that travel together. Each road shows its number, and its minutes empty and loaded.
//
//   town --1: 10, 10-- mill --2: 15, 20-- halfway --3: 15, 20-- stand

import random
import ../dispatcher { Dispatcher, Setup }
import ../src/fleet { TruckId }
import ../src/queues { Visit }
import ../src/roads { JunctionId, RoadId }
import ./helpers/common { ana, ask, at, bia, mill, put_on_shift, road, shift_until, start }
import ./helpers/town_map { gate, stand, town_map }

const halfway = JunctionId(3)

fn layout() -> Setup {
  var setup = town_map()
  setup.roads[RoadId(2)] = road(mill, halfway, 15, 20)
  setup.roads[RoadId(3)] = road(halfway, gate, 15, 20)
  setup
}

test "the first of two trucks to be sent to a stand is still first when they ask again" {
  first = "load 30-50, [3, 2], unload 90-100, [1], home at 110"
  second = "load 50-70, [3, 2], unload 110-120, [1], home at 130"
  var dispatcher = start(layout())
  dispatcher.start_shift(ana, shift_until(125))
  expect ask(edit dispatcher, ana, mill, 0) == "fetch: [2, 3], {first}"
  expect ask(edit dispatcher, bia, mill, 0) == "fetch: [2, 3], {second}"

  (junction, minute, roads) = each((halfway, 15, "[3]"), (mill, 0, "[2, 3]"))
  expect ask(edit dispatcher, ana, junction, minute) == "fetch: {roads}, {first}"
  expect ask(edit dispatcher, bia, junction, minute) == "fetch: {roads}, {second}"
}

test "the first of two trucks to be sent to the mill is still first, whichever asks first" {
  first = "unload 90-100, [1], home at 110"
  second = "unload 100-110, [1], home at 120"
  var dispatcher = start(layout())
  for truck in [ana, bia] { _ = dispatcher.report_loaded(truck, stand, 70_000, at(50)) }
  expect ask(edit dispatcher, ana, gate, 50) == "deliver: [3, 2], {first}"
  expect ask(edit dispatcher, bia, gate, 50) == "deliver: [3, 2], {second}"

  for truck in each([ana, bia], [bia, ana]) {
    expect ask(edit dispatcher, truck, halfway, 70)
      == "deliver: [2], {if truck == ana { first } else { second }}"
  }
}

test "of two trucks that are loaded together, the one that set out first is ahead at the mill" {
  var setup = town_map()
  setup.stands[stand].loaders = 2
  var dispatcher = start(setup)
  for (junction, minute) in [(mill, 0), (gate, 30)] {
    for truck in [ana, bia] { _ = ask(edit dispatcher, truck, junction, minute) }
  }

  for truck in [bia, ana] { _ = dispatcher.report_loaded(truck, stand, 70_000, at(50)) }

  // Ana isn't expected at the mill until she asks.
  first = "deliver: [2], unload 90-100, [1], home at 110"
  expect ask(edit dispatcher, bia, gate, 50) == first
  expect ask(edit dispatcher, ana, gate, 50) == first
  expect ask(edit dispatcher, bia, gate, 50) == "deliver: [2], unload 100-110, [1], home at 120"
}

test "a truck at the gate comes before one that was sent first and is due at the same moment" {
  var dispatcher = start(layout())
  for truck in [ana, bia] { _ = ask(edit dispatcher, truck, mill, 0) }
  expect ask(edit dispatcher, bia, gate, 30).starts_with("fetch: [], load 30-50")
  expect ask(edit dispatcher, ana, gate, 30).starts_with("fetch: [], load 50-70")
}

test "a leader that runs late is set against the time that its follower last gave" {
  var dispatcher = start(layout())
  for minute, truck in [ana, bia] { _ = ask(edit dispatcher, truck, mill, minute) }
  (minute, turn) = each((16, "31-51"), (17, "51-71"))
  expect ask(edit dispatcher, ana, halfway, minute).starts_with("fetch: [3], load {turn}")
}

test "the truck that was sent last loses its promise, whichever asked last" {
  var dispatcher = start(layout())
  for truck in [ana, bia, ana] { _ = ask(edit dispatcher, truck, mill, 0) }
  expect dispatcher.report_loads_left(stand, 1) == [bia]
}

// A truck, and the turns that it was first given.
data Member { id: TruckId, loading: Visit, unloading: Visit }

fn Member.ask(self, edit dispatcher: Dispatcher, junction: JunctionId, now: Moment) {
  match dispatcher.next_order(@id, junction, now) {
    :fetch(trip) => expect (trip.loading, trip.delivery.unloading) == (@loading, @unloading)
    :deliver(delivery) => expect delivery.unloading == @unloading
    :go_home(_) | :go_home_by_mill(_) | :wait(_) => panic("its trip still fits")
  }
}

// The junction that the truck is passing, if it's on the road.
fn Member.passes(self, now: Moment) -> JunctionId? {
  if now == @loading.arrives - 30m { return mill }
  if now == @loading.ends { return gate }
  if now == @loading.arrives - 15m or now == @loading.ends + 20m { halfway } else { none }
}

test "trucks that set out together and run on time keep their turns, however they ask on the road" (
  seed: Int,
) {
  var rng = random.new(seed), setup = layout()
  setup.stands[stand].loaders = u8(1 + rng.below(3))
  setup.mill.cranes = u8(1 + rng.below(2))
  var dispatcher = start(setup), ids = List.filled_by(2 + rng.below(4), n => TruckId(10 + n))
  for id in ids { put_on_shift(edit dispatcher, id) }

  rng.shuffle(edit ids)
  convoy = ids.map(id => {
    :fetch(trip) = dispatcher.next_order(id, mill, at(0)) else panic("no trip")
    Member { id, loading: trip.loading, unloading: trip.delivery.unloading }
  })

  for minute in 0..200 by 5 {
    now = at(minute)
    for truck in convoy {
      if now == truck.loading.ends { _ = dispatcher.report_loaded(truck.id, stand, 70_000, now) }
      if now == truck.loading.arrives or now == truck.loading.ends {
        truck.ask(edit dispatcher, gate, now)
      }

      if now == truck.unloading.arrives { truck.ask(edit dispatcher, mill, now) }
      if now == truck.unloading.ends { dispatcher.report_unloaded(truck.id, now) }
    }

    for _ in 0..8 {
      truck = convoy[rng.below(convoy.size)]
      if truck.passes(now) is some(junction) { truck.ask(edit dispatcher, junction, now) }
    }
  }
}
