// Trucks that travel together. Each road shows its number, and its minutes empty and loaded.
//
//   town --1: 10, 10-- mill --2: 15, 20-- halfway --3: 15, 20-- stand

import ../dispatcher { Setup }
import ../src/roads { JunctionId, RoadId }
import ../src/fleet { Shift }
import ./town { ask, firm_roads, gate, mill, road, stand, start, town }
import ./valley { ana, at, bia }

const halfway = JunctionId(3)

fn layout() -> Setup {
  var setup = firm_roads()
  setup.roads[RoadId(2)] = road(mill, halfway, 15, 20)
  setup.roads[RoadId(3)] = road(halfway, gate, 15, 20)
  setup
}

test "the first of two trucks to be sent to a stand is still first when they ask again" {
  first = "load 30-50, [3, 2], unload 90-100, [1], home at 110"
  second = "load 50-70, [3, 2], unload 110-120, [1], home at 130"
  var dispatcher = start(layout())
  dispatcher.start_shift(ana, Shift { home: town, ends: at(125) })
  expect ask(edit dispatcher, ana, mill, 0) == "fetch: [2, 3], {first}"
  expect ask(edit dispatcher, bia, mill, 0) == "fetch: [2, 3], {second}"

  (junction, minute, roads) = each((halfway, 15, "[3]"), (mill, 0, "[2, 3]"))
  expect ask(edit dispatcher, ana, junction, minute) == "fetch: {roads}, {first}"
  expect ask(edit dispatcher, bia, junction, minute) == "fetch: {roads}, {second}"
}

test "the first of two trucks to be sent to the mill is still first, whichever asks first" {
  first = "unload 90-100, [1], home at 110"
  second = "unload 100-110, [1], home at 120"
  var dispatcher = start(layout())
  for truck in [ana, bia] { _ = dispatcher.report_loaded(truck, stand, 70_000, at(50)) }
  expect ask(edit dispatcher, ana, gate, 50) == "deliver: [3, 2], {first}"
  expect ask(edit dispatcher, bia, gate, 50) == "deliver: [3, 2], {second}"

  for truck in each([ana, bia], [bia, ana]) {
    expect ask(edit dispatcher, truck, halfway, 70)
      == "deliver: [2], {if truck == ana { first } else { second }}"
  }
}
