// Reports whose time is wrong. Minute 1,500 is tomorrow.

import ./helpers/common { ana, ask, at, bia, mill, start }
import ./helpers/town_map { gate, stand, weak_town_map }

const trip_from_70 = "fetch: [2], load 100-120, [2], unload 160-170, [1], home at 180"

test "an unloading that's dated tomorrow doesn't take the crane out of use" {
  var dispatcher = start(weak_town_map())
  _ = dispatcher.report_loaded(ana, stand, 70_000, at(20))
  dispatcher.report_unloaded(ana, at(1500))
  expect ask(edit dispatcher, bia, mill, 70) == trip_from_70
}

test "a loading that's dated tomorrow doesn't take the loader out of use" {
  var dispatcher = start(weak_town_map())
  _ = dispatcher.report_loaded(ana, stand, 70_000, at(1500))
  expect ask(edit dispatcher, bia, mill, 70) == trip_from_70
}

test "a finished repair that's dated tomorrow doesn't take the loader out of use" {
  var dispatcher = start(weak_town_map())
  _ = dispatcher.report_loader(stand, 0, :down, at(10))
  _ = dispatcher.report_loader(stand, 0, :working, at(1500))
  expect ask(edit dispatcher, bia, mill, 70) == trip_from_70
}

test "a loader is free from its last report, or from now if that's earlier" {
  (reported, expected) = each(
    (65, "fetch: [], load 85-105, [2], unload 145-155, [1], home at 165"),
    (1500, "fetch: [], load 90-110, [2], unload 150-160, [1], home at 170"),
  )
  var dispatcher = start(weak_town_map())
  _ = dispatcher.report_loader(stand, 0, :down_until(at(65)), at(10))
  _ = dispatcher.next_order(ana, gate, at(60))
  _ = dispatcher.report_loader(stand, 0, :working, at(reported))
  expect ask(edit dispatcher, bia, gate, 70) == expected
}

test "a repair that's announced is still waited for, whatever the report's date" {
  var dispatcher = start(weak_town_map())
  _ = dispatcher.report_loader(stand, 0, :down_until(at(200)), at(each(10, 1500)))
  expect ask(edit dispatcher, bia, mill, 70)
    == "fetch: [2], load 200-220, [2], unload 260-270, [1], home at 280"
}
