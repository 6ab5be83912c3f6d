// How a loaded truck gets its driver home, once it can't deliver within the shift.

import ../dispatcher { Dispatcher, Setup }
import ../src/roads { RoadId }
import ./helpers/common { ana, ask, at, bia, mill, road, shift_until, start, town }
import ./helpers/town_map { gate, stand, weak_town_map }

fn with_ana_loaded_late(layout: Setup = weak_town_map()) -> Dispatcher {
  var dispatcher = start(layout)
  _ = dispatcher.report_loaded(ana, stand, 70_000, at(500))
  dispatcher
}

// Road 3 bears a loaded truck from the stand to town.
fn with_bypass(minutes: Size) -> Dispatcher {
  var layout = weak_town_map()
  layout.roads[RoadId(3)] = road(gate, town, minutes, minutes)
  with_ana_loaded_late(layout)
}

// Bia's shift ends at minute 900.
fn with_both_loaded_late() -> Dispatcher {
  var dispatcher = with_ana_loaded_late()
  _ = dispatcher.report_loaded(bia, stand, 70_000, at(520))
  dispatcher.start_shift(bia, shift_until(900))
  dispatcher
}

test "a truck that's a minute too late to deliver unloads, and isn't stranded at the mill" {
  (minute, expected) = each(
    (580, "deliver: [], unload 580-590, [1], home at 600"),
    (581, "go home by the mill: [], unload 581-591, [1], home at 601"),
  )
  var dispatcher = with_ana_loaded_late()
  expect ask(edit dispatcher, ana, mill, minute) == expected
}

test "a truck goes home by the mill from the stand, until either road is cut" {
  cut = each(RoadId(1), RoadId(2))
  var dispatcher = with_ana_loaded_late()
  expect ask(edit dispatcher, ana, gate, 541)
    == "go home by the mill: [2], unload 581-591, [1], home at 601"
  expect dispatcher.report_road(RoadId(1), :open(20_000)) == []
  expect dispatcher.report_road(cut, if cut == RoadId(1) { :closed } else { :open(69_999) })
    == [ana]
  expect ask(edit dispatcher, ana, gate, 542) == "wait: no_way_home"
}

test "a truck at the mill unloads instead of taking its load on a long detour" {
  var dispatcher = with_bypass(80)
  expect ask(edit dispatcher, ana, mill, 581)
    == "go home by the mill: [], unload 581-591, [1], home at 601"
}

test "a truck goes straight home unless the mill is sooner" {
  (bypass, expected) = each(
    (60, "go home: [3], home at 601"),
    (61, "go home by the mill: [2], unload 581-591, [1], home at 601"),
  )
  var dispatcher = with_bypass(bypass)
  expect ask(edit dispatcher, ana, gate, 541) == expected
}

test "a truck keeps its place at the mill when its delivery becomes a way home" {
  var dispatcher = with_both_loaded_late()
  expect ask(edit dispatcher, ana, mill, 580) == "deliver: [], unload 580-590, [1], home at 600"
  expect ask(edit dispatcher, bia, mill, 580) == "deliver: [], unload 590-600, [1], home at 610"
  expect ask(edit dispatcher, ana, mill, 581)
    == "go home by the mill: [], unload 581-591, [1], home at 601"
  expect ask(edit dispatcher, bia, mill, 581) == "deliver: [], unload 591-601, [1], home at 611"
}

test "a truck keeps its place at the mill when its way home becomes a delivery" {
  var dispatcher = with_both_loaded_late()
  _ = dispatcher.next_order(bia, mill, at(575))
  expect ask(edit dispatcher, ana, mill, 576)
    == "go home by the mill: [], unload 585-595, [1], home at 605"

  dispatcher.report_unloaded(bia, at(579))
  expect dispatcher.next_order(ana, mill, at(579)) is :deliver(delivery)
    and (delivery.unloading.arrives, delivery.unloading.starts) == (at(576), at(579))
}

test "a loaded truck that's already home waits there" {
  var dispatcher = with_bypass(60)
  expect ask(edit dispatcher, ana, town, 581) == "wait: no_time"
}

test "a loaded truck that's cut off from the mill waits for the road until it has to leave" {
  var dispatcher = with_bypass(60)
  _ = dispatcher.report_road(RoadId(2), :closed)
  expect ask(edit dispatcher, ana, gate, 535) == "wait: no_road"
  expect ask(edit dispatcher, ana, gate, 536) == "go home: [3], home at 596"
}
