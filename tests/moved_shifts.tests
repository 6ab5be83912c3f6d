// Moving the end of a shift, on the town map.

import ../dispatcher { Dispatcher, Loads, Setup }
import ../src/fleet { TruckId }
import ./helpers/common { ana, ask, at, bia, mill, shift_until, start, town }
import ./helpers/town_map { gate, stand, town_map, usual_trip, weak_town_map }

const first_at_loader = "fetch: [], load 0-20, [2], unload 60-70, [1], home at 80"

fn with_ana_until(minute: Int, layout: Setup = town_map()) -> Dispatcher {
  var dispatcher = start(layout)
  dispatcher.start_shift(ana, shift_until(minute))
  dispatcher
}

fn with_last_load_promised_to_ana() -> Dispatcher {
  var layout = town_map()
  layout.stands[stand].loads_left = 1
  var dispatcher = start(layout)
  expect ask(edit dispatcher, ana, mill, 0) == usual_trip
  dispatcher
}

fn with_both_at_loader() -> Dispatcher {
  var dispatcher = start(town_map())
  expect ask(edit dispatcher, ana, gate, 0) == first_at_loader
  expect ask(edit dispatcher, bia, gate, 0)
    == "fetch: [], load 20-40, [2], unload 80-90, [1], home at 100"
  dispatcher
}

// The road to town only bears empty trucks.
fn with_two_loads_and_ana_until(minute: Int) -> Dispatcher {
  var dispatcher = with_ana_until(minute, weak_town_map())
  _ = dispatcher.report_loaded(ana, stand, 70_000, at(30))
  _ = dispatcher.report_loaded(bia, stand, 70_000, at(50))
  dispatcher
}

test "a truck keeps its promised load, while its trip ends within the shift" {
  var dispatcher = with_last_load_promised_to_ana()
  expect dispatcher.move_shift_end(ana, at(each(700, 600, 110))) == []
  expect dispatcher.loads(stand) == Loads { left: 1, promised: 1 }
  expect ask(edit dispatcher, bia, mill, 0) == "wait: no_wood"
}

test "a truck keeps its place at the loader when its driver stays on" {
  var dispatcher = with_both_at_loader()
  expect dispatcher.move_shift_end(ana, at(700)) == []
  expect ask(edit dispatcher, ana, gate, 0) == first_at_loader
}

test "a truck loses its place at the loader when its shift is started afresh" {
  var dispatcher = with_both_at_loader()
  dispatcher.start_shift(ana, shift_until(700))

  // Bia's order still has her at the mill at 80, so Ana is behind her there too.
  expect ask(edit dispatcher, ana, gate, 0)
    == "fetch: [], load 20-40, [2], unload 90-100, [1], home at 110"
}

test "a trip that's under way doesn't need the margin again" {
  var dispatcher = start(town_map())
  expect ask(edit dispatcher, ana, mill, 0) == usual_trip
  expect dispatcher.move_shift_end(ana, at(115)) == []
  expect ask(edit dispatcher, ana, gate, 30)
    == "fetch: [], load 30-50, [2], unload 90-100, [1], home at 110"

  _ = dispatcher.report_loaded(ana, stand, 70_000, at(50))
  expect ask(edit dispatcher, ana, gate, 50) == "deliver: [2], unload 90-100, [1], home at 110"
  expect dispatcher.move_shift_end(ana, at(700)) == []
}

test "a truck that was sent home is named, and may now have time for a trip" {
  var dispatcher = with_ana_until(124)
  expect ask(edit dispatcher, ana, mill, 0) == "go home: [1], home at 10"
  expect dispatcher.move_shift_end(ana, at(125)) == [ana]
  expect ask(edit dispatcher, ana, mill, 0) == usual_trip
}

test "a waiting truck is named each time that its end is moved" {
  var dispatcher = with_ana_until(100)
  expect ask(edit dispatcher, ana, town, 0) == "wait: no_time"
  expect dispatcher.move_shift_end(ana, at(134)) == [ana]
  expect ask(edit dispatcher, ana, town, 0) == "wait: no_time"
  expect dispatcher.move_shift_end(ana, at(135)) == [ana]
  expect ask(edit dispatcher, ana, town, 0)
    == "fetch: [1, 2], load 40-60, [2], unload 100-110, [1], home at 120"
}

test "a truck that was going home by the mill is named, and delivers from the same place" {
  var dispatcher = with_two_loads_and_ana_until(105)
  expect ask(edit dispatcher, ana, mill, 90)
    == "go home by the mill: [], unload 90-100, [1], home at 110"
  expect ask(edit dispatcher, bia, mill, 90) == "deliver: [], unload 100-110, [1], home at 120"
  expect dispatcher.move_shift_end(ana, at(110)) == [ana]
  expect ask(edit dispatcher, ana, mill, 90) == "deliver: [], unload 90-100, [1], home at 110"
}

test "a truck with no order isn't named, and its first is planned for the new end" {
  var dispatcher = start(town_map())
  expect dispatcher.move_shift_end(ana, at(124)) == []
  expect ask(edit dispatcher, ana, mill, 0) == "go home: [1], home at 10"
}

test "an end can't be moved for an unknown truck, or one with no driver" {
  var dispatcher = start(town_map())
  expect dispatcher.move_shift_end(TruckId(9), at(700)) fails :unknown_truck(_)
  dispatcher.end_shift(ana)
  expect dispatcher.move_shift_end(ana, at(700)) fails :no_driver(_)
  expect dispatcher.next_order(ana, mill, at(0)) fails :no_driver(_)
}

test "a truck whose trip would end after the shift is named, and its load is free for another" {
  var dispatcher = with_last_load_promised_to_ana()
  expect dispatcher.move_shift_end(ana, at(each(109, 0, -1_000_000))) == [ana]
  expect dispatcher.loads(stand) == Loads { left: 1, promised: 0 }
  expect ask(edit dispatcher, ana, mill, 0) == "go home: [1], home at 10"
  expect ask(edit dispatcher, bia, mill, 0) == usual_trip
}

test "a truck whose delivery would end after the shift is named, and keeps its place at the mill" {
  var dispatcher = with_two_loads_and_ana_until(600)
  expect ask(edit dispatcher, ana, mill, 90) == "deliver: [], unload 90-100, [1], home at 110"
  expect ask(edit dispatcher, bia, mill, 90) == "deliver: [], unload 100-110, [1], home at 120"
  expect dispatcher.move_shift_end(ana, at(110)) == []
  expect dispatcher.move_shift_end(ana, at(109)) == [ana]
  expect ask(edit dispatcher, bia, mill, 90) == "deliver: [], unload 100-110, [1], home at 120"
  expect ask(edit dispatcher, ana, mill, 90)
    == "go home by the mill: [], unload 90-100, [1], home at 110"
}

test "a truck whose delivery would end after the shift goes straight home if that's sooner" {
  var dispatcher = start(town_map())
  _ = dispatcher.report_loaded(ana, stand, 70_000, at(50))
  expect ask(edit dispatcher, ana, gate, 50) == "deliver: [2], unload 90-100, [1], home at 110"
  expect dispatcher.move_shift_end(ana, at(109)) == [ana]
  expect ask(edit dispatcher, ana, gate, 50) == "go home: [2, 1], home at 100"
}
