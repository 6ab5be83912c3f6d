// Warnings that a road is going to close or weaken, on the town map.

import ../dispatcher { Dispatcher, Setup }
import ../src/roads { JunctionId, Kilograms, RoadId, Warning }
import ./helpers/common { ana, ask, at, bia, mill, road, shift_until, start }
import ./helpers/town_map { gate, stand, town_map, usual_trip }

const town_road = RoadId(1)
const stand_road = RoadId(2)

fn closes(minute: Int) -> Warning { Warning { starts: at(minute), condition: :closed } }

fn bears(weight: Kilograms, minute: Int) -> Warning {
  Warning { starts: at(minute), condition: :open(weight) }
}

// Road 3 is a longer way between the mill and the stand.
fn two_roads() -> Setup {
  var layout = town_map()
  layout.roads[RoadId(3)] = road(mill, gate, 50, 70)
  layout
}

fn warned(id: RoadId, warning: Warning, layout: Setup = town_map()) -> Dispatcher {
  var dispatcher = start(layout)
  expect dispatcher.report_warning(id, warning) == []
  dispatcher
}

fn with_ana_loaded_and_warned(id: RoadId, warning: Warning) -> Dispatcher {
  var dispatcher = warned(id, warning)
  _ = dispatcher.report_loaded(ana, stand, 70_000, at(50))
  dispatcher
}

fn with_ana_sent() -> Dispatcher {
  var dispatcher = start(town_map())
  expect ask(edit dispatcher, ana, mill, 0) == usual_trip
  dispatcher
}

test "a warning names a truck that it would catch on any stretch, as it will then be loaded" {
  (id, warning, is_named) = each(
    (stand_road, closes(90), false),
    (stand_road, closes(89), true),
    (stand_road, closes(-1000), true),
    (stand_road, bears(70_000, 0), false),
    (stand_road, bears(69_999, 89), true),
    (town_road, closes(110), false),
    (town_road, closes(109), true),
    (town_road, bears(20_000, 0), false),
    (town_road, bears(19_999, 109), true),
  )
  var dispatcher = with_ana_sent()
  expect dispatcher.report_warning(id, warning).has(ana) == is_named
  expect dispatcher.loads(stand).promised == 1
}

test "warnings, liftings and road reports name the same trucks, until those ask" {
  var dispatcher = with_ana_sent()
  expect dispatcher.report_warning(stand_road, closes(89)) == [ana]
  expect dispatcher.report_road(stand_road, :open(74_000)) == [ana]
  expect dispatcher.lift_warning(town_road) == [ana]
  expect dispatcher.report_warning(stand_road, closes(90)) == []

  expect dispatcher.report_road(town_road, :closed) == [ana]
  expect ask(edit dispatcher, bia, gate, 0) == "wait: no_way_home"
  expect dispatcher.report_warning(town_road, bears(74_000, 0)) == [ana, bia]
  expect dispatcher.lift_warning(town_road) == [ana, bia]
}

test "an unknown road is refused, and a lifting where there's no warning isn't" {
  var dispatcher = start(town_map())
  expect dispatcher.report_warning(RoadId(9), closes(0)) fails :unknown_road(RoadId(9))
  expect dispatcher.lift_warning(RoadId(9)) fails :unknown_road(RoadId(9))
  expect dispatcher.lift_warning(town_road) == []
  expect ask(edit dispatcher, ana, mill, 0) == usual_trip
}

test "a new trip has to clear a road with the margin to spare" {
  (minute, expected) = each((105, usual_trip), (104, "wait: no_road"))
  var dispatcher = warned(stand_road, closes(minute))
  expect ask(edit dispatcher, ana, mill, 0) == expected
}

test "a trip has to clear a road after its wait in the queue" {
  (minute, expected) = each(
    (125, "fetch: [2], load 50-70, [2], unload 110-120, [1], home at 130"),
    (124, "wait: no_road"),
  )
  var dispatcher = warned(stand_road, closes(minute))
  expect ask(edit dispatcher, ana, mill, 0) == usual_trip
  expect ask(edit dispatcher, bia, mill, 0) == expected
}

test "a trip under way may use up the margin, and keeps its promise until it asks" {
  var dispatcher = with_ana_sent()
  expect dispatcher.report_warning(stand_road, closes(90)) == []
  expect ask(edit dispatcher, ana, gate, 30)
    == "fetch: [], load 30-50, [2], unload 90-100, [1], home at 110"

  expect dispatcher.report_warning(stand_road, closes(89)) == [ana]
  expect dispatcher.loads(stand).promised == 1
  expect ask(edit dispatcher, ana, gate, 30) == "wait: no_road"
  expect dispatcher.loads(stand).promised == 0
}

test "each stretch takes the quickest roads that keep the warning" {
  in_by_2_out_by_3 = "fetch: [2], load 30-50, [3], unload 120-130, [1], home at 140"
  (warning, expected) = each(
    (bears(40_000, 0), in_by_2_out_by_3),
    (closes(45), in_by_2_out_by_3),
    (closes(44), "fetch: [3], load 50-70, [3], unload 140-150, [1], home at 160"),
    (bears(70_000, 0), usual_trip),
  )
  var dispatcher = warned(stand_road, warning, two_roads())
  expect ask(edit dispatcher, ana, mill, 0) == expected
}

test "a truck goes home if the warning leaves only ways that are too slow for the shift" {
  var dispatcher = warned(stand_road, bears(40_000, 0), two_roads())
  dispatcher.start_shift(ana, shift_until(154))
  expect ask(edit dispatcher, ana, mill, 0) == "go home: [1], home at 10"
}

test "a delivery may use up the margin" {
  var dispatcher = with_ana_loaded_and_warned(stand_road, closes(90))
  expect ask(edit dispatcher, ana, gate, 50) == "deliver: [2], unload 90-100, [1], home at 110"
}

test "a truck that's too late for its only road waits until the warning is lifted" {
  var dispatcher = with_ana_loaded_and_warned(stand_road, closes(90))
  expect ask(edit dispatcher, ana, gate, 51) == "wait: no_way_home"
  expect dispatcher.lift_warning(stand_road) == [ana]
  expect ask(edit dispatcher, ana, gate, 52) == "deliver: [2], unload 92-102, [1], home at 112"
}

test "a warning stands after its time, and never changes a report or is changed by one" {
  var dispatcher = warned(stand_road, closes(60))
  _ = dispatcher.report_road(stand_road, :open(74_000))
  expect ask(edit dispatcher, ana, mill, 200) == "wait: no_road"

  _ = dispatcher.report_road(stand_road, :closed)
  _ = dispatcher.report_warning(stand_road, bears(74_000, 0))
  expect ask(edit dispatcher, ana, mill, 200) == "wait: no_road"

  _ = dispatcher.lift_warning(stand_road)
  expect ask(edit dispatcher, ana, mill, 200) == "wait: no_road"

  _ = dispatcher.report_road(stand_road, :open(74_000))
  expect ask(edit dispatcher, ana, mill, 200)
    == "fetch: [2], load 230-250, [2], unload 290-300, [1], home at 310"
}

test "a truck only waits while it could still clear the road with the margin to spare" {
  var dispatcher = with_ana_sent()
  _ = dispatcher.report_warning(stand_road, closes(89))
  expect ask(edit dispatcher, ana, gate, 30) == "wait: no_road"
  expect ask(edit dispatcher, ana, gate, 39) == "wait: no_road"
  expect ask(edit dispatcher, ana, gate, 40) == "go home: [2, 1], home at 80"
}

test "a truck waits past a warning only if the way that's left gets it home within the shift" {
  (ends, expected) = each((105, "wait: no_wood"), (104, "go home: [2, 1], home at 80"))
  var dispatcher = warned(stand_road, closes(70), two_roads())
  _ = dispatcher.report_loads_left(stand, 0)
  dispatcher.start_shift(ana, shift_until(ends))
  expect ask(edit dispatcher, ana, gate, 40) == expected
}

test "a loaded truck goes straight home if unloading would leave it cut off" {
  (minute, expected) =
    each((120, "deliver: [], unload 100-110, [1], home at 120"), (119, "go home: [1], home at 110"))
  var dispatcher = with_ana_loaded_and_warned(town_road, closes(minute))
  expect ask(edit dispatcher, ana, mill, 100) == expected
}

const middle = JunctionId(3)

// Roads 3 and 4 meet in the middle. They're two minutes quicker than road 2, but close at 92.
fn with_short_cut_closing() -> Dispatcher {
  var layout = town_map()
  layout.roads[stand_road] = road(mill, gate, 32, 42)
  layout.roads[RoadId(3)] = road(mill, middle, 15, 20)
  layout.roads[RoadId(4)] = road(middle, gate, 15, 20)
  var dispatcher = warned(RoadId(3), closes(92), layout)
  expect dispatcher.report_warning(RoadId(4), closes(92)) == []
  dispatcher
}

test "a trip under way takes the risky way back if the safe one would outlast the shift" {
  (ends, way) = each(
    (112, "[2], unload 92-102, [1], home at 112"),
    (111, "[4, 3], unload 90-100, [1], home at 110"),
  )
  var dispatcher = with_short_cut_closing()
  _ = ask(edit dispatcher, ana, mill, 0)

  // She's a minute early, and then on time again.
  _ = ask(edit dispatcher, ana, middle, 14)
  expect dispatcher.move_shift_end(ana, at(ends)) == []
  expect ask(edit dispatcher, ana, gate, 30) == "fetch: [], load 30-50, {way}"
}

test "a safe way back is only swapped for a risky one when the shift has no time for it" {
  safe_way = "[2], unload 92-102, [1], home at 112"
  var dispatcher = with_short_cut_closing()
  expect ask(edit dispatcher, ana, mill, 0) == "fetch: [3, 4], load 30-50, {safe_way}"
  expect ask(edit dispatcher, ana, middle, 15) == "fetch: [4], load 30-50, {safe_way}"
  expect ask(edit dispatcher, ana, gate, 30) == "fetch: [], load 30-50, {safe_way}"
  _ = dispatcher.report_loaded(ana, stand, 70_000, at(50))

  (ends, way) =
    each((600, safe_way), (112, safe_way), (111, "[4, 3], unload 90-100, [1], home at 110"))
  expect dispatcher.move_shift_end(ana, at(ends)) == []
  expect ask(edit dispatcher, ana, gate, 50) == "deliver: {way}"
}
