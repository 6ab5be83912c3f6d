// Warnings that a road is going to close or weaken. The map is town.tests', but every road bears a
// loaded truck.

import ../dispatcher { Dispatcher, Setup }
import ../src/roads { Kilograms, RoadId, Warning }
import ./town { ask, gate, mill, road, setup, stand, start, town }
import ./valley { ana, at, bia }

const town_road = RoadId(1)
const stand_road = RoadId(2)
const usual_trip = "fetch: [2], load 30-50, [2], unload 90-100, [1], home at 110"

fn firm_roads() -> Setup {
  var layout = setup()
  layout.roads[town_road] = road(mill, town, 10, 10)
  layout
}

fn closes(minute: Int) -> Warning { Warning { starts: at(minute), condition: :closed } }

fn bears(weight: Kilograms, minute: Int) -> Warning {
  Warning { starts: at(minute), condition: :open(weight) }
}

fn with_ana_sent() -> Dispatcher {
  var dispatcher = start(firm_roads())
  expect ask(edit dispatcher, ana, mill, 0) == usual_trip
  dispatcher
}

test "a warning names a truck that it would catch on any stretch, as it will then be loaded" {
  (id, warning, is_named) = each(
    (stand_road, closes(90), false),
    (stand_road, closes(89), true),
    (stand_road, closes(-1000), true),
    (stand_road, bears(70_000, 0), false),
    (stand_road, bears(69_999, 89), true),
    (town_road, closes(110), false),
    (town_road, closes(109), true),
    (town_road, bears(20_000, 0), false),
    (town_road, bears(19_999, 109), true),
  )
  var dispatcher = with_ana_sent()
  expect dispatcher.report_warning(id, warning).has(ana) == is_named
  expect dispatcher.loads(stand).promised == 1
}

test "warnings, liftings and road reports name the same trucks, until those ask" {
  var dispatcher = with_ana_sent()
  expect dispatcher.report_warning(stand_road, closes(89)) == [ana]
  expect dispatcher.report_road(stand_road, :open(74_000)) == [ana]
  expect dispatcher.lift_warning(town_road) == [ana]
  expect dispatcher.report_warning(stand_road, closes(90)) == []

  expect dispatcher.report_road(town_road, :closed) == [ana]
  expect ask(edit dispatcher, bia, gate, 0) == "wait: no_way_home"
  expect dispatcher.report_warning(town_road, bears(74_000, 0)) == [ana, bia]
  expect dispatcher.lift_warning(town_road) == [ana, bia]
}

test "an unknown road is refused, and a lifting where there's no warning isn't" {
  var dispatcher = start(firm_roads())
  expect dispatcher.report_warning(RoadId(9), closes(0)) fails :unknown_road(RoadId(9))
  expect dispatcher.lift_warning(RoadId(9)) fails :unknown_road(RoadId(9))
  expect dispatcher.lift_warning(town_road) == []
  expect ask(edit dispatcher, ana, mill, 0) == usual_trip
}
