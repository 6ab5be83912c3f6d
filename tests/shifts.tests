import ../dispatcher { Dispatcher }
import ../src/fleet { Shift, TruckId }
import ../src/policy { Policy }
import ../src/roads { JunctionId, RoadId }
import ./helpers/common { ana, at, mill, shift_until, town, weights }
import ./helpers/valley_map { ask_way, fork, near, start_without_mix, valley_map }

test "a truck with no work waits until it has to leave for home" {
  var dispatcher = start_without_mix(valley_map(0, 0))
  expect dispatcher.next_order(ana, fork, at(565)) is :wait(wait) and wait.ask_again_at == at(570)
  expect ask_way(edit dispatcher, ana, fork, 570) == "home by [1, 0]"
  expect ask_way(edit dispatcher, ana, town, 600) == "wait: no_wood"
}

test "a driver who is already late is still brought home" {
  var dispatcher = start_without_mix()
  expect ask_way(edit dispatcher, ana, fork, 700) == "home by [1, 0]"
}

test "a truck that's cut off from home stays where it is" {
  var layout = valley_map()
  layout.roads[RoadId(0)].condition = :closed
  var dispatcher = start_without_mix(layout)
  expect ask_way(edit dispatcher, ana, mill, 0) == "wait: no_way_home"
}

test "calls about trucks and junctions that don't exist are refused" {
  var dispatcher = start_without_mix()
  (stranger, nowhere) = (TruckId(9), JunctionId(9))
  expect dispatcher.add_truck(ana, weights) fails :duplicate_truck(_)
  expect dispatcher.start_shift(stranger, shift_until(60)) fails :unknown_truck(_)
  expect dispatcher.start_shift(ana, Shift { home: nowhere, ends: at(60) }) fails :unknown_junction(
    _
  )
  expect dispatcher.end_shift(stranger) fails :unknown_truck(_)
  expect dispatcher.report_loaded(stranger, near, 70_000, at(0)) fails :unknown_truck(_)
  expect dispatcher.report_unloaded(stranger, at(0)) fails :unknown_truck(_)
  expect dispatcher.next_order(stranger, mill, at(0)) fails :unknown_truck(_)
  expect dispatcher.next_order(ana, nowhere, at(0)) fails :unknown_junction(_)

  dispatcher.end_shift(ana)
  expect dispatcher.next_order(ana, mill, at(0)) fails :no_driver(_)
}

test "the mill and the stands have to be on the map" {
  var layout = valley_map()
  if each(true, false) {
    layout.mill.junction = JunctionId(9)
  } else {
    layout.stands[near].junction = JunctionId(9)
  }

  expect Dispatcher(layout, Policy {}, at(0)) fails :unknown_junction(_)
}
