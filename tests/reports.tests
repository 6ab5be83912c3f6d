import ../dispatcher { Loads }
import ../src/forest { StandId }
import ../src/roads { RoadId }
import ./helpers/common { ana, at, bia, caio, mill, town }
import ./helpers/valley_map {
  ask_way, far, far_gate, fork, near, near_gate, start_without_mix, valley_map,
}

test "a closure names the trucks that it affects, and they're sent another way" {
  var dispatcher = start_without_mix()
  expect ask_way(edit dispatcher, ana, mill, 0) == "near by [1, 2]"
  expect ask_way(edit dispatcher, bia, mill, 0) == "far by [1, 3]"
  expect dispatcher.report_road(RoadId(4), :open(10_000)) == []
  expect dispatcher.report_road(RoadId(4), :open(74_000)) == []
  expect dispatcher.report_road(RoadId(3), :closed) == [bia]
  expect dispatcher.report_road(RoadId(2), :closed) == [ana, bia]
  expect ask_way(edit dispatcher, bia, fork, 20) == "far by [1, 4]"
}

test "a truck is called if its way back weakens, or its driver's way home closes" {
  var dispatcher = start_without_mix()
  _ = dispatcher.next_order(ana, mill, at(0))
  expect dispatcher.report_road(RoadId(0), :open(20_000)) == []
  expect dispatcher.report_road(RoadId(2), :open(70_000)) == []
  if each(true, false) {
    expect dispatcher.report_road(RoadId(2), :open(69_999)) == [ana]
  } else {
    expect dispatcher.report_road(RoadId(0), :closed) == [ana]
  }
}

test "a truck that rain has shut in is called when the road opens" {
  var dispatcher = start_without_mix()
  _ = dispatcher.report_loaded(ana, near, 70_000, at(0))
  _ = dispatcher.report_road(RoadId(2), :closed)
  expect ask_way(edit dispatcher, ana, near_gate, 0) == "wait: no_way_home"
  expect dispatcher.report_road(RoadId(2), :open(74_000)) == [ana]
  expect ask_way(edit dispatcher, ana, near_gate, 60) == "mill by [2, 1]"
}

test "a short repair is waited for, and a long one diverts the truck" {
  var dispatcher = start_without_mix()
  _ = dispatcher.next_order(ana, mill, at(0))
  expect dispatcher.report_loader(near, 0, :down_until(at(40)), at(10)) == [ana]
  expect dispatcher.next_order(ana, fork, at(20)) is :fetch(trip) and trip.loading.starts == at(40)

  expect dispatcher.report_loader(near, 0, :down_until(at(120)), at(20)) == [ana]
  expect ask_way(edit dispatcher, ana, fork, 20) == "far by [3]"
  expect dispatcher.loads(near).promised == 0
}

test "a repair that's late names the trucks that were sent to meet it" {
  (repaired, is_called, expected) =
    each((500, false, "near by []"), (501, true, "near by []"), (550, true, "home by [2, 1, 0]"))
  var dispatcher = start_without_mix(valley_map(10, 0))
  _ = dispatcher.report_loader(near, 0, :down_until(at(500)), at(480))
  expect ask_way(edit dispatcher, ana, near_gate, 490) == "near by []"
  expect dispatcher.report_loader(near, 0, :working, at(repaired)).has(ana) == is_called
  expect ask_way(edit dispatcher, ana, near_gate, repaired) == expected
}

test "no truck is sent to a loader that's down for who knows how long" {
  var dispatcher = start_without_mix(valley_map(10, 0))
  _ = dispatcher.report_loader(near, 0, :down, at(0))
  expect ask_way(edit dispatcher, ana, mill, 0) == "wait: no_loader"
  expect dispatcher.report_loader(near, 0, :working, at(5)) == []
  expect ask_way(edit dispatcher, ana, mill, 5) == "near by [1, 2]"
}

test "a recount withdraws the promises of the trucks that are furthest off" {
  var dispatcher = start_without_mix(valley_map(3, 0))
  for (truck, junction) in [(ana, mill), (bia, town), (caio, fork)] {
    _ = dispatcher.next_order(truck, junction, at(0))
  }

  expect dispatcher.report_loads_left(near, 3) == []
  expect dispatcher.report_loads_left(near, 1) == [bia, ana]
  expect dispatcher.loads(near) == Loads { left: 1, promised: 1 }
  expect ask_way(edit dispatcher, ana, fork, 20) == "wait: no_wood"
}

test "a truck that's at the stand keeps its promise before one that's overdue" {
  var dispatcher = start_without_mix(valley_map(2, 0))
  _ = dispatcher.next_order(ana, mill, at(0))
  _ = dispatcher.next_order(bia, near_gate, at(90))
  if each(true, false) {
    expect dispatcher.report_loads_left(near, 1) == [ana]
  } else {
    expect dispatcher.report_loaded(caio, near, 70_000, at(95)) == [ana]
  }
}

test "a new stand gets trucks" {
  var layout = valley_map(0, 10)
  stand = layout.stands.swap_remove(far) else panic("no stand")
  var dispatcher = start_without_mix(layout)
  expect ask_way(edit dispatcher, ana, far_gate, 0) == "wait: no_wood"
  dispatcher.add_stand(far, stand, at(5))
  expect ask_way(edit dispatcher, ana, far_gate, 5) == "far by []"
  expect dispatcher.add_stand(far, stand, at(5)) fails :duplicate_stand(_)
}

test "reports about things that don't exist are refused" {
  var dispatcher = start_without_mix()
  expect dispatcher.report_road(RoadId(9), :closed) fails :unknown_road(_)
  expect dispatcher.report_loader(StandId(9), 0, :down, at(0)) fails :unknown_stand(_)
  expect dispatcher.report_loader(near, 1, :down, at(0)) fails :unknown_loader(_)
  expect dispatcher.report_loads_left(StandId(9), 1) fails :unknown_stand(_)
  expect dispatcher.loads(StandId(9)) fails :unknown_stand(_)
}
