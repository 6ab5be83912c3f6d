import ../dispatcher { Loads }
import ../src/forest { StandId }
import ../src/roads { RoadId }
import ./helpers/common { ana, at, bia, caio, mill, shift_until, town }
import ./helpers/valley_map {
  ask_way, far, far_gate, near, near_gate, start_without_mix, valley_map,
}

test "a load goes from the stand to the mill, and the truck goes back for more" {
  var dispatcher = start_without_mix()
  expect ask_way(edit dispatcher, ana, mill, 0) == "near by [1, 2]"
  expect dispatcher.loads(near) == Loads { left: 10, promised: 1 }
  expect dispatcher.report_loaded(ana, near, 70_000, at(50)) == []
  expect dispatcher.loads(near) == Loads { left: 9, promised: 0 }
  expect ask_way(edit dispatcher, ana, near_gate, 50) == "mill by [2, 1]"
  dispatcher.report_unloaded(ana, at(90))
  expect ask_way(edit dispatcher, ana, mill, 90) == "near by [1, 2]"
}

test "a truck is routed by what it really weighs" {
  (gross, expected) = each(
    (u32(72_000), "mill by [3, 1]"),
    (u32(72_001), "mill by [4]"),
    (u32(74_001), "wait: no_way_home"),
  )
  var layout = valley_map()
  layout.roads[RoadId(3)].condition = :open(72_000)
  var dispatcher = start_without_mix(layout)
  _ = dispatcher.report_loaded(ana, far, gross, at(0))
  expect ask_way(edit dispatcher, ana, far_gate, 0) == expected
}

test "a load that can't be delivered in time goes home, and the next driver delivers it" {
  var dispatcher = start_without_mix()
  _ = dispatcher.report_loaded(ana, near, 70_000, at(550))
  expect ask_way(edit dispatcher, ana, near_gate, 550) == "mill by [2, 1]"
  expect ask_way(edit dispatcher, ana, near_gate, 551) == "home by [2, 1, 0]"
  dispatcher.start_shift(ana, shift_until(1200))
  expect ask_way(edit dispatcher, ana, town, 600) == "mill by [0]"
}

test "trucks keep their places in the mill's queue" {
  var dispatcher = start_without_mix()
  for minute, truck in [ana, bia, caio] {
    _ = dispatcher.report_loaded(truck, near, 70_000, at(0))
    _ = dispatcher.next_order(truck, mill, at(30 + minute))
  }

  dispatcher.report_unloaded(ana, at(43))
  expect dispatcher.next_order(bia, mill, at(43)) is :deliver(first)
    and first.unloading.starts == at(43)
  expect dispatcher.next_order(caio, mill, at(44)) is :deliver(next)
    and next.unloading.starts == at(53)
}

test "a truck that takes another's load costs the last in line its promise" {
  var dispatcher = start_without_mix(valley_map(2, 0))
  _ = dispatcher.next_order(ana, town, at(0))
  _ = dispatcher.next_order(bia, mill, at(0))
  expect dispatcher.report_loaded(caio, near, 70_000, at(5)) == [ana]
  expect dispatcher.loads(near) == Loads { left: 1, promised: 1 }
}

test "a load from a stand that was thought empty is still delivered" {
  var dispatcher = start_without_mix(valley_map(0, 0))
  _ = dispatcher.report_loaded(ana, near, 70_000, at(0))
  expect dispatcher.loads(near) == Loads { left: 0, promised: 0 }
  expect ask_way(edit dispatcher, ana, near_gate, 0) == "mill by [2, 1]"
}

test "a report that's repeated or impossible is refused" {
  var dispatcher = start_without_mix()
  expect dispatcher.report_unloaded(ana, at(0)) fails :not_loaded(_)
  expect dispatcher.report_loaded(ana, near, 20_000, at(0)) fails :too_light(_)
  expect dispatcher.report_loaded(ana, StandId(9), 70_000, at(0)) fails :unknown_stand(_)
  _ = dispatcher.report_loaded(ana, near, 70_000, at(0))
  expect dispatcher.report_loaded(ana, near, 70_000, at(0)) fails :already_loaded(_)
  expect dispatcher.loads(near).left == 9
}
