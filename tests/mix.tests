// The mix of ages, on the valley map. The near stand is young and the far one mature, and the far
// trip takes 30 minutes longer.

import ../src/fleet { TruckId }
import ../src/forest { AgeClass, StandId }
import ../src/policy { Policy }
import ./helpers/common { ana, at, bia, mature, mill, put_on_shift, start, stock }
import ./helpers/valley_map { ask_way, far, near, valley_map }

test "a truck drives further for an age class that's short" {
  (young_tonnes, expected) = each((u32(5050), "near by [1, 2]"), (u32(5100), "far by [1, 3]"))
  var dispatcher = start(valley_map())
  dispatcher.report_yard(stock(young_tonnes, 10_000 - young_tonnes))
  expect ask_way(edit dispatcher, ana, mill, 0) == expected
}

test "wood counts toward the mix when it's promised, on the road, and unloaded" {
  var dispatcher = start(valley_map(), Policy { queue_weight: 0 })
  dispatcher.report_yard(stock(1000, 950))
  expect ask_way(edit dispatcher, ana, mill, 0) == "far by [1, 3]"

  stage = each(0..3)
  if stage >= 1 { _ = dispatcher.report_loaded(ana, far, 70_000, at(65)) }
  if stage >= 2 { dispatcher.report_unloaded(ana, at(120)) }
  expect ask_way(edit dispatcher, bia, mill, 120) == "near by [1, 2]"
}

test "a truck's own promise doesn't turn it away from its stand" {
  var dispatcher = start(valley_map(), Policy { diversion_gain: 0s })
  dispatcher.report_yard(stock(1000, 950))
  for _ in 0..2 {
    expect ask_way(edit dispatcher, ana, mill, 0) == "far by [1, 3]"
  }
}

test "a shortage doesn't put every truck in one queue" {
  // The far stand costs 50 minutes more, and 80 for each truck ahead. The mix is worth twice its
  // limit.
  (policy, sent_far) = each((Policy { mix_time_limit: 90m }, 2), (Policy {}, 4))
  var layout = valley_map()
  layout.stands[far].loading_time = 40m
  var dispatcher = start(layout, policy)
  dispatcher.report_yard(stock(10_000, 0))
  for truck in [TruckId(4), TruckId(5)] { put_on_shift(edit dispatcher, truck) }

  for n in 1..=sent_far {
    expect ask_way(edit dispatcher, TruckId(n), mill, 0) == "far by [1, 3]"
  }

  expect ask_way(edit dispatcher, TruckId(sent_far + 1), mill, 0) == "near by [1, 2]"
}

test "a mill that's running out gets the quickest wood of any age" {
  (young_tonnes, expected) = each((u32(499), "near by [1, 2]"), (u32(500), "far by [1, 3]"))
  var dispatcher = start(valley_map())
  dispatcher.report_yard(stock(young_tonnes, 0))
  expect ask_way(edit dispatcher, ana, mill, 0) == expected
}

test "an age class that a yard report leaves out has no wood" {
  var dispatcher = start(valley_map())
  dispatcher.report_yard(stock(10_000, 0))
  dispatcher.report_yard(Map.of_pairs([(mature, u32(1000))]))
  expect ask_way(edit dispatcher, ana, mill, 0) == "near by [1, 2]"
}

test "an unloading adds the weight of the wood to the yard, without the truck's" {
  // The yard is low until it has 500 tonnes, and the truck weighs 20.
  (gross, expected) = each((u32(69_999), "near by [1, 2]"), (u32(70_000), "far by [1, 3]"))
  var dispatcher = start(valley_map())
  dispatcher.report_yard(stock(450, 0))
  _ = dispatcher.report_loaded(ana, near, gross, at(0))
  dispatcher.report_unloaded(ana, at(40))
  expect ask_way(edit dispatcher, ana, mill, 40) == expected
}

test "wood that's in surplus is fetched when there's no other" {
  var dispatcher = start(valley_map(10, 0))
  dispatcher.report_yard(stock(u32.max_value(), 0))
  expect ask_way(edit dispatcher, ana, mill, 0) == "near by [1, 2]"
}

test "an age class has to be in the recipe" {
  var dispatcher = start(valley_map()), stand = copy valley_map().stands[near]
  stand.age_class = AgeClass(9)
  expect dispatcher.add_stand(StandId(9), stand, at(0)) fails :unknown_age_class(_)
  expect dispatcher.report_yard(Map.of_pairs([(AgeClass(9), u32(1))])) fails :unknown_age_class(_)
}
