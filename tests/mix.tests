import random
import ../dispatcher { Dispatcher }
import ../src/fleet { Shift, TruckId }
import ../src/forest { AgeClass, Stand, StandId }
import ../src/mix { Percent }
import ../src/policy { Policy }
import ../src/roads { JunctionId, RoadId }
import ./town
import ./valley {
  ana, ask, at, bia, far, mature, mill, near, setup, shift_until, start, stock, weights, young,
}

// The near stand is young and the far one mature, and the far trip takes 30 minutes longer.

test "a truck drives further for an age class that's short" {
  (young_tonnes, expected) = each((u32(5050), "near by [1, 2]"), (u32(5100), "far by [1, 3]"))
  var dispatcher = start(policy: Policy {})
  dispatcher.report_yard(stock(young_tonnes, 10_000 - young_tonnes))
  expect ask(edit dispatcher, ana, mill, 0) == expected
}

test "an age class that has run out is fetched from four hours further off, unless the caller says" {
  (policy, expected) = each(
    (Policy {}, "fetch: [3], load 140-160, [3], unload 330-340, [1], home at 350"),
    (
      Policy { mix_time_limit: 90m },
      "fetch: [2], load 30-50, [2], unload 90-100, [1], home at 110",
    ),
  )
  var layout = town.setup()
  layout.roads[RoadId(3)] = town.road(town.mill, JunctionId(3), 140, 170)
  layout.stands[far] = Stand {
    ..layout.stands[town.stand],
    junction: JunctionId(3),
    age_class: mature,
  }

  layout.recipe = Map.of_pairs([(young, 50), (mature, 50)])
  var dispatcher = town.start(layout, policy)
  dispatcher.report_yard(stock(1000, 0))
  expect town.ask(edit dispatcher, ana, town.mill, 0) == expected
}

test "wood counts toward the mix when it's promised, on the road, and unloaded" {
  var dispatcher = start(policy: Policy { queue_weight: 0 })
  dispatcher.report_yard(stock(1000, 950))
  expect ask(edit dispatcher, ana, mill, 0) == "far by [1, 3]"

  stage = each(0..3)
  if stage >= 1 { _ = dispatcher.report_loaded(ana, far, 70_000, at(65)) }
  if stage >= 2 { dispatcher.report_unloaded(ana, at(120)) }
  expect ask(edit dispatcher, bia, mill, 120) == "near by [1, 2]"
}

test "a truck's own promise doesn't turn it away from its stand" {
  var dispatcher = start(policy: Policy { diversion_gain: 0s })
  dispatcher.report_yard(stock(1000, 950))
  for _ in 0..2 { expect ask(edit dispatcher, ana, mill, 0) == "far by [1, 3]" }
}

test "a shortage doesn't put every truck in one queue" {
  // The far stand costs 50 minutes more, and 80 for each truck ahead. The mix is worth twice its
  // limit.
  (policy, sent_far) = each((Policy { mix_time_limit: 90m }, 2), (Policy {}, 4))
  var layout = setup()
  layout.stands[far].loading_time = 40m
  var dispatcher = start(layout, policy)
  dispatcher.report_yard(stock(10_000, 0))
  for truck in [TruckId(4), TruckId(5)] {
    dispatcher.add_truck(truck, weights)
    dispatcher.start_shift(truck, shift_until(600))
  }

  for n in 1..=sent_far {
    expect ask(edit dispatcher, TruckId(n), mill, 0) == "far by [1, 3]"
  }

  expect ask(edit dispatcher, TruckId(sent_far + 1), mill, 0) == "near by [1, 2]"
}

test "a mill that's running out gets the quickest wood of any age" {
  (young_tonnes, expected) = each((u32(499), "near by [1, 2]"), (u32(500), "far by [1, 3]"))
  var dispatcher = start(policy: Policy {})
  dispatcher.report_yard(stock(young_tonnes, 0))
  expect ask(edit dispatcher, ana, mill, 0) == expected
}

test "an age class that a yard report leaves out has no wood" {
  var dispatcher = start(policy: Policy {})
  dispatcher.report_yard(stock(10_000, 0))
  dispatcher.report_yard(Map.of_pairs([(mature, u32(1000))]))
  expect ask(edit dispatcher, ana, mill, 0) == "near by [1, 2]"
}

test "an unloading adds the weight of the wood to the yard, without the truck's" {
  // The yard is low until it has 500 tonnes, and the truck weighs 20.
  (gross, expected) = each((u32(69_999), "near by [1, 2]"), (u32(70_000), "far by [1, 3]"))
  var dispatcher = start(policy: Policy {})
  dispatcher.report_yard(stock(450, 0))
  _ = dispatcher.report_loaded(ana, near, gross, at(0))
  dispatcher.report_unloaded(ana, at(40))
  expect ask(edit dispatcher, ana, mill, 40) == expected
}

test "wood that's in surplus is fetched when there's no other" {
  var dispatcher = start(setup(10, 0), Policy {})
  dispatcher.report_yard(stock(u32.max_value(), 0))
  expect ask(edit dispatcher, ana, mill, 0) == "near by [1, 2]"
}

test "an age class has to be in the recipe" {
  var dispatcher = start(), stand = copy setup().stands[near]
  stand.age_class = AgeClass(9)
  expect dispatcher.add_stand(StandId(9), stand, at(0)) fails :unknown_age_class(_)
  expect dispatcher.report_yard(Map.of_pairs([(AgeClass(9), u32(1))])) fails :unknown_age_class(_)
}

const rare = AgeClass(3)

// Each age has one stand, on its own road from the mill. The young and the mature are 30/40 away,
// by roads 2 and 3, and the rare is at the end of road 4.
fn with_rare_age(
  shares: [Percent; 3],
  rare_road: (Size, Size),
  policy: Policy = Policy {},
) -> Dispatcher {
  var layout = town.firm_roads()
  for (n, age_class, (out, back)) in [(3, mature, (30, 40)), (4, rare, rare_road)] {
    junction = JunctionId(n)
    layout.roads[RoadId(n)] = town.road(town.mill, junction, out, back)
    layout.stands[StandId(n)] = Stand { ..layout.stands[town.stand], junction, age_class }
  }

  layout.recipe = Map.of_pairs([(young, shares[0]), (mature, shares[1]), (rare, shares[2])])
  town.start(layout, policy)
}

test "an age with a small share that has run out is fetched from up to six hours further off" {
  (out, back, expected) = each(
    (100, 130, "fetch: [4], load 100-120, [4], unload 250-260, [1], home at 270"),
    (180, 230, "fetch: [4], load 180-200, [4], unload 430-440, [1], home at 450"),
    (200, 250, "fetch: [2], load 30-50, [2], unload 90-100, [1], home at 110"),
  )
  var dispatcher = with_rare_age([50, 45, 5], (out, back))
  dispatcher.report_yard(stock(1575, 1425))
  expect town.ask(edit dispatcher, ana, town.mill, 0) == expected
}

test "an age that has run out, but is too far off, doesn't upset the mix of the others" {
  (young_tonnes, road) = each((u32(1550), 2), (u32(1600), 3))
  var dispatcher = with_rare_age([50, 45, 5], (200, 250))
  dispatcher.report_yard(stock(young_tonnes, 3000 - young_tonnes))
  expect town.ask(edit dispatcher, ana, town.mill, 0).starts_with("fetch: [{road}]")
}

test "whatever the shares, an age that has run out is worth twice the limit, unless the yard is low" (
  seed: Int,
) {
  var rng = random.new(seed)
  rare_share = 1 + rng.below([5, 98][rng.below(2)])
  young_share = 1 + rng.below(99 - rare_share)

  // Both of the other ages are in surplus, perhaps by very little.
  young_tonnes = young_share * 100 + 1 + rng.below(rare_share * 100 - 1)
  limit = [180, 1 + rng.below(230)][rng.below(2)]
  longer = [limit * 2, limit * 2 + 1, 1 + rng.below(470)][rng.below(3)]
  is_low = rng.below(5) == 0

  policy = Policy { mix_time_limit: limit * 1m, low_yard: if is_low { 10_001 } else { 10_000 } }
  shares: [Percent; 3] = [young_share, 100 - young_share - rare_share, rare_share]
  var dispatcher = with_rare_age(shares, (30, 40 + longer), policy)
  dispatcher.report_yard(stock(u32(young_tonnes), u32(10_000 - young_tonnes)))
  :fetch(trip) = dispatcher.next_order(ana, town.mill, at(0)) else panic("no trip")
  expect (trip.stand == StandId(4)) == (longer <= limit * 2 and not is_low)
}

const six = [TruckId(11), TruckId(12), TruckId(13), TruckId(14), TruckId(15), TruckId(16)]

// The yard has only young wood, which is down road 2. There's mature wood down roads 3 and 4, and
// six trucks have been loaded at the end of road 3.
fn with_six_loaded() -> Dispatcher {
  var layout = town.firm_roads()
  for n in [3, 4] {
    junction = JunctionId(n)
    layout.roads[RoadId(n)] = town.road(town.mill, junction, 30, 40)
    layout.stands[StandId(n)] = Stand { ..layout.stands[town.stand], junction, age_class: mature }
  }

  layout.recipe = Map.of_pairs([(young, 80), (mature, 20)])
  var dispatcher = town.start(layout)
  dispatcher.report_yard(stock(1000, 0))
  for truck in six {
    dispatcher.add_truck(truck, weights)
    dispatcher.start_shift(truck, Shift { home: town.town, ends: at(600) })
    _ = dispatcher.report_loaded(truck, StandId(3), 70_000, at(0))
  }

  dispatcher
}

test "loads behind a closed road only count toward the mix once they're on their way again" {
  var dispatcher = with_six_loaded()
  _ = dispatcher.report_road(RoadId(3), :closed)
  for truck in six {
    expect town.ask(edit dispatcher, truck, JunctionId(3), 0) == "wait: no_way_home"
  }

  (reopens, expected) = each(
    (false, "fetch: [4], load 30-50, [4], unload 90-100, [1], home at 110"),
    (true, "fetch: [2], load 30-50, [2], unload 100-110, [1], home at 120"),
  )
  if reopens {
    expect dispatcher.report_road(RoadId(3), :open(74_000)) == six
    for truck in six {
      expect town.ask(edit dispatcher, truck, JunctionId(3), 0).starts_with("deliver")
    }
  }

  expect town.ask(edit dispatcher, ana, town.mill, 0) == expected
}

test "a load that's waiting for a road doesn't count, and one that's only out of time does" {
  (lacks_road, reason, road) = each((true, "no_road", 4), (false, "no_time", 2))
  var dispatcher = with_six_loaded()
  for truck in six {
    dispatcher.start_shift(truck, Shift { home: JunctionId(3), ends: at(0) })
    if lacks_road { _ = dispatcher.report_road(RoadId(3), :open(30_000)) }
    expect town.ask(edit dispatcher, truck, JunctionId(3), 0) == "wait: {reason}"
  }

  expect town.ask(edit dispatcher, ana, town.mill, 0).starts_with("fetch: [{road}]")
}

test "loads on trucks with no driver don't count toward the mix" {
  var dispatcher = with_six_loaded()
  for truck in six { dispatcher.end_shift(truck) }
  expect town.ask(edit dispatcher, ana, town.mill, 0)
    == "fetch: [3], load 30-50, [3], unload 90-100, [1], home at 110"
}
