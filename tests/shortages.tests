// Ages that are running out, and loads that can't come, on the town map with more stands.

import random
import ../dispatcher { Dispatcher }
import ../src/fleet { Shift, TruckId }
import ../src/forest { AgeClass, StandId }
import ../src/mix { Percent }
import ../src/policy { Policy }
import ../src/roads { JunctionId, RoadId }
import ./helpers/common {
  ana, ask, at, mature, mill, put_on_shift, shift_until, start, stock, young,
}
import ./helpers/town_map { add_spur, town_map, usual_trip, weak_town_map }

test "an age class that has run out is fetched from four hours further off, unless the caller says" {
  (policy, expected) = each(
    (Policy {}, "fetch: [3], load 140-160, [3], unload 330-340, [1], home at 350"),
    (Policy { mix_time_limit: 90m }, usual_trip),
  )
  var layout = weak_town_map()
  add_spur(edit layout, 3, mature, 140, 170)
  layout.recipe = Map.of_pairs([(young, 50), (mature, 50)])
  var dispatcher = start(layout, policy)
  dispatcher.report_yard(stock(1000, 0))
  expect ask(edit dispatcher, ana, mill, 0) == expected
}

const rare = AgeClass(3)

// Each age has one stand, on its own road from the mill. The young and the mature are 30/40 away,
// by roads 2 and 3, and the rare is at the end of road 4.
fn with_rare_age(
  shares: [Percent; 3],
  rare_road: (Size, Size),
  policy: Policy = Policy {},
) -> Dispatcher {
  var layout = town_map()
  add_spur(edit layout, 3, mature)
  add_spur(edit layout, 4, rare, rare_road.0, rare_road.1)
  layout.recipe = Map.of_pairs([(young, shares[0]), (mature, shares[1]), (rare, shares[2])])
  start(layout, policy)
}

test "an age with a small share that has run out is fetched from up to six hours further off" {
  (out, back, expected) = each(
    (100, 130, "fetch: [4], load 100-120, [4], unload 250-260, [1], home at 270"),
    (180, 230, "fetch: [4], load 180-200, [4], unload 430-440, [1], home at 450"),
    (200, 250, usual_trip),
  )
  var dispatcher = with_rare_age([50, 45, 5], (out, back))
  dispatcher.report_yard(stock(1575, 1425))
  expect ask(edit dispatcher, ana, mill, 0) == expected
}

const mature_trip = "fetch: [3], load 30-50, [3], unload 90-100, [1], home at 110"

fn stock_of_three(tonnes: [u32; 3]) -> Map<AgeClass, u32> {
  Map.of_pairs([(young, tonnes[0]), (mature, tonnes[1]), (rare, tonnes[2])])
}

test "an age with 80% of its share is worth a trip that's 200 minutes longer, and no more" {
  (back, expected) =
    each((240, "fetch: [4], load 30-50, [4], unload 290-300, [1], home at 310"), (241, mature_trip))
  var dispatcher = with_rare_age([50, 45, 5], (30, back))
  dispatcher.report_yard(stock_of_three([5100, 4500, 400]))
  expect ask(edit dispatcher, ana, mill, 0) == expected
}

test "an age that has run out is worth a trip that's 360 minutes longer, and no more" {
  (back, expected) =
    each((400, "fetch: [4], load 30-50, [4], unload 450-460, [1], home at 470"), (401, mature_trip))
  var dispatcher = with_rare_age([50, 45, 5], (30, back))
  dispatcher.report_yard(stock_of_three([5300, 4700, 0]))
  expect ask(edit dispatcher, ana, mill, 0) == expected
}

test "of two ages that are running out, a truck fetches the one that's furthest within its worth" {
  // The mature wood is worth 200 minutes, and the rare 360.
  (back, expected) =
    each((199, "fetch: [4], load 30-50, [4], unload 249-259, [1], home at 269"), (201, mature_trip))
  var dispatcher = with_rare_age([50, 45, 5], (30, back))
  dispatcher.report_yard(stock_of_three([6400, 3600, 0]))
  expect ask(edit dispatcher, ana, mill, 0) == expected
}

test "an age that has run out, but is too far off, doesn't upset the mix of the others" {
  (young_tonnes, road) = each((u32(1550), 2), (u32(1600), 3))
  var dispatcher = with_rare_age([50, 45, 5], (200, 250))
  dispatcher.report_yard(stock(young_tonnes, 3000 - young_tonnes))
  expect ask(edit dispatcher, ana, mill, 0).starts_with("fetch: [{road}]")
}

test "whatever the shares, an age that has run out is worth twice the limit, unless the yard is low" (
  seed: Int,
) {
  var rng = random.new(seed)
  rare_share = 1 + rng.below([5, 98][rng.below(2)])
  young_share = 1 + rng.below(99 - rare_share)

  // Both of the other ages are in surplus, perhaps by very little.
  young_tonnes = young_share * 100 + 1 + rng.below(rare_share * 100 - 1)
  limit = [180, 1 + rng.below(230)][rng.below(2)]
  longer = [limit * 2, limit * 2 + 1, 1 + rng.below(470)][rng.below(3)]
  is_low = rng.below(5) == 0

  policy = Policy { mix_time_limit: limit * 1m, low_yard: if is_low { 10_001 } else { 10_000 } }
  shares: [Percent; 3] = [young_share, 100 - young_share - rare_share, rare_share]
  var dispatcher = with_rare_age(shares, (30, 40 + longer), policy)
  dispatcher.report_yard(stock(u32(young_tonnes), u32(10_000 - young_tonnes)))
  :fetch(trip) = dispatcher.next_order(ana, mill, at(0)) else panic("no trip")
  expect (trip.stand == StandId(4)) == (longer <= limit * 2 and not is_low)
}

const six = [TruckId(11), TruckId(12), TruckId(13), TruckId(14), TruckId(15), TruckId(16)]

// The yard has only young wood, which is down road 2. There's mature wood down the other
// roads, and six trucks have been loaded at the end of road 3.
fn with_six_loaded(mature_stands: [Int] = [3, 4]) -> Dispatcher {
  var layout = town_map()
  for number in mature_stands { add_spur(edit layout, number, mature) }
  layout.recipe = Map.of_pairs([(young, 80), (mature, 20)])
  var dispatcher = start(layout)
  dispatcher.report_yard(stock(1000, 0))
  for truck in six {
    put_on_shift(edit dispatcher, truck)
    _ = dispatcher.report_loaded(truck, StandId(3), 70_000, at(0))
  }

  dispatcher
}

test "loads behind a closed road only count toward the mix once they're on their way again" {
  var dispatcher = with_six_loaded()
  _ = dispatcher.report_road(RoadId(3), :closed)
  for truck in six {
    expect ask(edit dispatcher, truck, JunctionId(3), 0) == "wait: no_way_home"
  }

  (reopens, expected) = each(
    (false, "fetch: [4], load 30-50, [4], unload 90-100, [1], home at 110"),
    (true, "fetch: [2], load 30-50, [2], unload 100-110, [1], home at 120"),
  )
  if reopens {
    expect dispatcher.report_road(RoadId(3), :open(74_000)) == six
    for truck in six {
      expect ask(edit dispatcher, truck, JunctionId(3), 0).starts_with("deliver")
    }
  }

  expect ask(edit dispatcher, ana, mill, 0) == expected
}

test "a load that's waiting for a road doesn't count, and one that's only out of time does" {
  (lacks_road, reason, road) = each((true, "no_road", 4), (false, "no_time", 2))
  var dispatcher = with_six_loaded()
  for truck in six {
    dispatcher.start_shift(truck, Shift { home: JunctionId(3), ends: at(0) })
    if lacks_road { _ = dispatcher.report_road(RoadId(3), :open(30_000)) }
    expect ask(edit dispatcher, truck, JunctionId(3), 0) == "wait: {reason}"
  }

  expect ask(edit dispatcher, ana, mill, 0).starts_with("fetch: [{road}]")
}

test "loads on trucks with no driver don't count toward the mix" {
  var dispatcher = with_six_loaded()
  for truck in six { dispatcher.end_shift(truck) }
  expect ask(edit dispatcher, ana, mill, 0) == mature_trip
}

test "a load counts toward the mix again once its truck has a driver, even one with no time" {
  (has_drivers, are_sent_home, road) = each((true, false, 2), (true, true, 2), (false, false, 3))
  var dispatcher = with_six_loaded(mature_stands: [3])
  for truck in six {
    dispatcher.end_shift(truck)
    if has_drivers { dispatcher.start_shift(truck, shift_until(55)) }
    if are_sent_home {
      expect ask(edit dispatcher, truck, JunctionId(3), 0) == "go home: [3, 1], home at 50"
    }
  }

  expect ask(edit dispatcher, ana, mill, 0)
    == "fetch: [{road}], load 30-50, [{road}], unload 90-100, [1], home at 110"
}
