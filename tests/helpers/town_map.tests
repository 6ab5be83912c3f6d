// A map with one stand, for tests of a whole timetable. Each road shows its number, and its minutes
// empty and loaded.
//
//   town --1: 10, 10-- mill --2: 30, 40-- stand

import /dispatcher { Setup }
import /src/forest { AgeClass, Mill, StandId }
import /src/roads { JunctionId, RoadId }
import ./common { mill, road, stand_at, town, young }

pub const gate = JunctionId(2)
pub const stand = StandId(1)

// The order for a truck that asks at the mill at minute 0, with no other in its way.
pub const usual_trip = "fetch: [2], load 30-50, [2], unload 90-100, [1], home at 110"

pub fn town_map() -> Setup {
  Setup {
    roads: Map.of_pairs([
      (RoadId(1), road(mill, town, 10, 10)),
      (RoadId(2), road(mill, gate, 30, 40)),
    ]),
    mill: Mill { junction: mill, cranes: 1, unloading_time: 10m },
    recipe: Map.of_pairs([(young, 100)]),
    stands: Map.of_pairs([(stand, stand_at(gate, young))]),
  }
}

// The same map, but the road to town only bears empty trucks.
pub fn weak_town_map() -> Setup {
  var layout = town_map()
  layout.roads[RoadId(1)] = road(mill, town, 10, 10, bears: 30_000)
  layout
}

// Adds a stand on its own road from the mill. The stand, its junction and the road share a number.
pub fn add_spur(
  edit layout: Setup,
  number: Int,
  age_class: AgeClass,
  empty_minutes: Size = 30,
  loaded_minutes: Size = 40,
) {
  junction = JunctionId(number)
  layout.roads[RoadId(number)] = road(mill, junction, empty_minutes, loaded_minutes)
  layout.stands[StandId(number)] = stand_at(junction, age_class)
}
