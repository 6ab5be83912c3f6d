// Which stand decides a truck's order when they tie, or when none has a trip. The map is the town
// map, with a second stand.

import ../src/forest { StandId }
import ../src/roads { JunctionId, RoadId }
import ./helpers/common { ana, ask, at, bia, mill, road, stand_at, start, town, young }
import ./helpers/town_map { add_spur, gate, stand, town_map, usual_trip }

test "of stands that tie, a truck gets the one that's first in the setup" {
  var layout = town_map()
  add_spur(edit layout, 3, young)
  var dispatcher = start(layout)
  expect ask(edit dispatcher, ana, mill, 0) == usual_trip
  expect ask(edit dispatcher, bia, mill, 0)
    == "fetch: [3], load 30-50, [3], unload 100-110, [1], home at 120"
}

test "a stand that's added later loses a tie, though its id is lower" {
  var layout = town_map()
  layout.roads[RoadId(3)] = road(mill, JunctionId(3), 30, 40)
  var dispatcher = start(layout)
  dispatcher.add_stand(StandId(0), stand_at(JunctionId(3), young), at(0))
  expect ask(edit dispatcher, ana, mill, 0) == usual_trip
}

test "a truck waits at a broken loader, unless another stand only lacks time" {
  has_distant_stand = each(false, true)
  var layout = town_map()
  if has_distant_stand { add_spur(edit layout, 3, young, 270, 340) }
  var dispatcher = start(layout)
  _ = dispatcher.report_loader(stand, 0, :down, at(0))
  if has_distant_stand {
    expect ask(edit dispatcher, ana, gate, 0) == "go home: [2, 1], home at 40"
    expect ask(edit dispatcher, ana, town, 40) == "wait: no_time"
  } else {
    expect ask(edit dispatcher, ana, gate, 0) == "wait: no_loader"
  }
}
