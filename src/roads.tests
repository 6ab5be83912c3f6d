const start = Moment.epoch()
const at_start = Departure { leaves: start, margin: 0s }
const empty = Rig { weight: 20_000, is_loaded: false }
const loaded = Rig { weight: 70_000, is_loaded: true }

fn road(a: Int, b: Int, time: Span, condition: Condition = :open(80_000)) -> Road {
  Road { ends: (JunctionId(a), JunctionId(b)), empty_time: time, loaded_time: time * 2, condition }
}

fn network(roads: [Road]) -> Network {
  var by_id = Map<RoadId, Road>()
  for id, each_road in roads { by_id[RoadId(id)] = each_road }
  Network(by_id)
}

// Road 0 is a short cut from junction 0 to 2, and roads 1 and 2 go around by junction 1.
fn roads_taken(short_cut: Condition, rig: Rig) -> List<Int>? {
  map = network([road(0, 2, 10m, short_cut), road(0, 1, 10m), road(2, 1, 10m)])
  route = try map.ways(JunctionId(0), rig).route_to(JunctionId(2), at_start)
  route.legs.map(leg => Int(leg.road))
}

test "a route avoids a road that's closed or too weak" {
  expect roads_taken(:open(70_000), loaded) == [0]
  expect roads_taken(:open(69_999), loaded) == [1, 2]
  expect roads_taken(:open(69_999), empty) == [0]
  expect roads_taken(:closed, empty) == [1, 2]
  expect roads_taken(:closed, Rig { weight: 80_001, is_loaded: true }) is none
}

test "each leg has its direction and its time, which depends on the load" {
  map = network([road(0, 1, 10m), road(2, 1, 5m)])
  route = map.ways(JunctionId(0), loaded).route_from(JunctionId(2), at_start) else panic("no route")
  expect route.arrives == start + 30m
  expect route.legs == [
    Leg { road: RoadId(1), from: JunctionId(2), to: JunctionId(1), arrives: start + 10m },
    Leg { road: RoadId(0), from: JunctionId(1), to: JunctionId(0), arrives: start + 30m },
  ]
}

type Few = Int where 0 <= it <= 5
data Sketch { a: Few, b: Few, minutes: Few, is_weak: Bool }

test "routes are as quick as trying every road again and again" (sketches: List<Sketch>) {
  var best: List<Int?> = [0, none, none, none, none, none]
  for _ in 0..6 {
    for sketch in sketches.filter(sketch => not sketch.is_weak) {
      for (from, to) in [(sketch.a, sketch.b), (sketch.b, sketch.a)] {
        minutes = (best[from] else continue) + sketch.minutes * 2
        best[to] = min(minutes, best[to] else minutes)
      }
    }
  }

  map = network(sketches.map(sketch => {
    road(
      sketch.a,
      sketch.b,
      sketch.minutes * 1m,
      :open(if sketch.is_weak { 30_000 } else { 80_000 }),
    )
  }))

  ways = map.ways(JunctionId(0), loaded)
  for junction, minutes in best {
    expected = minutes.map(count => start + count * 1m)
    expect ways.route_to(JunctionId(junction), at_start)?.arrives == expected
    expect ways.route_from(JunctionId(junction), at_start)?.arrives == expected
  }
}
