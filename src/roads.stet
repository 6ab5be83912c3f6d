// The road map, and the quickest routes over it that a given truck may drive.

part proofs/roads

import ./claims/routes {
  driving_time, is_allowed, is_drivable, is_in_time, is_on_map, is_passable, is_quickest,
  keeps_warnings,
}

// The service chooses its own numbers for junctions and roads.
pub type JunctionId = distinct Int
pub type RoadId = distinct Int

pub type Kilograms = u32
pub type Span = Duration where it >= 0s

// An open road bears trucks up to a gross weight.
pub type Condition = open(Kilograms) | closed

// A road can be driven in both directions.
pub data Road {
  ends: (JunctionId, JunctionId),
  empty_time: Span,
  loaded_time: Span,
  condition: Condition,
}

// Notice that a road will be closed, or will bear only some weight. It bars the trucks that
// `condition` doesn't bear, which have to be off the road by the time that it `starts`.
pub data Warning { starts: Moment, condition: Condition }

// One road of a route, with the time when the truck should reach its far end.
pub data Leg { road: RoadId, from: JunctionId, to: JunctionId, arrives: Moment }

// A route has no legs if the truck is already there.
pub data Route { leaves: Moment, legs: List<Leg>, arrives: Moment }

// What the roads need to know about a truck.
pub data Rig { weight: Kilograms, is_loaded: Bool }

// When a truck sets out, and how long before a warning starts it has to be off that road.
pub data Departure { leaves: Moment, margin: Span }

pub type Network {
  pub readonly roads: Map<RoadId, Road>,
  pub readonly warnings: Map<RoadId, Warning> = Map(),
  exits: Map<JunctionId, List<RoadId>>,
}
  claim every id, road in @roads {
    is_exit(@exits, road.ends.0, id) and is_exit(@exits, road.ends.1, id)
  }
  claim every junction, ids in @exits { are_exits(@roads, junction, ids) }

spec fn are_exits(roads: Map<RoadId, Road>, junction: JunctionId, ids: [RoadId]) -> Bool {
  ids.size > 0 and every id in ids {
    roads.get(id) is some(road) and (road.ends.0 == junction or road.ends.1 == junction)
  }
}

spec fn is_exit(exits: Map<JunctionId, List<RoadId>>, junction: JunctionId, id: RoadId) -> Bool {
  exits.get(junction) is some(ids) and ids.has(id)
}

pub fn Network.new(take roads: Map<RoadId, Road>) -> Network {
  var exits = Map<JunctionId, List<RoadId>>()
  for id, road in roads {
    invariant every done, it in roads {
      _rest.has(done) or (is_exit(exits, it.ends.0, done) and is_exit(exits, it.ends.1, done))
    }

    exits.get_or_insert(road.ends.0, []).push(id)
    exits.get_or_insert(road.ends.1, []).push(id)
  }

  Network { roads, exits }
}

pub fn Network.has_junction(self, junction: JunctionId) -> Bool {
  claim result == is_on_map(@roads, junction)

  @exits.has(junction)
}

pub fn Network.set_condition(edit self, id: RoadId, condition: Condition) {
  require @roads.has(id)

  @roads[id].condition = condition
}

pub fn Network.set_warning(edit self, id: RoadId, warning: Warning) { @warnings[id] = warning }

pub fn Network.lift_warning(edit self, id: RoadId) { _ = @warnings.swap_remove(id) }

// Whether the route takes the rig along a road that's now closed or too weak, or will be by then.
pub fn Network.blocks(self, route: Route, rig: Rig) -> Bool {
  route.legs.any(leg => {
    not (@roads.get(leg.road) is some(road) and road.condition.bears(rig))
      or @bars(leg.road, rig, leg.arrives)
  })
}

// Whether a warning forbids the rig to be on the road until this time.
fn Network.bars(self, id: RoadId, rig: Rig, until: Moment) -> Bool {
  @warnings.get(id) is some(warning) and until > warning.starts and not warning.condition.bears(rig)
}

fn Condition.bears(self, rig: Rig) -> Bool { self is :open(limit) and rig.weight <= limit }

fn Road.time_for(self, rig: Rig) -> Span {
  if rig.is_loaded { @loaded_time } else { @empty_time }
}

fn Road.far_end(self, from: JunctionId) -> JunctionId? {
  if @ends.0 == from { @ends.1 } else if @ends.1 == from { @ends.0 } else { none }
}

// Whether a warning forbids the rig to leave the road `after` that long. With no departure, none
// does.
fn Network.is_too_late(self, id: RoadId, rig: Rig, departure: Departure?, after: Duration) -> Bool {
  departure is some(it) and @bars(id, rig, it.leaves + after + it.margin)
}

// A leg that hasn't been given a time of day yet.
data Hop { road: RoadId, from: JunctionId, to: JunctionId, takes: Span }

spec fn is_sound(hop: Hop, roads: Map<RoadId, Road>, rig: Rig) -> Bool {
  roads.get(hop.road) is some(road)
    and is_passable(road, rig, hop.from, hop.to)
    and hop.takes == driving_time(road, rig)
}

spec fn is_chain(hops: [Hop], from: JunctionId, to: JunctionId) -> Bool {
  if hops.size == 0 { return from == to }

  hops[0].from == from
    and hops[hops.size - 1].to == to
    and every i in 1..hops.size { hops[i].from == hops[i - 1].to }
}

type Times = Map<JunctionId, Duration>

// Each junction that has a time was reached by a hop, from one whose time is that much less.
spec fn is_tree(toward_root: Map<JunctionId, Hop>, quickest: Times, root: JunctionId) -> Bool {
  quickest.get(root) == 0s and every junction, time in quickest {
    time >= 0s
      and (junction == root
        or (toward_root.get(junction) is some(hop)
          and quickest.get(hop.to) is some(before)
          and before + hop.takes <= time))
  }
}

// No hop is on a road that a warning would have barred by the time that it's driven.
spec fn are_in_time(
  network: Network,
  rig: Rig,
  departure: Departure?,
  toward_root: Map<JunctionId, Hop>,
  quickest: Times,
) -> Bool {
  every junction, hop in toward_root {
    quickest.get(junction) is some(time) and not network.is_too_late(hop.road, rig, departure, time)
  }
}

// Driving this road from the junction, reached after `time`, gets nowhere sooner than is known.
spec fn is_no_short_cut(
  road: Road,
  rig: Rig,
  quickest: Times,
  from: JunctionId,
  time: Duration,
) -> Bool {
  to = if road.ends.0 == from { road.ends.1 } else { road.ends.0 }
  not is_passable(road, rig, from, to)
    or (quickest.get(to) is some(known) and known <= time + driving_time(road, rig))
}

spec fn is_explored(
  network: Network,
  rig: Rig,
  departure: Departure?,
  quickest: Times,
  from: JunctionId,
  time: Duration,
) -> Bool {
  every id, road in network.roads {
    is_no_short_cut(road, rig, quickest, from, time)
      or network.is_too_late(id, rig, departure, time + driving_time(road, rig))
  }
}

// The quickest ways between one junction, the root, and all others that a rig can reach. With a
// departure from the root, they keep the warnings, and otherwise they ignore them. It borrows the
// network, so it can't outlive a change to it.
pub type Ways {
  pub readonly network: read Network,
  pub readonly rig: Rig,
  pub readonly root: JunctionId,
  pub readonly departure: Departure?,
  toward_root: Map<JunctionId, Hop>,
  quickest: Times,
}
  claim is_tree(@toward_root, @quickest, @root)
  claim are_in_time(@network, @rig, @departure, @toward_root, @quickest)
  claim every junction, time in @quickest {
    is_explored(@network, @rig, @departure, @quickest, junction, time)
  }
  claim every junction, hop in @toward_root {
    hop.from == junction and is_sound(hop, @network.roads, @rig)
  }

pub spec fn Ways.is_search_of(self, network: Network, root: JunctionId, rig: Rig) -> Bool {
  identical(@network, network) and @root == root and @rig == rig
}

// This is Dijkstra's search. That's enough for warnings too, since to be somewhere sooner never
// takes a road away.
pub fn Network.ways(self, root: JunctionId, rig: Rig, departure: Departure? = none) -> Ways {
  claim never panics
  claim result.is_search_of(self, root, rig) and result.departure == departure

  var toward_root = Map<JunctionId, Hop>()
  var quickest = Map<JunctionId, Duration>(), frontier = Heap<Reached>()
  quickest[root] = 0s
  frontier.push(Reached { junction: root, after: 0s }, is_sooner)

  while frontier.pop(is_sooner) is some(reached) {
    invariant is_tree(toward_root, quickest, root)
    invariant every junction, time in quickest {
      frontier.items().has(Reached { junction, after: time })
        or is_explored(self, rig, departure, quickest, junction, time)
    }

    if quickest.get(reached.junction) != reached.after { continue }
    exits = @exits.get(reached.junction) else continue
    for i, id in exits {
      invariant is_tree(toward_root, quickest, root)
        and quickest.get(reached.junction) == reached.after
      invariant every junction, time in quickest {
        junction == reached.junction
          or frontier.items().has(Reached { junction, after: time })
          or is_explored(self, rig, departure, quickest, junction, time)
      }

      invariant every done in exits[..i] {
        @roads.get(done) is some(it)
          and (is_no_short_cut(it, rig, quickest, reached.junction, reached.after)
            or @is_too_late(done, rig, departure, reached.after + driving_time(it, rig)))
      }

      road = @roads.get(id) else panic("an exit is one of the roads")
      if not road.condition.bears(rig) { continue }

      next = road.far_end(reached.junction) else panic("an exit touches its junction")
      takes = road.time_for(rig)
      after = reached.after + takes
      if quickest.get(next) is some(known) and known <= after { continue }
      if @is_too_late(id, rig, departure, after) { continue }

      quickest[next] = after
      toward_root[next] = Hop { road: id, from: next, to: reached.junction, takes }
      frontier.push(Reached { junction: next, after }, is_sooner)
    }
  }

  Ways { network: self, rig, root, departure, toward_root, quickest }
}

data Reached { junction: JunctionId, after: Duration }

fn is_sooner(a: Reached, b: Reached) -> Bool { a.after < b.after }

pub spec fn is_best_route(
  network: Network,
  found: Route?,
  rig: Rig,
  from: JunctionId,
  to: JunctionId,
  departure: Departure,
) -> Bool {
  is_quickest(network, found, rig, departure.margin, from, to, departure.leaves)
    and if found is some(route) {
      route.leaves == departure.leaves
        and is_allowed(network, route, rig, departure.margin, from, to)
        and route.legs.is_empty() == (from == to)
    }
}

// Returns the quickest route from `start` to the root that keeps the warnings, if there is one.
pub fn Ways.route_from(self, start: JunctionId, departure: Departure) -> Route? {
  proved require @departure is none
  claim is_best_route(@network, result, @rig, start, @root, departure)

  proof takes_at_least(self, start, departure)
  usual = timed(try @hops_from(start), departure.leaves)
  if not @network.catches(usual, @rig, departure.margin) { return usual }
  @network.search_for(start, @root, @rig, departure)
}

// Returns the quickest route from the root to `end` that keeps the warnings, if there is one. Ways
// that were found for another departure may have left out a road that this one can take.
pub fn Ways.route_to(self, end: JunctionId, departure: Departure) -> Route? {
  claim is_best_route(@network, result, @rig, @root, end, departure)

  if @departure is none or @departure == departure {
    usual = try @follow_to(end, departure)
    if not @network.catches(usual, @rig, departure.margin) { return usual }
  }

  @network.search_for(@root, end, @rig, departure)
}

// Whether a warning starts too soon for the rig to drive the route with the margin to spare.
fn Network.catches(self, route: Route, rig: Rig, margin: Span) -> Bool {
  route.legs.any(leg => @bars(leg.road, rig, leg.arrives + margin))
}

fn Network.search_for(
  self,
  start: JunctionId,
  end: JunctionId,
  rig: Rig,
  departure: Departure,
) -> Route? {
  claim is_best_route(self, result, rig, start, end, departure)

  @ways(start, rig, departure).follow_to(end, departure)
}

fn Ways.follow_to(self, end: JunctionId, departure: Departure) -> Route? {
  proved require @departure is none or @departure == departure
  claim if result is some(route) {
    route.leaves == departure.leaves
      and is_drivable(@network.roads, route, @rig, @root, end)
      and route.legs.is_empty() == (end == @root)
  }

  claim if @departure == departure and result is some(route) {
    keeps_warnings(@network, route, @rig, departure.margin)
  }

  claim is_quickest(@network, result, @rig, departure.margin, @root, end, departure.leaves)

  proof takes_at_least(self, end, departure)
  hops = try @hops_from(end)
  route =
    timed(hops.reversed().map(hop => Hop { ..hop, from: hop.to, to: hop.from }), departure.leaves)
  proof keeps_them_too(self, route, departure)
  route
}

spec fn micros_of(hops: [Hop]) -> Int { hops.sum(hop => hop.takes.micros()) }

// The longest Duration stands for any that's longer, and the last Moment for any that's later.
spec fn is_within(micros: Int, time: Duration) -> Bool { min(micros, 1 << 60) <= time.micros() }

spec fn is_reached_by(arrives: Moment, leaves: Moment, hops: [Hop]) -> Bool {
  arrives.micros() == min(leaves.micros() + micros_of(hops), 1 << 59)
}

fn Ways.hops_from(self, start: JunctionId) -> List<Hop>? {
  claim if result is some(hops) {
    is_chain(hops, start, @root) and every hop in hops { is_sound(hop, @network.roads, @rig) }
  }

  claim if result is some(hops) {
    every hop in hops { hop.from != @root and @toward_root.get(hop.from) == hop }
  }

  claim if start == @root { result is some(hops) and hops.is_empty() }
  claim if @quickest.get(start) is some(time) {
    result is some(hops) and is_within(micros_of(hops), time)
  }

  var hops = List<Hop>(), at = start
  while at != @root {
    invariant is_chain(hops, start, at)
    invariant if @quickest.get(start) is some(time) {
      @quickest.get(at) is some(left) and is_within(micros_of(hops) + left.micros(), time)
    }

    hop = try @toward_root.get(at)
    hops.push(hop)
    at = hop.to
  }

  hops
}

spec fn follows(legs: [Leg], hops: [Hop], leaves: Moment) -> Bool {
  legs.size == hops.size and every i, leg in legs {
    leg.road == hops[i].road
      and leg.from == hops[i].from
      and leg.to == hops[i].to
      and leg.arrives == (if i == 0 { leaves } else { legs[i - 1].arrives }) + hops[i].takes
  }
}

fn timed(hops: [Hop], leaves: Moment) -> Route {
  claim result.leaves == leaves and follows(result.legs, hops, leaves)
  claim result.arrives == (result.legs.last()?.arrives else leaves)
  claim is_reached_by(result.arrives, leaves, hops)

  var legs = List<Leg>(), arrives = leaves
  for hop in hops {
    arrives += hop.takes
    legs.push(Leg { road: hop.road, from: hop.from, to: hop.to, arrives })
  }

  Route { leaves, legs, arrives }
}
