// How long a truck should queue, as the claims state it. Nothing here calls the code that it
// judges.

import ../fleet { Fleet, Tickets, Truck, TruckId }
import ../forest { Forest, StandId }
import ../orders { Delivery, Order, Trip }
import ../queues { Approach, Arrival, Machine, Place, Station, Ticket, Visit }
import ../request { Request }
import ../roads { JunctionId, Route, Span }
import ./promises { is_under_way }

// When a machine can next be counted on, if it can.
pub spec fn usable_from(machine: Machine, now: Moment) -> Moment? {
  if machine.status == :working {
    return if now < machine.free_since { now } else { machine.free_since }
  }

  if machine.status is :down_until(repair) and now <= repair { repair } else { none }
}

pub spec fn usable(station: Station, now: Moment) -> [Moment] {
  station.machines.filter_map(machine => usable_from(machine, now))
}

// The machine that's free first.
pub spec fn soonest(free: [Moment]) -> Int {
  claim free.size == 0 or 0 <= result < free.size
  claim every time in free { free[result] <= time }
  claim every i in 0..result { free[result] < free[i] }

  if free.size <= 1 { return 0 }
  earlier = soonest(free[..free.size - 1])
  if free[free.size - 1] < free[earlier] { free.size - 1 } else { earlier }
}

// When the next truck's turn starts, if the machines are free at these times.
pub spec fn next_turn(free: [Moment], not_before: Moment) -> Moment {
  if free.size == 0 { not_before } else { max(free[soonest(free)], not_before) }
}

// The truck takes the machine for its full time, and until now if it hasn't yet said that it's
// done. No other machine takes a truck from behind it before its turn.
pub spec fn after_one(free: [Moment], not_before: Moment, takes: Span, now: Moment) -> [Moment] {
  if free.size == 0 { return free }
  starts = next_turn(free, not_before)
  free.map(time => max(time, starts)).with_item_at(soonest(free), max(starts + takes, now))
}

// When each machine is free, once a line of trucks has been served in order.
pub spec fn after_all(free: [Moment], line: [Arrival], takes: Span, now: Moment) -> [Moment] {
  claim result.size == free.size

  last = line.last() else return free
  after_one(after_all(free, line[..line.size - 1], takes, now), last.not_before, takes, now)
}

// The turn of the truck that has `place`. Every truck ahead of it in the line is served first.
pub spec fn turn(station: Station, line: [Arrival], place: Place, now: Moment) -> Moment {
  ahead = line[..line.count(other => other.place <= place)]
  next_turn(after_all(usable(station, now), ahead, station.takes, now), max(place.arrives, now))
}

// A truck that isn't there yet can't have arrived before now.
spec fn on_its_way(tickets: Tickets, visit: Visit, now: Moment) -> Arrival {
  arrives = if visit.arrives > now { visit.arrives } else { now }
  Arrival { place: Place { is_on_road: true, arrives, ticket: tickets.road }, not_before: arrives }
}

// A route with no legs ends when the truck asked for it, and no machine had started on it then.
spec fn expected(tickets: Tickets, visit: Visit, route: Route, now: Moment) -> Arrival {
  if route.legs.size > 0 { return on_its_way(tickets, visit, now) }
  Arrival {
    place: Place { is_on_road: false, arrives: visit.arrives, ticket: tickets.gate },
    not_before: route.arrives,
  }
}

// Every truck that's bound for a stand or the mill has tickets, by `has_its_tickets`.
pub spec fn expected_at_stand(truck: Truck, stand: StandId, now: Moment) -> Arrival? {
  :fetch(trip) = truck.order else return none
  if trip.stand != stand { return none }
  expected(try truck.tickets, trip.loading, trip.to_stand, now)
}

pub spec fn expected_at_mill(truck: Truck, now: Moment) -> Arrival? {
  match truck.order {
    some(:fetch(trip)) => on_its_way(try truck.tickets, trip.delivery.unloading, now)
    some(:deliver(delivery) | :go_home_by_mill(delivery)) =>
      expected(try truck.tickets, delivery.unloading, delivery.to_mill, now)
    some(:go_home(_) | :wait(_)) | none => none
  }
}

pub type Entry = MapEntry<TruckId, Truck>

pub spec fn others_at_stand(
  trucks: [Entry],
  asking: TruckId,
  stand: StandId,
  now: Moment,
) -> [Arrival] {
  trucks.filter_map(it => if it.key == asking {
    none
  } else {
    expected_at_stand(it.value, stand, now)
  })
}

pub spec fn others_at_mill(trucks: [Entry], asking: TruckId, now: Moment) -> [Arrival] {
  trucks.filter_map(it => if it.key == asking { none } else { expected_at_mill(it.value, now) })
}

// All of the other trucks that are bound for a stand, in the order that they'll be served.
pub spec fn line_at_stand(
  trucks: Fleet,
  asking: TruckId,
  stand: StandId,
  now: Moment,
) -> [Arrival] {
  others_at_stand(trucks.entry_list(), asking, stand, now).sorted()
}

pub spec fn line_at_mill(trucks: Fleet, asking: TruckId, now: Moment) -> [Arrival] {
  others_at_mill(trucks.entry_list(), asking, now).sorted()
}

// A truck that isn't at the gate is behind all that are, all that arrive sooner, and those that
// arrive with it but have a lower ticket.
spec fn place_for(approach: Approach, route: Route) -> Place {
  match approach {
    :at_gate(place) => place
    :by_road(ticket) => Place { is_on_road: true, arrives: route.arrives, ticket }
  }
}

// A truck keeps the road ticket that it holds. Without one, it's sent by this order.
spec fn road_ticket(request: Request) -> Ticket {
  if request.truck.tickets is some(held) { held.road } else { request.ticket }
}

// Only a trip that's under way keeps its road ticket.
pub spec fn ticket_for(request: Request, stand: StandId) -> Ticket {
  if is_under_way(request.truck, stand) { road_ticket(request) } else { request.ticket }
}

// A truck at the gate keeps the place that it holds, or else joins the back of the queue.
spec fn approach_at(request: Request, gate: JunctionId, held: Place?, ticket: Ticket) -> Approach {
  if request.at != gate { return :by_road(ticket) }
  :at_gate(held else Place { is_on_road: false, arrives: request.now, ticket: request.ticket })
}

spec fn held_at_stand(request: Request, stand: StandId, gate: JunctionId) -> Place? {
  :fetch(trip) = request.truck.order else return none
  if request.at != gate or trip.stand != stand or trip.to_stand.legs.size > 0 { return none }
  tickets = try request.truck.tickets
  Place { is_on_road: false, arrives: trip.loading.arrives, ticket: tickets.gate }
}

spec fn held_at_mill(request: Request, gate: JunctionId) -> Place? {
  :deliver(delivery) | :go_home_by_mill(delivery) = request.truck.order else return none
  if request.at != gate or delivery.to_mill.legs.size > 0 { return none }
  tickets = try request.truck.tickets
  Place { is_on_road: false, arrives: delivery.unloading.arrives, ticket: tickets.gate }
}

// How the load that's on board comes to the mill.
pub spec fn approach_with_load(forest: Forest, request: Request) -> Approach {
  gate = forest.mill.junction
  approach_at(request, gate, held_at_mill(request, gate), road_ticket(request))
}

spec fn is_turn(
  station: Station,
  line: [Arrival],
  place: Place,
  visit: Visit,
  now: Moment,
) -> Bool {
  usable(station, now).size > 0
    and visit.arrives == place.arrives
    and visit.starts == turn(station, line, place, now)
}

pub spec fn queues_at_mill(
  forest: Forest,
  trucks: Fleet,
  request: Request,
  approach: Approach,
  delivery: Delivery,
) -> Bool {
  line = line_at_mill(trucks, request.id, request.now)
  place = place_for(approach, delivery.to_mill)
  is_turn(forest.mill.station, line, place, delivery.unloading, request.now)
}

pub spec fn queues_at_stand(forest: Forest, trucks: Fleet, request: Request, trip: Trip) -> Bool {
  stand = forest.stands.get(trip.stand) else return false
  line = line_at_stand(trucks, request.id, trip.stand, request.now)
  held = held_at_stand(request, trip.stand, stand.site.junction)
  approach = approach_at(request, stand.site.junction, held, ticket_for(request, trip.stand))
  place = place_for(approach, trip.to_stand)
  is_turn(stand.site.station, line, place, trip.loading, request.now)
}

// Each stop of the order starts just when the truck's turn comes.
pub spec fn allows_for_queues(
  forest: Forest,
  trucks: Fleet,
  request: Request,
  order: Order,
) -> Bool {
  match order {
    :fetch(trip) => queues_at_stand(forest, trucks, request, trip)
      and queues_at_mill(
        forest,
        trucks,
        request,
        :by_road(ticket_for(request, trip.stand)),
        trip.delivery,
      )
    :deliver(delivery) | :go_home_by_mill(delivery) =>
      queues_at_mill(forest, trucks, request, approach_with_load(forest, request), delivery)
    :go_home(_) | :wait(_) => true
  }
}

// The new order leaves the truck in a queue where it holds a place.
pub spec fn keeps_place(forest: Forest, request: Request, order: Order) -> Bool {
  match order {
    :fetch(trip) => forest.stands.get(trip.stand) is some(stand)
      and held_at_stand(request, trip.stand, stand.site.junction) is not none
    :deliver(_) | :go_home_by_mill(_) => held_at_mill(request, forest.mill.junction) is not none
    :go_home(_) | :wait(_) => false
  }
}

// A truck that carries on to the same stops keeps its road ticket, and one that stays in a queue
// keeps its gate ticket. Any other is the one that comes with the order.
pub spec fn next_tickets(forest: Forest, request: Request, order: Order) -> Tickets? {
  road = match order {
    :fetch(trip) => ticket_for(request, trip.stand)
    :deliver(_) | :go_home_by_mill(_) => road_ticket(request)
    :go_home(_) | :wait(_) => return none
  }

  if keeps_place(forest, request, order) and request.truck.tickets is some(held) {
    Tickets { road, gate: held.gate }
  } else {
    Tickets { road, gate: request.ticket }
  }
}
