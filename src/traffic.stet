// When the other trucks will reach each queue, going by their orders.

import ./fleet { Fleet, Truck, TruckId }
import ./forest { StandId }
import ./predictions { line_at_mill, line_at_stand, others_at_mill, others_at_stand }
import ./queues { Arrival, Place, Visit }
import ./roads { Route }

// Each list of arrivals is in order.
pub type Traffic { at_stands: Map<StandId, List<Arrival>>, pub readonly at_mill: List<Arrival> }

spec fn listed(lines: Map<StandId, List<Arrival>>, stand: StandId) -> [Arrival] {
  if lines.get(stand) is some(line) { line } else { [] }
}

pub spec fn Traffic.is_view_of(self, trucks: Fleet, asking: TruckId, now: Moment) -> Bool {
  @at_mill == line_at_mill(trucks, asking, now) and every stand: StandId {
    listed(@at_stands, stand) == line_at_stand(trucks, asking, stand, now)
  }
}

pub fn Traffic.new(trucks: Fleet, asking: TruckId, now: Moment) -> Traffic {
  claim result.is_view_of(trucks, asking, now)

  var at_stands = Map<StandId, List<Arrival>>(), at_mill = List<Arrival>()
  spec all = trucks.entry_list()
  for id, truck in trucks {
    invariant at_mill == others_at_mill(all[..all.size - _rest.size()], asking, now)
    invariant every stand: StandId {
      listed(at_stands, stand)
        == others_at_stand(all[..all.size - _rest.size()], asking, stand, now)
    }

    if id == asking { continue }
    match truck.order {
      some(:fetch(trip)) => {
        at_stands.get_or_insert(trip.stand, [])
          .push(arrival(truck, trip.to_stand, trip.loading, now))
        at_mill.push(on_the_way(truck, trip.delivery.unloading, now))
      }
      some(:deliver(delivery) | :go_home_by_mill(delivery)) =>
        at_mill.push(arrival(truck, delivery.to_mill, delivery.unloading, now))
      some(:go_home(_) | :wait(_)) | none => {}
    }
  }

  spec unsorted = at_stands
  for _, edit arrivals in at_stands { arrivals.sort() }
  prove every stand: StandId { listed(at_stands, stand) == listed(unsorted, stand).sorted() }
  at_mill.sort()
  Traffic { at_stands, at_mill }
}

pub fn Traffic.at_stand(self, stand: StandId) -> [Arrival] { @at_stands.get(stand) else [] }

fn arrival(truck: Truck, route: Route, visit: Visit, now: Moment) -> Arrival {
  if not route.legs.is_empty() { return on_the_way(truck, visit, now) }
  Arrival {
    place: Place { is_on_road: false, arrives: visit.arrives, ticket: truck.ticket },
    not_before: route.arrives,
  }
}

// A truck that's overdue isn't in the queue until it says so, but it may turn up at any moment.
fn on_the_way(truck: Truck, visit: Visit, now: Moment) -> Arrival {
  arrives = max(visit.arrives, now)
  Arrival { place: Place.on_road(arrives, truck.road_ticket), not_before: arrives }
}
