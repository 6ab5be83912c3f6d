// When the other trucks will reach each queue, going by their orders.

import ./fleet { Fleet, Truck, TruckId }
import ./forest { StandId }
import ./queues { Place, Visit }
import ./roads { Route }

// Each list of arrivals is in order.
pub type Traffic { at_stands: Map<StandId, List<Place>>, pub readonly at_mill: List<Place> }

pub fn Traffic.new(trucks: Fleet, asking: TruckId, now: Moment) -> Traffic {
  var at_stands = Map<StandId, List<Place>>(), at_mill = List<Place>()
  for id, truck in trucks {
    if id == asking { continue }
    match truck.order {
      some(:fetch(trip)) => {
        at_stands.get_or_insert(trip.stand, [])
          .push(arrival(truck, trip.to_stand, trip.loading, now))
        at_mill.push(on_the_way(truck, trip.delivery.unloading, now))
      }
      some(:deliver(delivery)) =>
        at_mill.push(arrival(truck, delivery.to_mill, delivery.unloading, now))
      some(:go_home(_) | :wait(_)) | none => {}
    }
  }

  for _, edit arrivals in at_stands { arrivals.sort() }
  at_mill.sort()
  Traffic { at_stands, at_mill }
}

pub fn Traffic.at_stand(self, stand: StandId) -> [Place] { @at_stands.get(stand) else [] }

fn arrival(truck: Truck, route: Route, visit: Visit, now: Moment) -> Place {
  if not route.legs.is_empty() { return on_the_way(truck, visit, now) }
  Place { arrives: visit.arrives, ticket: truck.ticket }
}

// A truck that's overdue isn't in the queue until it says so, but it may turn up at any moment.
fn on_the_way(truck: Truck, visit: Visit, now: Moment) -> Place {
  Place { arrives: max(visit.arrives, now), ticket: truck.ticket }
}
