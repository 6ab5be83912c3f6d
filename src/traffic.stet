// When the other trucks will reach each queue, going by their orders.

import ./fleet { Fleet, TruckId }
import ./forest { StandId }
import ./queues { Visit }
import ./roads { Route }

// Each list of arrivals is in order.
pub type Traffic { at_stands: Map<StandId, List<Moment>>, pub readonly at_mill: List<Moment> }

pub fn Traffic.new(trucks: Fleet, asking: TruckId, now: Moment) -> Traffic {
  var at_stands = Map<StandId, List<Moment>>(), at_mill = List<Moment>()
  for id, truck in trucks {
    if id == asking { continue }
    match truck.order {
      some(:fetch(trip)) => {
        at_stands.get_or_insert(trip.stand, []).push(arrival(trip.to_stand, trip.loading, now))
        at_mill.push(max(trip.delivery.unloading.arrives, now))
      }
      some(:deliver(delivery)) => at_mill.push(arrival(delivery.to_mill, delivery.unloading, now))
      some(:go_home(_) | :wait(_)) | none => {}
    }
  }

  for _, edit arrivals in at_stands { arrivals.sort() }
  at_mill.sort()
  Traffic { at_stands, at_mill }
}

pub fn Traffic.at_stand(self, stand: StandId) -> [Moment] { @at_stands.get(stand) else [] }

// A truck that's overdue isn't in the queue until it says so, but it may turn up at any moment.
fn arrival(route: Route, visit: Visit, now: Moment) -> Moment {
  if route.legs.is_empty() { visit.arrives } else { max(visit.arrives, now) }
}
