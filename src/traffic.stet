// When the other trucks will reach each queue, going by their orders.

import ./claims/predictions { line_at_mill, line_at_stand, others_at_mill, others_at_stand }
import ./fleet { Fleet, TruckId }
import ./forest { StandId }
import ./queues { Arrival, Place }
import ./roads { Route }

// Each list of arrivals is in order.
pub type Traffic { at_stands: Map<StandId, List<Arrival>>, pub readonly at_mill: List<Arrival> }

spec fn listed(lines: Map<StandId, List<Arrival>>, stand: StandId) -> [Arrival] {
  if lines.get(stand) is some(line) { line } else { [] }
}

pub spec fn Traffic.is_view_of(self, trucks: Fleet, asking: TruckId, now: Moment) -> Bool {
  @at_mill == line_at_mill(trucks, asking, now) and every stand: StandId {
    listed(@at_stands, stand) == line_at_stand(trucks, asking, stand, now)
  }
}

pub fn Traffic.new(trucks: Fleet, asking: TruckId, now: Moment) -> Traffic {
  claim result.is_view_of(trucks, asking, now)

  var at_stands = Map<StandId, List<Arrival>>(), at_mill = List<Arrival>()
  spec all = trucks.entry_list()
  for id, truck in trucks {
    invariant at_mill == others_at_mill(all[..all.size - _rest.size()], asking, now)
    invariant every stand: StandId {
      listed(at_stands, stand)
        == others_at_stand(all[..all.size - _rest.size()], asking, stand, now)
    }

    if id == asking { continue }
    if truck.order is some(:fetch(trip)) and truck.place_at_stand(trip.stand) is some(place) {
      at_stands.get_or_insert(trip.stand, []).push(arrival(place, trip.to_stand, now))
    }

    if truck.place_at_mill() is some(place) and truck.order?.delivery() is some(delivery) {
      at_mill.push(arrival(place, delivery.to_mill, now))
    }
  }

  spec unsorted = at_stands
  for _, edit arrivals in at_stands { arrivals.sort() }
  prove every stand: StandId { listed(at_stands, stand) == listed(unsorted, stand).sorted() }
  at_mill.sort()
  Traffic { at_stands, at_mill }
}

pub fn Traffic.at_stand(self, stand: StandId) -> [Arrival] { @at_stands.get(stand) else [] }

// `route` is the truck's way to this line. At the gate it has no legs, and ends when the truck last
// asked.
fn arrival(place: Place, route: Route, now: Moment) -> Arrival {
  if not place.is_on_road { return Arrival { place, not_before: route.arrives } }

  // A truck that's overdue isn't in the queue until it says so, but it may turn up at any moment.
  arrives = max(place.arrives, now)
  Arrival { place: Place { ..place, arrives }, not_before: arrives }
}
