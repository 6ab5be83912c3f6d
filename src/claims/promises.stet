// Which trucks a stand's loads are promised to, and which lose them first. Nothing here calls the
// code that it judges.

import ../fleet { Fleet, Truck, TruckId }
import ../forest { Forest, StandId }

pub spec fn is_under_way(truck: Truck, stand: StandId) -> Bool {
  truck.order is some(:fetch(trip)) and trip.stand == stand
}

pub spec fn promises(trucks: Fleet, stand: StandId) -> Int {
  trucks.values().count(truck => truck.order is some(:fetch(trip)) and trip.stand == stand)
}

pub spec fn loads_at(forest: Forest, stand: StandId) -> Int {
  if forest.stands.get(stand) is some(harvest) { harvest.loads_left } else { 0 }
}

// Where a truck stands in line for a stand's loads. Those that are there come before those on the
// road.
pub spec fn rank_at(truck: Truck, stand: StandId) -> (Bool, Moment, Int)? {
  :fetch(trip) = truck.order else return none
  if trip.stand != stand { return none }
  tickets = try truck.tickets
  if trip.to_stand.legs.size > 0 { return (true, trip.loading.arrives, tickets.road) }
  (false, trip.loading.arrives, tickets.gate)
}

// Each listed truck had a promise at the stand, and none that was behind it has kept one.
pub spec fn are_last_in_line(
  before: Fleet,
  after: Fleet,
  stand: StandId,
  listed: [TruckId],
) -> Bool {
  every id in listed {
    before.get(id) is some(loser)
      and rank_at(loser, stand) is some(lost)
      and every _, keeper in after {
        if rank_at(keeper, stand) is some(kept) { kept <= lost }
      }
  }
}
