// What's true of a dispatcher between any two calls. Nothing here calls the code that it judges.

import ../fleet { Truck }
import ../forest { Forest }
import ../mix { Yard }

pub spec fn cranes_all_work(forest: Forest) -> Bool {
  every crane in forest.mill.station.machines { crane.status == :working }
}

// Every stand's age class is in the mill's recipe.
pub spec fn has_use_for_all_wood(forest: Forest, yard: Yard) -> Bool {
  every _, stand in forest.stands { yard.recipe.has(stand.age_class) }
}

pub spec fn has_its_stand(forest: Forest, truck: Truck) -> Bool {
  if truck.order is some(:fetch(trip)) { forest.stands.has(trip.stand) }
}

// A truck holds tickets just while it's on a trip, which may include the time from its loading
// until it asks.
pub spec fn has_its_tickets(truck: Truck) -> Bool {
  match truck.order {
    some(:fetch(_) | :deliver(_) | :go_home_by_mill(_)) => truck.tickets is not none
    some(:go_home(_) | :wait(_)) => truck.tickets is none
    none => truck.tickets is none or truck.cargo is not none
  }
}
