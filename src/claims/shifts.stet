// What a shift's end asks of an order, and what moving it takes away. Nothing here calls the code
// that it judges.

import ../fleet { Truck }
import ./reports { without_order }

// No trip is left standing for a driver who has gone, or whose shift it would outlast.
pub spec fn is_home_in_time(truck: Truck) -> Bool {
  match truck.order {
    some(:fetch(trip)) => truck.shift is some(shift) and trip.delivery.to_home.arrives <= shift.ends
    some(:deliver(delivery)) =>
      truck.shift is some(shift) and delivery.to_home.arrives <= shift.ends
    some(:go_home(_) | :go_home_by_mill(_) | :wait(_)) | none => true
  }
}

// The truck is waiting, or has been sent home.
pub spec fn is_idle(truck: Truck) -> Bool {
  truck.order is some(:wait(_) | :go_home(_) | :go_home_by_mill(_))
}

// The truck has lost its trip. If that was a delivery, it's still expected at the mill as before.
pub spec fn without_trip(truck: Truck) -> Truck {
  :deliver(delivery) = truck.order else return without_order(truck)
  Truck { ..truck, order: :go_home_by_mill(delivery) }
}
