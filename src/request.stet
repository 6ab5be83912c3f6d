// What a truck asks. The planner answers it, and the claims judge the answer by it.

import ./fleet { Fleet, Shift, Truck, TruckId }
import ./queues { Ticket }
import ./roads { JunctionId }

// A truck at a junction, asking where to go. Its new order comes with `ticket`, which is higher
// than any that a truck holds.
pub data Request {
  id: TruckId,
  truck: read Truck,
  shift: Shift,
  at: JunctionId,
  now: Moment,
  ticket: Ticket,
}

// What a call of `next_order` asks, if its truck has a driver.
pub spec fn request_of(
  trucks: Fleet,
  id: TruckId,
  at: JunctionId,
  now: Moment,
  ticket: Ticket,
) -> Request? {
  truck = try trucks.get(id)
  Request { id, truck, shift: try truck.shift, at, now, ticket }
}
