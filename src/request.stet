// What a truck asks. The planner answers it, and the claims judge the answer by it.

import ./fleet { Shift, Truck, TruckId }
import ./queues { Ticket }
import ./roads { JunctionId }

// A truck at a junction, asking where to go. Its new order comes with `ticket`, which is higher
// than any that a truck holds.
pub data Request {
  id: TruckId,
  truck: read Truck,
  shift: Shift,
  at: JunctionId,
  now: Moment,
  ticket: Ticket,
}
