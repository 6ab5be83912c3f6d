// Chooses one truck's next order. It changes nothing.

import ./fleet { Shift, Truck }
import ./forest { Forest }
import ./orders { Obstacle, Order, Wait }
import ./roads { JunctionId, Span, Ways }

// How the dispatcher weighs its choices. No setting can make it break a rule.
pub data Policy {
  // How long a truck with nothing to do waits before it asks again.
  ask_again_after: Span = 5m,
}

// A truck at a junction, asking where to go.
pub data Request { truck: read Truck, shift: Shift, at: JunctionId, now: Moment }

pub fn choose_order(forest: Forest, policy: Policy, request: Request) -> Order {
  from_here = forest.network.ways(request.at, request.truck.empty_rig())
  stand_by(from_here, policy, request, :no_wood)
}

// A truck without a trip stays where it is, since work may turn up, until it has to leave for home.
fn stand_by(from_here: Ways, policy: Policy, request: Request, reason: Obstacle) -> Order {
  ask_again_at = request.now + policy.ask_again_after
  route = from_here.route_to(request.shift.home, request.now)
    else return :wait(Wait { reason: :no_way_home, ask_again_at })

  must_leave = route.arrives + policy.ask_again_after > request.shift.ends
  if must_leave and request.at != request.shift.home { return :go_home(route) }
  :wait(Wait { reason, ask_again_at })
}
