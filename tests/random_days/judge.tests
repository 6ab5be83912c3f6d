// Holds the dispatcher's order against the reference's answer.

import /src/orders { Delivery, Order, Wait }
import /src/queues { Visit }
import /src/roads { Route }
import ../helpers/common { at }
import ./reference { Answer, Plan, Turn }

// Returns the plan that the order carries out, if it has stops.
pub fn judge(order: Order, answer: Answer) -> Plan? {
  match answer {
    :work(plans) => return plans.first_where(plan => is_order_for(order, plan))
      else panic("{order} is none of {plans}")
    :home_by_mill(plan) => {
      expect order is :go_home_by_mill(delivery) and is_delivered_as(delivery, plan)
      return plan
    }
    :home(minute, _) => expect order is :go_home(route) and route.arrives == at(minute)
    :wait(minute, reason) => expect order == :wait(Wait { reason, ask_again_at: at(minute) })
  }

  none
}

fn is_timed_as(route: Route, visit: Visit, turn: Turn) -> Bool {
  route.arrives == at(turn.reaches)
    and visit
      == Visit { arrives: at(turn.booking.arrives), starts: at(turn.starts), ends: at(turn.ends) }
}

fn is_delivered_as(delivery: Delivery, plan: Plan) -> Bool {
  is_timed_as(delivery.to_mill, delivery.unloading, plan.turns[plan.turns.size - 1])
    and delivery.to_home.arrives == at(plan.returns)
}

fn is_order_for(order: Order, plan: Plan) -> Bool {
  first = plan.turns[0]
  match order {
    :fetch(trip) => first.booking.stop == :stand(trip.stand)
      and is_timed_as(trip.to_stand, trip.loading, first)
      and is_delivered_as(trip.delivery, plan)
    :deliver(delivery) => first.booking.stop == :mill and is_delivered_as(delivery, plan)
    :go_home(_) | :go_home_by_mill(_) | :wait(_) => false
  }
}
