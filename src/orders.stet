// What a truck can be told to do.

import ./forest { StandId }
import ./queues { Visit }
import ./roads { Route }

pub type Order =
  // Drive empty to a stand, where a load is now promised to this truck.
  | fetch(Trip)
  // Take the load to the mill.
  | deliver(Delivery)
  // Drive straight to the shift change. If the truck is loaded, the next driver delivers. This is
  // the quickest way, and is given even if it ends after the shift.
  | go_home(Route)
  // Queue and unload at the mill, as for a delivery, and then drive to the shift change. This ends
  // after the shift, but going straight home would end later still, or can't be done.
  | go_home_by_mill(Delivery)
  // Stay at this junction.
  | wait(Wait)

// The part of the order that goes through the mill, if it has one.
pub fn Order.delivery(self) -> read Delivery? {
  match self {
    :fetch(trip) => trip.delivery
    :deliver(delivery) | :go_home_by_mill(delivery) => delivery
    :go_home(_) | :wait(_) => none
  }
}

// `delivery` is the rest of the trip, as it's expected to go.
pub data Trip { stand: StandId, to_stand: Route, loading: Visit, delivery: Delivery }

// `to_home` is only driven if there's no further trip. Its `arrives` is the expected return.
pub data Delivery { to_mill: Route, unloading: Visit, to_home: Route }

pub data Wait { reason: Obstacle, ask_again_at: Moment }

// Why a truck has no trip. If the stands differ, it's the one that's latest in this list.
pub type Obstacle =
  // Every load that's left is promised to another truck.
  | no_wood
  // The stands that have wood have no loader that can be counted on.
  | no_loader
  // Roads that are closed or weak, or are going to be, are in the way, there or back.
  | no_road
  // The driver wouldn't be home by the end of the shift.
  | no_time
  // No road that the truck may use leads to the driver's home, even by way of the mill.
  | no_way_home
