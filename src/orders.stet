// What a truck can be told to do.

import ./roads { Route }

pub type Order =
  // Drive to the shift change. If the truck is loaded, the next driver delivers. This is the
  // quickest way, and is given even if it ends after the shift.
  | go_home(Route)
  // Stay at this junction.
  | wait(Wait)

pub data Wait { reason: Obstacle, ask_again_at: Moment }

// Why a truck has no trip.
pub type Obstacle =
  // Every load that's left is promised to another truck.
  | no_wood
  // No road that the truck may use leads to the driver's home.
  | no_way_home
