// The trucks, and what each was last told.

import ./forest { StandId }
import ./orders { Order }
import ./roads { JunctionId, Kilograms, Rig }

pub type TruckId = distinct Int

// A truck's gross weight, without wood and with a full load. Trips are planned for `full`.
pub data Weights { empty: Kilograms, full: Kilograms }
  where empty < full, "a truck weighs more full than empty"

// The driver has to be at `home` by `ends`.
pub data Shift { home: JunctionId, ends: Moment }

pub data Truck { weights: Weights, shift: Shift? = none, order: Order? = none }

pub type Fleet = Map<TruckId, Truck>

pub fn Truck.empty_rig(self) -> Rig { Rig { weight: @weights.empty, is_loaded: false } }

pub fn Truck.full_rig(self) -> Rig { Rig { weight: @weights.full, is_loaded: true } }

// A promise is nothing more than an order to fetch, so replacing the order frees the load.
pub fn Truck.is_bound_for(self, stand: StandId) -> Bool {
  @order is some(:fetch(trip)) and trip.stand == stand
}

pub fn promised_loads(trucks: Fleet, stand: StandId) -> Size {
  trucks.count((_, truck) => truck.is_bound_for(stand))
}
