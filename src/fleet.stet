// The trucks, and what each was last told.

import ./orders { Order }
import ./roads { JunctionId, Kilograms, Rig }

pub type TruckId = distinct Int

// A truck's gross weight, without wood and with a full load. Trips are planned for `full`.
pub data Weights { empty: Kilograms, full: Kilograms }
  where empty < full, "a truck weighs more full than empty"

// The driver has to be at `home` by `ends`.
pub data Shift { home: JunctionId, ends: Moment }

pub data Truck { weights: Weights, shift: Shift? = none, order: Order? = none }

pub type Fleet = Map<TruckId, Truck>

pub fn Truck.empty_rig(self) -> Rig { Rig { weight: @weights.empty, is_loaded: false } }
