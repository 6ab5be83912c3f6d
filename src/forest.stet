// The places that trucks drive between.

import ./queues { MachineCount, Station }
import ./roads { JunctionId, Network, Span }

pub type StandId = distinct Int

// A band of wood ages, such as four to six years, under a number that the service chooses.
pub type AgeClass = distinct Int

// A harvest site. Its loaders are numbered from 0, and `loading_time` is for one loader and one
// truck.
pub data Stand {
  junction: JunctionId,
  age_class: AgeClass,
  loads_left: u32,
  loaders: MachineCount,
  loading_time: Span,
}

// `unloading_time` is for one crane and one truck.
pub data Mill { junction: JunctionId, cranes: MachineCount, unloading_time: Span }

pub data Site { junction: JunctionId, station: Station }

// A stand as it is now.
pub data Harvest { site: Site, age_class: AgeClass, loads_left: u32 }

pub data Forest { network: Network, mill: Site, stands: Map<StandId, Harvest> }

pub fn Stand.open(self, now: Moment) -> Harvest {
  claim result.site.junction == @junction and result.site.station.takes == @loading_time

  site = Site { junction: @junction, station: Station(@loaders, @loading_time, now) }
  Harvest { site, age_class: @age_class, loads_left: @loads_left }
}

pub fn Mill.open(self, now: Moment) -> Site {
  claim result.junction == @junction and result.station.takes == @unloading_time

  Site { junction: @junction, station: Station(@cranes, @unloading_time, now) }
}
