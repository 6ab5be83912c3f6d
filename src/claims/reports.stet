// What each report changes, and what it leaves alone: first in the stands and the mill, then in
// their machines, the roads, the yard and the trucks. Nothing here calls the code that it judges.

import ../fleet { Fleet, Truck, TruckId }
import ../forest { AgeClass, Forest, Mill, Site, Stand, StandId }
import ../mix { Yard }
import ../queues { LoaderStatus, Machine }
import ../roads { Network, RoadId, Warning }
import ./promises { loads_at }

spec fn are_idle(machines: [Machine], count: Int, now: Moment) -> Bool {
  machines.size == count
    and every machine in machines { machine.status == :working and machine.free_since == now }
}

pub spec fn has_opened_mill(site: Site, mill: Mill, now: Moment) -> Bool {
  site.junction == mill.junction
    and site.station.takes == mill.unloading_time
    and are_idle(site.station.machines, mill.cranes, now)
}

pub spec fn has_opened_stand(forest: Forest, id: StandId, stand: Stand, now: Moment) -> Bool {
  forest.stands.get(id) is some(harvest)
    and harvest.site.junction == stand.junction
    and harvest.age_class == stand.age_class
    and harvest.site.station.takes == stand.loading_time
    and are_idle(harvest.site.station.machines, stand.loaders, now)
}

// The mill and the stands are where they were, with the same wood and the same time for a truck.
pub spec fn keeps_layout(before: Forest, after: Forest) -> Bool {
  after.mill.junction == before.mill.junction
    and after.mill.station.takes == before.mill.station.takes
    and every id, stand in before.stands {
      after.stands.get(id) is some(same)
        and same.site.junction == stand.site.junction
        and same.site.station.takes == stand.site.station.takes
        and same.age_class == stand.age_class
    }
}

pub spec fn keeps_other_stands(before: Forest, after: Forest, id: StandId) -> Bool {
  every other: StandId {
    other == id or identical(after.stands.get(other), before.stands.get(other))
  }
}

// One stand now has this many loads, and the others have what they had.
pub spec fn sets_loads(before: Forest, after: Forest, stand: StandId, loads: Int) -> Bool {
  every other: StandId {
    loads_at(after, other) == if other == stand { loads } else { loads_at(before, other) }
  }
}

pub spec fn loaders_at(forest: Forest, id: StandId) -> [Machine] {
  if forest.stands.get(id) is some(harvest) { harvest.site.station.machines } else { [] }
}

// One machine has the status that was reported. If that's news, it's free from now.
pub spec fn sets_status(
  before: [Machine],
  after: [Machine],
  index: Int,
  status: LoaderStatus,
  now: Moment,
) -> Bool {
  after.size == before.size and every i, machine in before {
    is_news = i == index and machine.status != status
    after[i] == if is_news { Machine { status, free_since: now } } else { machine }
  }
}

// A machine that orders may have counted on from some time can't be counted on until later, if
// ever.
pub spec fn is_set_back(before: Machine, after: Machine) -> Bool {
  due(before) is some(was_due) and not (due(after) is some(is_due) and is_due <= was_due)
}

spec fn due(machine: Machine) -> Moment? {
  match machine.status {
    :working => machine.free_since
    :down_until(repair) => repair
    :down => none
  }
}

// One machine is free from now. If any works, it's the working one that has been busy longest.
pub spec fn frees_one(before: [Machine], after: [Machine], now: Moment) -> Bool {
  any i, freed in before {
    after == before.with_item_at(i, Machine { ..freed, free_since: now })
      and every other in before {
        if other.status == :working {
          freed.status == :working and freed.free_since <= other.free_since
        }
      }
  }
}

// One road now has this warning, or none, and the others have what they had.
pub spec fn sets_warning(before: Network, after: Network, id: RoadId, warning: Warning?) -> Bool {
  every other: RoadId {
    after.warnings.get(other) == if other == id { warning } else { before.warnings.get(other) }
  }
}

pub spec fn kilograms_of(yard: Yard, class: AgeClass) -> Int { yard.stock.get(class) else 0 }

pub spec fn adds_wood(before: Yard, after: Yard, class: AgeClass, kilograms: Int) -> Bool {
  every other: AgeClass {
    kilograms_of(after, other)
      == kilograms_of(before, other) + if other == class { kilograms } else { 0 }
  }
}

// No other truck has changed.
pub spec fn keeps_others(before: Fleet, after: Fleet, id: TruckId) -> Bool {
  every other: TruckId { other == id or after.get(other) == before.get(other) }
}

// The listed trucks may be diverted again, and nothing else has changed.
pub spec fn only_frees(before: Fleet, after: Fleet, listed: [TruckId]) -> Bool {
  every id: TruckId {
    if listed.has(id) {
      before.get(id) is some(truck) and after.get(id) == Truck { ..truck, is_diverted: false }
    } else {
      after.get(id) == before.get(id)
    }
  }
}

// The truck has no order, and holds nothing by the one that it had.
pub spec fn without_order(truck: Truck) -> Truck {
  Truck { weights: truck.weights, shift: truck.shift, cargo: truck.cargo }
}

// The listed trucks have lost their orders, and nothing else has changed.
pub spec fn only_withdraws(before: Fleet, after: Fleet, listed: [TruckId]) -> Bool {
  every id: TruckId {
    if listed.has(id) {
      before.get(id) is some(truck) and after.get(id) == without_order(truck)
    } else {
      after.get(id) == before.get(id)
    }
  }
}
