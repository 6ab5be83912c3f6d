// What each report says about the loaders, the cranes and the yard, as the claims state it. Nothing
// here calls the code that it judges.

import ./fleet { Truck }
import ./forest { AgeClass, Forest, Mill, Site, Stand, StandId }
import ./mix { Yard }
import ./queues { LoaderStatus, Machine }

spec fn are_idle(machines: [Machine], count: Int, now: Moment) -> Bool {
  machines.size == count
    and every machine in machines { machine.status == :working and machine.free_since == now }
}

pub spec fn has_opened_mill(site: Site, mill: Mill, now: Moment) -> Bool {
  site.junction == mill.junction
    and site.station.takes == mill.unloading_time
    and are_idle(site.station.machines, mill.cranes, now)
}

pub spec fn has_opened_stand(forest: Forest, id: StandId, stand: Stand, now: Moment) -> Bool {
  forest.stands.get(id) is some(harvest)
    and harvest.site.junction == stand.junction
    and harvest.age_class == stand.age_class
    and harvest.site.station.takes == stand.loading_time
    and are_idle(harvest.site.station.machines, stand.loaders, now)
}

pub spec fn loaders_at(forest: Forest, id: StandId) -> [Machine] {
  if forest.stands.get(id) is some(harvest) { harvest.site.station.machines } else { [] }
}

pub spec fn keeps_other_stands(before: Forest, after: Forest, id: StandId) -> Bool {
  every other: StandId {
    other == id or identical(after.stands.get(other), before.stands.get(other))
  }
}

// The mill and the stands are where they were, with the same wood and the same time for a truck.
pub spec fn keeps_layout(before: Forest, after: Forest) -> Bool {
  after.mill.junction == before.mill.junction
    and after.mill.station.takes == before.mill.station.takes
    and every id, stand in before.stands {
      after.stands.get(id) is some(same)
        and same.site.junction == stand.site.junction
        and same.site.station.takes == stand.site.station.takes
        and same.age_class == stand.age_class
    }
}

// One machine has the status that was reported. If that's news, it's free from now.
pub spec fn sets_status(
  before: [Machine],
  after: [Machine],
  index: Int,
  status: LoaderStatus,
  now: Moment,
) -> Bool {
  after.size == before.size and every i, machine in before {
    is_news = i == index and machine.status != status
    after[i] == if is_news { Machine { status, free_since: now } } else { machine }
  }
}

// A machine that orders may have counted on from some time can't be counted on until later, if
// ever.
pub spec fn is_set_back(before: Machine, after: Machine) -> Bool {
  due(before) is some(was_due) and not (due(after) is some(is_due) and is_due <= was_due)
}

spec fn due(machine: Machine) -> Moment? {
  match machine.status {
    :working => machine.free_since
    :down_until(repair) => repair
    :down => none
  }
}

// One machine is free from now. If any works, it's the working one that has been busy longest.
pub spec fn frees_one(before: [Machine], after: [Machine], now: Moment) -> Bool {
  any i, freed in before {
    after == before.with_item_at(i, Machine { ..freed, free_since: now })
      and every other in before {
        if other.status == :working {
          freed.status == :working and freed.free_since <= other.free_since
        }
      }
  }
}

pub spec fn kilograms_of(yard: Yard, class: AgeClass) -> Int { yard.stock.get(class) else 0 }

pub spec fn adds_wood(before: Yard, after: Yard, class: AgeClass, kilograms: Int) -> Bool {
  every other: AgeClass {
    kilograms_of(after, other)
      == kilograms_of(before, other) + if other == class { kilograms } else { 0 }
  }
}

// The mill's cranes all work, and it has a use for every stand's wood.
pub spec fn is_in_order(forest: Forest, yard: Yard) -> Bool {
  (every crane in forest.mill.station.machines { crane.status == :working })
    and every _, stand in forest.stands { yard.recipe.has(stand.age_class) }
}

pub spec fn has_its_stand(forest: Forest, truck: Truck) -> Bool {
  if truck.order is some(:fetch(trip)) { forest.stands.has(trip.stand) }
}
