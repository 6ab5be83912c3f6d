//! Stands in for the real trucks, machines and mill, a minute at a time. It keeps its own picture of
//! the world, so that it can check each order and tally how the run went.
mod checks;
mod tally;
mod truck;

pub use tally::Tally;
pub use truck::Truck;

use crate::region::{clock, whole_minutes, Incident, DEPOT, WEIGHTS};
use crate::Outcome;
use std::{collections::BTreeMap, time::SystemTime};
use stet_dispatcher::*;
use truck::{Activity, Site};

const SHIFT_MINUTES: u64 = 12 * 60;
const LOAD_TONNES: f64 = (WEIGHTS.full - WEIGHTS.empty) as f64 / 1000.0;
const YARD_AT_START: f64 = 3000.0;
const MILL_TONNES_PER_HOUR: f64 = 400.0;

/// What a truck's driver has to say this minute.
pub enum Radio {
    Silent,
    /// It has reached a junction, or its wait there is over.
    AtJunction,
    /// `turn` is when its order says that a machine will start on it.
    Queueing {
        turn: SystemTime,
    },
    Loaded(StandId),
    Unloaded,
}

pub struct Simulation {
    region: Setup,
    warnings: BTreeMap<RoadId, Warning>,
    broken: Vec<StandId>,
    yard: BTreeMap<AgeClass, f64>,
    /// A truck's id is its index.
    trucks: Vec<Truck>,
    minute: u64,
    tally: Tally,
}

impl Simulation {
    pub fn new(region: Setup, truck_count: u64) -> Simulation {
        // The trucks set out a few minutes apart, and their shift changes are staggered.
        let trucks = (0..truck_count).map(|n| Truck::new(n * 4, SHIFT_MINUTES / 2 + n * 15));
        let yard =
            region.recipe.iter().map(|(&age, &share)| (age, YARD_AT_START * share as f64 / 100.0));
        Simulation {
            warnings: BTreeMap::new(),
            broken: vec![],
            yard: yard.collect(),
            trucks: trucks.collect(),
            minute: 0,
            tally: Tally::default(),
            region,
        }
    }

    pub fn now(&self) -> SystemTime {
        clock(self.minute)
    }

    pub fn truck_ids(&self) -> impl Iterator<Item = TruckId> {
        (0..self.trucks.len() as i64).map(TruckId)
    }

    pub fn truck(&self, id: TruckId) -> &Truck {
        &self.trucks[id.0 as usize]
    }

    /// The yard's wood, in whole tonnes.
    pub fn stock(&self) -> BTreeMap<AgeClass, u32> {
        self.yard.iter().map(|(&age, &tonnes)| (age, tonnes as u32)).collect()
    }

    pub fn into_tally(self) -> Tally {
        self.tally
    }

    /// Sets the clock, and feeds the mill for that minute.
    pub fn begin_minute(&mut self, minute: u64) {
        self.minute = minute;
        let mut is_starved = false;
        for (age, tonnes) in &mut self.yard {
            let wanted = MILL_TONNES_PER_HOUR / 60.0 * self.region.recipe[age] as f64 / 100.0;
            is_starved |= *tonnes < wanted;
            *tonnes -= wanted.min(*tonnes);
        }
        self.tally.starved_minutes += u64::from(is_starved);
    }

    pub fn suffer(&mut self, incident: &Incident) -> Outcome {
        match incident.clone() {
            Incident::Road(id, condition) => {
                self.region.roads.get_mut(&id).ok_or("no such road")?.condition = condition;
            }
            Incident::Warn(id, warning) => {
                self.warnings.insert(id, warning);
            }
            Incident::Lift(id) => {
                self.warnings.remove(&id);
            }
            Incident::Loader(id, status) => {
                self.broken.retain(|stand| *stand != id);
                self.broken.extend((status != LoaderStatus::Working).then_some(id));
            }
            Incident::Recount(id, loads) => {
                self.region.stands.get_mut(&id).ok_or("no such stand")?.loads_left = loads;
            }
        }
        Ok(())
    }

    /// Finishes whatever the truck is due to finish.
    pub fn advance(&mut self, id: TruckId) -> Outcome<Radio> {
        let truck = &mut self.trucks[id.0 as usize];
        Ok(match truck.activity {
            Activity::Until(time) if time <= clock(self.minute) => Radio::AtJunction,
            Activity::Served(Site::Stand(from), until) if until <= self.minute => {
                let stand = self.region.stands.get_mut(&from).ok_or("no such stand")?;
                stand.loads_left = stand.loads_left.checked_sub(1).ok_or("no wood was left")?;
                (truck.cargo, truck.bound_for) = (Some(stand.age_class), None);
                *self.tally.loads_by_stand.entry(from).or_default() += 1;
                Radio::Loaded(from)
            }
            Activity::Served(Site::Mill, until) if until <= self.minute => {
                let age = truck.cargo.take().ok_or("an empty truck was unloaded")?;
                *self.yard.entry(age).or_default() += LOAD_TONNES;
                *self.tally.loads_by_age.entry(age).or_default() += 1;
                Radio::Unloaded
            }
            Activity::Queueing { turn, .. } => {
                self.tally.queue_minutes += 1;
                self.tally.overtime_in_queues += u64::from(self.minute >= truck.shift_ends);
                Radio::Queueing { turn }
            }
            Activity::Until(_) | Activity::Served(..) => Radio::Silent,
        })
    }

    /// Returns the next driver's shift, if the truck is at the depot and the last one is over.
    pub fn relieve_driver(&mut self, id: TruckId) -> Option<Shift> {
        let truck = &mut self.trucks[id.0 as usize];
        if truck.at != DEPOT || self.minute < truck.shift_ends {
            return None;
        }
        let late = if truck.is_parked { 0 } else { self.minute - truck.shift_ends };
        self.tally.shift_changes.push(late);
        truck.shift_ends += SHIFT_MINUTES;
        Some(truck.shift())
    }

    /// Panics if the order breaks a rule.
    pub fn carry_out(&mut self, id: TruckId, order: &Order) -> Outcome {
        let truck = &mut self.trucks[id.0 as usize];
        checks::assert_ends_within_shift(truck, order);
        checks::assert_next_road_is_usable(truck, order, &self.region, &self.warnings, self.minute);
        self.tally.count_order(truck, order);

        // Real trucks run up to three minutes behind the map.
        let delay = (self.minute * 7 + id.0 as u64) % 4;
        truck.follow(order, &self.region, self.minute, delay)
    }

    pub fn start_machines(&mut self) {
        let stands = self.region.stands.iter().filter(|(id, _)| !self.broken.contains(id));
        let sites = stands.map(|(&id, stand)| (Site::Stand(id), stand.loaders, stand.loading_time));
        let mill = (Site::Mill, self.region.mill.cranes, self.region.mill.unloading_time);

        for (site, machines, time) in sites.chain([mill]) {
            let is_served =
                |truck: &&Truck| matches!(truck.activity, Activity::Served(at, _) if at == site);
            let free = usize::from(machines) - self.trucks.iter().filter(is_served).count();
            let mut queue: Vec<(u64, &mut Truck)> = (self.trucks.iter_mut())
                .filter_map(|truck| match truck.activity {
                    Activity::Queueing { site: at, since, .. } if at == site => {
                        Some((since, truck))
                    }
                    _ => None,
                })
                .collect();
            queue.sort_by_key(|(since, _)| *since);
            for (_, truck) in queue.into_iter().take(free) {
                truck.activity = Activity::Served(site, self.minute + whole_minutes(time));
            }
        }
    }
}
