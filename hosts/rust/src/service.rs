//! Plays the radios and the clock. It moves trucks a minute at a time, reports what happens, and
//! does as the dispatcher says. It keeps its own picture of the world, and panics if an order breaks
//! a rule.
use crate::region::{clock, Incident, DEPOT, WEIGHTS};
use std::{collections::BTreeMap, error::Error, time::SystemTime};
use stet_dispatcher::{stet::Micros, *};

type Outcome<T = ()> = Result<T, Box<dyn Error>>;

const SHIFT_MINUTES: u64 = 12 * 60;
const LOAD_TONNES: f64 = (WEIGHTS.full - WEIGHTS.empty) as f64 / 1000.0;
const YARD_AT_START: f64 = 3000.0;
const MILL_TONNES_PER_HOUR: f64 = 400.0;

#[derive(Clone, Copy, PartialEq)]
enum Site {
    Stand(StandId),
    Mill,
}

#[derive(Clone, Copy, PartialEq)]
enum Activity {
    /// Driving or waiting, until it's time to ask again.
    Until(SystemTime),
    /// `turn` is when its order says that a machine will start on it.
    Queueing {
        site: Site,
        since: u64,
        turn: SystemTime,
    },
    Served(Site, u64),
}

struct Truck {
    at: JunctionId,
    activity: Activity,
    is_parked: bool,
    bound_for: Option<StandId>,
    cargo: Option<AgeClass>,
    shift_ends: u64,
}

#[derive(Debug, Default)]
pub struct Tally {
    pub loads_by_stand: BTreeMap<StandId, u64>,
    pub loads_by_age: BTreeMap<AgeClass, u64>,
    pub queue_minutes: u64,
    /// The minutes that drivers spent queueing after their shifts had ended.
    pub overtime_in_queues: u64,
    pub diversions: u64,
    pub orders_home_by_mill: u64,
    pub waits_with_no_way_home: u64,
    pub starved_minutes: u64,
    /// How late each driver came home, in minutes.
    pub shift_changes: Vec<u64>,
}

pub struct Service {
    dispatcher: Dispatcher,
    world: Setup,
    warnings: BTreeMap<RoadId, Warning>,
    broken: Vec<StandId>,
    yard: BTreeMap<AgeClass, f64>,
    trucks: Vec<Truck>,
    minute: u64,
    tally: Tally,
}

impl Service {
    pub fn new(world: Setup, policy: &Policy, truck_count: u64) -> Outcome<Service> {
        let mut dispatcher = Dispatcher::new(&world, policy, clock(0))?;
        let mut trucks = Vec::new();
        for n in 0..truck_count {
            // The trucks set out a few minutes apart, and their shift changes are staggered.
            let (id, shift_ends) = (TruckId(n as i64), SHIFT_MINUTES / 2 + n * 15);
            dispatcher.add_truck(id, &WEIGHTS)?;
            dispatcher.start_shift(id, &Shift { home: DEPOT, ends: clock(shift_ends) })?;
            let activity = Activity::Until(clock(n * 4));
            trucks.push(Truck {
                at: DEPOT,
                activity,
                is_parked: true,
                bound_for: None,
                cargo: None,
                shift_ends,
            });
        }

        let yard = world
            .recipe
            .iter()
            .map(|(&age, &share)| (age, YARD_AT_START * share as f64 / 100.0))
            .collect();
        Ok(Service {
            dispatcher,
            world,
            warnings: BTreeMap::new(),
            broken: vec![],
            yard,
            trucks,
            minute: 0,
            tally: Tally::default(),
        })
    }

    pub fn run(mut self, hours: u64, incidents: &[(u64, Incident)]) -> Outcome<Tally> {
        for minute in 0..hours * 60 {
            self.minute = minute;
            self.feed_mill()?;
            for (_, incident) in incidents.iter().filter(|(when, _)| *when == minute) {
                self.report(incident.clone())?;
            }
            for n in 0..self.trucks.len() {
                self.advance(n)?;
            }
            self.start_machines();
        }
        Ok(self.tally)
    }

    fn feed_mill(&mut self) -> Outcome {
        let mut is_starved = false;
        for (age, tonnes) in &mut self.yard {
            let wanted = MILL_TONNES_PER_HOUR / 60.0 * self.world.recipe[age] as f64 / 100.0;
            is_starved |= *tonnes < wanted;
            *tonnes -= wanted.min(*tonnes);
        }
        self.tally.starved_minutes += u64::from(is_starved);

        if self.minute % 30 == 0 {
            let stock = self.yard.iter().map(|(&age, &tonnes)| (age, tonnes as u32)).collect();
            self.dispatcher.report_yard(&stock)?;
        }
        Ok(())
    }

    fn report(&mut self, incident: Incident) -> Outcome {
        let to_call = match incident {
            Incident::Road(id, condition) => {
                self.world.roads.get_mut(&id).ok_or("no such road")?.condition = condition.clone();
                self.dispatcher.report_road(id, &condition)?
            }
            Incident::Warn(id, warning) => {
                self.warnings.insert(id, warning.clone());
                self.dispatcher.report_warning(id, &warning)?
            }
            Incident::Lift(id) => {
                self.warnings.remove(&id);
                self.dispatcher.lift_warning(id)?
            }
            Incident::Loader(id, status) => {
                self.broken.retain(|stand| *stand != id);
                self.broken.extend((status != LoaderStatus::Working).then_some(id));
                self.dispatcher.report_loader(id, 0, &status, clock(self.minute))?
            }
            Incident::Recount(id, loads) => {
                self.world.stands.get_mut(&id).ok_or("no such stand")?.loads_left = loads;
                self.dispatcher.report_loads_left(id, loads)?
            }
        };
        self.call(to_call)
    }

    /// A truck that's driving or being served will ask anyway before it passes a junction.
    fn call(&mut self, ids: Vec<TruckId>) -> Outcome {
        for n in ids.into_iter().map(|id| id.0 as usize) {
            let truck = &self.trucks[n];
            if truck.is_parked || matches!(truck.activity, Activity::Queueing { .. }) {
                self.ask(n)?;
            }
        }
        Ok(())
    }

    fn advance(&mut self, n: usize) -> Outcome {
        let (id, now) = (TruckId(n as i64), clock(self.minute));
        let truck = &mut self.trucks[n];
        match truck.activity {
            Activity::Until(time) if time <= now => {}
            Activity::Served(Site::Stand(from), until) if until <= self.minute => {
                let stand = self.world.stands.get_mut(&from).ok_or("no such stand")?;
                stand.loads_left = stand.loads_left.checked_sub(1).ok_or("no wood was left")?;
                (truck.cargo, truck.bound_for) = (Some(stand.age_class), None);
                *self.tally.loads_by_stand.entry(from).or_default() += 1;
                let to_call = self.dispatcher.report_loaded(id, from, WEIGHTS.full, now)?;
                self.call(to_call)?;
            }
            Activity::Served(Site::Mill, until) if until <= self.minute => {
                let age = truck.cargo.take().ok_or("an empty truck was unloaded")?;
                *self.yard.entry(age).or_default() += LOAD_TONNES;
                *self.tally.loads_by_age.entry(age).or_default() += 1;
                self.dispatcher.report_unloaded(id, now)?;
            }
            Activity::Queueing { turn, .. } => {
                self.tally.queue_minutes += 1;
                self.tally.overtime_in_queues += u64::from(self.minute >= truck.shift_ends);

                // The dispatcher has no clock, so it can't tell that a turn has failed to come.
                return if turn < now { self.ask(n) } else { Ok(()) };
            }
            _ => return Ok(()),
        }

        let truck = &mut self.trucks[n];
        if truck.at == DEPOT && self.minute >= truck.shift_ends {
            let late = if truck.is_parked { 0 } else { self.minute - truck.shift_ends };
            self.tally.shift_changes.push(late);
            truck.shift_ends += SHIFT_MINUTES;
            self.dispatcher
                .start_shift(id, &Shift { home: DEPOT, ends: clock(truck.shift_ends) })?;
        }
        self.ask(n)
    }

    fn ask(&mut self, n: usize) -> Outcome {
        let truck = &mut self.trucks[n];
        let order = self.dispatcher.next_order(TruckId(n as i64), truck.at, clock(self.minute))?;

        let bound_for = if let Order::Fetch(trip) = &order { Some(trip.stand) } else { None };
        self.tally.diversions +=
            u64::from(truck.bound_for.is_some() && truck.bound_for != bound_for);
        self.tally.orders_home_by_mill += u64::from(matches!(order, Order::GoHomeByMill(_)));
        truck.bound_for = bound_for;
        truck.is_parked = matches!(order, Order::Wait(_));

        let (route, stop, delivery) = match &order {
            Order::Fetch(trip) => {
                let stop = (Site::Stand(trip.stand), trip.loading.starts);
                (&trip.to_stand, Some(stop), Some(&trip.delivery))
            }
            Order::Deliver(delivery) => {
                (&delivery.to_mill, Some((Site::Mill, delivery.unloading.starts)), Some(delivery))
            }
            Order::GoHome(route) => (route, None, None),
            // This is driven like a delivery, but it's a way home, so it may end after the shift.
            Order::GoHomeByMill(way) => {
                (&way.to_mill, Some((Site::Mill, way.unloading.starts)), None)
            }
            Order::Wait(wait) => {
                self.tally.waits_with_no_way_home += u64::from(wait.reason == Obstacle::NoWayHome);
                truck.activity = Activity::Until(wait.ask_again_at);
                return Ok(());
            }
        };
        assert!(delivery.is_none_or(|delivery| delivery.to_home.arrives <= clock(truck.shift_ends)));

        if let Some(leg) = route.legs.first() {
            let road = &self.world.roads[&leg.road];
            let (weight, time) = match truck.cargo {
                Some(_) => (WEIGHTS.full, road.loaded_time),
                None => (WEIGHTS.empty, road.empty_time),
            };
            assert!(bears(&road.condition, weight));
            if let Some(warning) = self.warnings.get(&leg.road) {
                let is_off_in_time = clock(self.minute + whole_minutes(time)) <= warning.starts;
                assert!(is_off_in_time || bears(&warning.condition, weight));
            }

            // Real trucks run up to three minutes behind the map.
            let delay = (self.minute * 7 + n as u64) % 4;
            truck.at = leg.to;
            truck.activity = Activity::Until(clock(self.minute + whole_minutes(time) + delay));
        } else {
            let (site, turn) = stop.ok_or("a truck that's home was sent home")?;
            let since = match truck.activity {
                Activity::Queueing { site: queue, since, .. } if queue == site => since,
                _ => self.minute,
            };
            truck.activity = Activity::Queueing { site, since, turn };
        }
        Ok(())
    }

    fn start_machines(&mut self) {
        let stands = self.world.stands.iter().filter(|(id, _)| !self.broken.contains(id));
        let sites = stands.map(|(&id, stand)| (Site::Stand(id), stand.loaders, stand.loading_time));
        let mill = (Site::Mill, self.world.mill.cranes, self.world.mill.unloading_time);

        for (site, machines, time) in sites.chain([mill]) {
            let is_served =
                |truck: &&Truck| matches!(truck.activity, Activity::Served(at, _) if at == site);
            let free = usize::from(machines) - self.trucks.iter().filter(is_served).count();
            let mut queue: Vec<(u64, &mut Truck)> = (self.trucks.iter_mut())
                .filter_map(|truck| match truck.activity {
                    Activity::Queueing { site: at, since, .. } if at == site => {
                        Some((since, truck))
                    }
                    _ => None,
                })
                .collect();
            queue.sort_by_key(|(since, _)| *since);
            for (_, truck) in queue.into_iter().take(free) {
                truck.activity = Activity::Served(site, self.minute + whole_minutes(time));
            }
        }
    }
}

fn bears(condition: &Condition, weight: u32) -> bool {
    matches!(condition, Condition::Open(limit) if weight <= *limit)
}

fn whole_minutes(time: Micros) -> u64 {
    time.0 as u64 / 60_000_000
}
