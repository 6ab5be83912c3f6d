//! A simulated truck, which does as its orders say.
use crate::region::{clock, whole_minutes, DEPOT, WEIGHTS};
use crate::Outcome;
use std::time::SystemTime;
use stet_dispatcher::*;

#[derive(Clone, Copy, PartialEq)]
pub(super) enum Site {
    Stand(StandId),
    Mill,
}

#[derive(Clone, Copy, PartialEq)]
pub(super) enum Activity {
    /// Driving or waiting, until it's time to ask again.
    Until(SystemTime),
    /// `turn` is when its order says that a machine will start on it.
    Queueing {
        site: Site,
        since: u64,
        turn: SystemTime,
    },
    Served(Site, u64),
}

pub struct Truck {
    /// The junction that it's at, or is driving to.
    pub at: JunctionId,
    pub(super) activity: Activity,
    pub(super) is_parked: bool,
    pub(super) bound_for: Option<StandId>,
    pub(super) cargo: Option<AgeClass>,
    pub(super) shift_ends: u64,
}

impl Truck {
    pub(super) fn new(sets_out: u64, shift_ends: u64) -> Truck {
        Truck {
            at: DEPOT,
            activity: Activity::Until(clock(sets_out)),
            is_parked: true,
            bound_for: None,
            cargo: None,
            shift_ends,
        }
    }

    pub fn shift(&self) -> Shift {
        Shift { home: DEPOT, ends: clock(self.shift_ends) }
    }

    pub fn is_parked_or_queueing(&self) -> bool {
        self.is_parked || matches!(self.activity, Activity::Queueing { .. })
    }

    pub(super) fn weight(&self) -> u32 {
        self.cargo.map_or(WEIGHTS.empty, |_| WEIGHTS.full)
    }

    pub(super) fn minutes_on(&self, road: &Road) -> u64 {
        whole_minutes(self.cargo.map_or(road.empty_time, |_| road.loaded_time))
    }

    /// Drives the order's first road, `delay` minutes slower than the map, or else queues or waits.
    pub(super) fn follow(
        &mut self,
        order: &Order,
        region: &Setup,
        minute: u64,
        delay: u64,
    ) -> Outcome {
        self.bound_for = stand_of(order);
        self.is_parked = matches!(order, Order::Wait(_));
        if let Some(leg) = next_leg(order) {
            let takes = self.minutes_on(&region.roads[&leg.road]) + delay;
            (self.at, self.activity) = (leg.to, Activity::Until(clock(minute + takes)));
            return Ok(());
        }

        match order {
            Order::Fetch(trip) => self.queue(Site::Stand(trip.stand), trip.loading.starts, minute),
            Order::Deliver(way) | Order::GoHomeByMill(way) => {
                self.queue(Site::Mill, way.unloading.starts, minute)
            }
            Order::GoHome(_) => return Err("a truck that's home was sent home".into()),
            Order::Wait(wait) => self.activity = Activity::Until(wait.ask_again_at),
        }
        Ok(())
    }

    /// Joins the queue, or keeps the place that it has there.
    fn queue(&mut self, site: Site, turn: SystemTime, minute: u64) {
        let since = match self.activity {
            Activity::Queueing { site: queue, since, .. } if queue == site => since,
            _ => minute,
        };
        self.activity = Activity::Queueing { site, since, turn };
    }
}

pub(super) fn stand_of(order: &Order) -> Option<StandId> {
    match order {
        Order::Fetch(trip) => Some(trip.stand),
        _ => None,
    }
}

/// The road to drive now. There's none if the truck is at its next stop, or is to wait.
pub(super) fn next_leg(order: &Order) -> Option<&Leg> {
    match order {
        Order::Fetch(trip) => trip.to_stand.legs.first(),
        Order::Deliver(way) | Order::GoHomeByMill(way) => way.to_mill.legs.first(),
        Order::GoHome(route) => route.legs.first(),
        Order::Wait(_) => None,
    }
}
