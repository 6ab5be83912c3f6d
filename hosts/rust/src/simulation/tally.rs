//! How a run went.
use super::truck::{stand_of, Truck};
use std::collections::BTreeMap;
use stet_dispatcher::*;

#[derive(Debug, Default)]
pub struct Tally {
    pub loads_by_stand: BTreeMap<StandId, u64>,
    pub loads_by_age: BTreeMap<AgeClass, u64>,
    pub queue_minutes: u64,
    /// The minutes that drivers spent queueing after their shifts had ended.
    pub overtime_in_queues: u64,
    pub diversions: u64,
    pub orders_home_by_mill: u64,
    pub waits_with_no_way_home: u64,
    pub starved_minutes: u64,
    /// How late each driver came home, in minutes.
    pub shift_changes: Vec<u64>,
}

impl Tally {
    /// `truck` hasn't followed the order yet.
    pub(super) fn count_order(&mut self, truck: &Truck, order: &Order) {
        self.diversions +=
            u64::from(truck.bound_for.is_some() && truck.bound_for != stand_of(order));
        self.orders_home_by_mill += u64::from(matches!(order, Order::GoHomeByMill(_)));
        self.waits_with_no_way_home +=
            u64::from(matches!(order, Order::Wait(wait) if wait.reason == Obstacle::NoWayHome));
    }
}
