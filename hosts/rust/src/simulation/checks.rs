//! Holds each order against the simulation's own roads and shifts.
use super::truck::{next_leg, Truck};
use crate::region::clock;
use std::collections::BTreeMap;
use stet_dispatcher::*;

pub fn assert_ends_within_shift(truck: &Truck, order: &Order) {
    let delivery = match order {
        Order::Fetch(trip) => &trip.delivery,
        Order::Deliver(delivery) => delivery,
        // A way home may end after the shift, even one by the mill.
        Order::GoHome(_) | Order::GoHomeByMill(_) | Order::Wait(_) => return,
    };
    assert!(delivery.to_home.arrives <= clock(truck.shift_ends));
}

pub fn assert_next_road_is_usable(
    truck: &Truck,
    order: &Order,
    region: &Setup,
    warnings: &BTreeMap<RoadId, Warning>,
    minute: u64,
) {
    let Some(leg) = next_leg(order) else { return };
    let road = &region.roads[&leg.road];
    assert!(bears(&road.condition, truck.weight()));
    if let Some(warning) = warnings.get(&leg.road) {
        let is_off_in_time = clock(minute + truck.minutes_on(road)) <= warning.starts;
        assert!(is_off_in_time || bears(&warning.condition, truck.weight()));
    }
}

fn bears(condition: &Condition, weight: u32) -> bool {
    matches!(condition, Condition::Open(limit) if weight <= *limit)
}
