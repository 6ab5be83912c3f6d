//! One dispatcher, shared by radios on many threads.
mod common;

use common::start;
use dispatch_service::region::{self, clock, MILL_GATE};
use std::{sync::Mutex, thread};
use stet_dispatcher::*;

#[test]
fn radios_on_many_threads_share_out_the_last_loads() {
    let mut setup = region::setup();
    setup.stands.values_mut().for_each(|stand| stand.loads_left = 2);
    let dispatcher = Mutex::new(start(&setup, 20, clock(600)));

    let ask = |id| dispatcher.lock().unwrap().next_order(TruckId(id), MILL_GATE, clock(0)).unwrap();
    let orders: Vec<Order> = thread::scope(|scope| {
        let radios: Vec<_> = (0..20).map(|id| scope.spawn(move || ask(id))).collect();
        radios.into_iter().map(|radio| radio.join().unwrap()).collect()
    });

    for id in setup.stands.keys() {
        let sent =
            orders.iter().filter(|order| matches!(order, Order::Fetch(trip) if trip.stand == *id));
        assert_eq!(sent.count(), 2);
    }
}

#[test]
fn shifts_moved_on_many_threads_free_only_the_loads_of_trips_that_are_cut_short() {
    let setup = region::setup();
    let dispatcher = Mutex::new(start(&setup, 20, clock(6000)));

    let radio = |id: TruckId| {
        let order = dispatcher.lock().unwrap().next_order(id, MILL_GATE, clock(0)).unwrap();
        assert!(matches!(order, Order::Fetch(_)));
        let (ends, to_call) = if id.0 < 5 { (0, vec![id]) } else { (7000, vec![]) };
        assert_eq!(dispatcher.lock().unwrap().move_shift_end(id, clock(ends)).unwrap(), to_call);
    };
    thread::scope(|scope| {
        for id in (0..20).map(TruckId) {
            scope.spawn(move || radio(id));
        }
    });

    let dispatcher = dispatcher.into_inner().unwrap();
    let promised = setup.stands.keys().map(|id| dispatcher.loads(*id).unwrap().promised);
    assert_eq!(promised.reduce(|a, b| a + b), Some(15));
}
