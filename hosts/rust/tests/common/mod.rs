use dispatch_service::region::{clock, DEPOT, WEIGHTS};
use std::time::SystemTime;
use stet_dispatcher::*;

/// Returns a dispatcher whose trucks are numbered from 0, and are all on shift.
pub fn start(setup: &Setup, trucks: i64, shift_ends: SystemTime) -> Dispatcher {
    let mut dispatcher = Dispatcher::new(setup, &Policy::default(), clock(0)).unwrap();
    for id in (0..trucks).map(TruckId) {
        dispatcher.add_truck(id, &WEIGHTS).unwrap();
        dispatcher.start_shift(id, &Shift { home: DEPOT, ends: shift_ends }).unwrap();
    }
    dispatcher
}
