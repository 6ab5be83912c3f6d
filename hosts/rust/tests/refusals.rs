//! What the library's refusals look like from Rust.
mod common;

use common::start;
use dispatch_service::region::{self, clock, minutes, MILL_GATE};
use stet_dispatcher::*;

#[test]
fn a_refusal_has_its_own_type_and_leaves_the_dispatcher_working() {
    let mut dispatcher = start(&region::setup(), 1, clock(600));
    let error = dispatcher.next_order(TruckId(5), MILL_GATE, clock(0)).unwrap_err();
    assert!(matches!(error, stet::Error::Failed(Problem::UnknownTruck(TruckId(5)))));
    assert_eq!(error.to_string(), "there's no truck 5");

    let upside_down = Weights { empty: 70_000, full: 20_000 };
    assert!(matches!(dispatcher.add_truck(TruckId(1), &upside_down), Err(stet::Error::Call(_))));
    assert!(matches!(dispatcher.next_order(TruckId(0), MILL_GATE, clock(0)), Ok(Order::Fetch(_))));
}

#[test]
fn a_setup_that_makes_no_sense_is_refused() {
    let mistakes: [fn(&mut Setup); 3] = [
        |setup| setup.mill.cranes = 0,
        |setup| setup.roads.get_mut(&RoadId(0)).unwrap().empty_time = minutes(-1),
        |setup| *setup.recipe.get_mut(&AgeClass(5)).unwrap() += 1,
    ];
    for mistake in mistakes {
        let mut setup = region::setup();
        mistake(&mut setup);
        let result = Dispatcher::new(&setup, &Policy::default(), clock(0));
        assert!(matches!(result, Err(stet::Error::Call(_))));
    }
}
