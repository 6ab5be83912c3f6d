//! Times the calls on a large map. To see the times, run `cargo test -- --nocapture`.
mod common;

use common::start;
use dispatch_service::region::{self, clock, DEPOT};
use std::ops::Range;
use std::time::{Duration, Instant};
use stet_dispatcher::*;

/// A grid of 10,000 junctions, with 200 stands. The mill is in one corner.
fn large_region() -> Setup {
    const SIDE: i64 = 100;
    let across = (0..SIDE * SIDE).filter(|at| at % SIDE != SIDE - 1).map(|at| (at, at + 1));
    let down = (0..SIDE * (SIDE - 1)).map(|at| (at, at + SIDE));
    let roads =
        across.chain(down).map(|(a, b)| region::road(a, b, 1 + (a * 7 + b) % 3, region::FIRM));
    let mut setup = region::setup();
    setup.roads = (0..).map(RoadId).zip(roads).collect();
    setup.stands =
        (0..200).map(|n| (StandId(n), region::stand(n * 49, 5 + n % 3 * 2, 3))).collect();
    setup
}

/// Asks for these trucks' orders, from junctions all over the map. Each has to be a trip.
fn send_out(dispatcher: &mut Dispatcher, trucks: Range<i64>) {
    for id in trucks {
        let order = dispatcher.next_order(TruckId(id), JunctionId(id * 19), clock(0)).unwrap();
        assert!(matches!(order, Order::Fetch(_)));
    }
}

#[test]
fn a_large_region_gives_every_truck_a_trip() {
    let mut dispatcher = start(&large_region(), 500, clock(6000));
    let began = Instant::now();
    send_out(&mut dispatcher, 0..500);
    println!("{:?} for each order", began.elapsed() / 500);
}

#[test]
fn each_trip_in_a_large_region_lasts_while_its_shift_allows() {
    let mut dispatcher = start(&large_region(), 500, clock(6000));
    send_out(&mut dispatcher, 0..500);

    let began = Instant::now();
    for id in (0..500).map(TruckId) {
        assert_eq!(dispatcher.move_shift_end(id, clock(7000)).unwrap(), []);
        assert_eq!(dispatcher.move_shift_end(id, clock(0)).unwrap(), [id]);
    }
    println!("{:?} for each move of a shift's end", began.elapsed() / 1000);
}

#[test]
fn an_order_takes_under_a_second_with_warnings_on_a_tenth_of_a_large_region() {
    let setup = large_region();
    let mut dispatcher = start(&setup, 500, clock(6000));
    send_out(&mut dispatcher, 1..500);

    let warn = |dispatcher: &mut Dispatcher, id: RoadId, minute: u64| {
        let warning = Warning { starts: clock(minute), condition: Condition::Closed };
        dispatcher.report_warning(id, &warning).unwrap();
    };
    // The best of three tries, since the machine may be busy.
    let ask = |dispatcher: &mut Dispatcher| {
        let tries = (0..3).map(|_| {
            let began = Instant::now();
            let order = dispatcher.next_order(TruckId(0), JunctionId(5050), clock(0)).unwrap();
            (began.elapsed(), order)
        });
        let (took, order) = tries.min_by_key(|(took, _)| *took).unwrap();
        println!("{took:?} for an order with warnings");
        assert!(took < Duration::from_secs(1), "{took:?}");
        order
    };

    for id in setup.roads.keys().filter(|id| id.0 % 10 == 5) {
        warn(&mut dispatcher, *id, id.0 as u64 * 37 % 600);
    }
    assert!(matches!(ask(&mut dispatcher), Order::Fetch(_)));

    // Now every stand needs its own search for a way home, and finds none.
    for (id, road) in &setup.roads {
        if road.ends.0 == DEPOT || road.ends.1 == DEPOT {
            warn(&mut dispatcher, *id, 0);
        }
    }
    assert!(
        matches!(ask(&mut dispatcher), Order::Wait(wait) if wait.reason == Obstacle::NoWayHome)
    );
}
