//! What the library's refusals look like from Rust, and how it shares between threads.
use dispatch_service::region::{self, clock, minutes, DEPOT, MILL_GATE, WEIGHTS};
use std::time::{Duration, Instant, SystemTime};
use std::{sync::Mutex, thread};
use stet_dispatcher::*;

fn start(setup: &Setup, trucks: i64, shift_ends: SystemTime) -> Dispatcher {
    let mut dispatcher = Dispatcher::new(setup, &Policy::default(), clock(0)).unwrap();
    for id in (0..trucks).map(TruckId) {
        dispatcher.add_truck(id, &WEIGHTS).unwrap();
        dispatcher.start_shift(id, &Shift { home: DEPOT, ends: shift_ends }).unwrap();
    }
    dispatcher
}

#[test]
fn a_refusal_has_its_own_type_and_leaves_the_dispatcher_working() {
    let mut dispatcher = start(&region::setup(), 1, clock(600));
    let error = dispatcher.next_order(TruckId(5), MILL_GATE, clock(0)).unwrap_err();
    assert!(matches!(error, stet::Error::Failed(Problem::UnknownTruck(TruckId(5)))));
    assert_eq!(error.to_string(), "there's no truck 5");

    let upside_down = Weights { empty: 70_000, full: 20_000 };
    assert!(matches!(dispatcher.add_truck(TruckId(1), &upside_down), Err(stet::Error::Call(_))));
    assert!(matches!(dispatcher.next_order(TruckId(0), MILL_GATE, clock(0)), Ok(Order::Fetch(_))));
}

#[test]
fn a_setup_that_makes_no_sense_is_refused() {
    let mistakes: [fn(&mut Setup); 3] = [
        |setup| setup.mill.cranes = 0,
        |setup| setup.roads.get_mut(&RoadId(0)).unwrap().empty_time = minutes(-1),
        |setup| *setup.recipe.get_mut(&AgeClass(5)).unwrap() += 1,
    ];
    for mistake in mistakes {
        let mut setup = region::setup();
        mistake(&mut setup);
        let result = Dispatcher::new(&setup, &Policy::default(), clock(0));
        assert!(matches!(result, Err(stet::Error::Call(_))));
    }
}

#[test]
fn radios_on_many_threads_share_out_the_last_loads() {
    let mut setup = region::setup();
    setup.stands.values_mut().for_each(|stand| stand.loads_left = 2);
    let dispatcher = Mutex::new(start(&setup, 20, clock(600)));

    let ask = |id| dispatcher.lock().unwrap().next_order(TruckId(id), MILL_GATE, clock(0)).unwrap();
    let orders: Vec<Order> = thread::scope(|scope| {
        let radios: Vec<_> = (0..20).map(|id| scope.spawn(move || ask(id))).collect();
        radios.into_iter().map(|radio| radio.join().unwrap()).collect()
    });

    for id in setup.stands.keys() {
        let sent =
            orders.iter().filter(|order| matches!(order, Order::Fetch(trip) if trip.stand == *id));
        assert_eq!(sent.count(), 2);
    }
}

#[test]
fn shifts_moved_on_many_threads_free_only_the_loads_of_trips_that_are_cut_short() {
    let setup = region::setup();
    let dispatcher = Mutex::new(start(&setup, 20, clock(6000)));

    let radio = |id: TruckId| {
        let order = dispatcher.lock().unwrap().next_order(id, MILL_GATE, clock(0)).unwrap();
        assert!(matches!(order, Order::Fetch(_)));
        let (ends, to_call) = if id.0 < 5 { (0, vec![id]) } else { (7000, vec![]) };
        assert_eq!(dispatcher.lock().unwrap().move_shift_end(id, clock(ends)).unwrap(), to_call);
    };
    thread::scope(|scope| {
        for id in (0..20).map(TruckId) {
            scope.spawn(move || radio(id));
        }
    });

    let dispatcher = dispatcher.into_inner().unwrap();
    let promised = setup.stands.keys().map(|id| dispatcher.loads(*id).unwrap().promised);
    assert_eq!(promised.reduce(|a, b| a + b), Some(15));
}

/// A grid of 10,000 junctions, with 200 stands. The mill is in one corner.
fn large_region() -> Setup {
    const SIDE: i64 = 100;
    let across = (0..SIDE * SIDE).filter(|at| at % SIDE != SIDE - 1).map(|at| (at, at + 1));
    let down = (0..SIDE * (SIDE - 1)).map(|at| (at, at + SIDE));
    let roads =
        across.chain(down).map(|(a, b)| region::road(a, b, 1 + (a * 7 + b) % 3, region::FIRM));
    let mut setup = region::setup();
    setup.roads = (0..).map(RoadId).zip(roads).collect();
    setup.stands =
        (0..200).map(|n| (StandId(n), region::stand(n * 49, 5 + n % 3 * 2, 3))).collect();
    setup
}

#[test]
fn a_large_region_gives_every_truck_a_trip_that_lasts_while_its_shift_allows() {
    let mut dispatcher = start(&large_region(), 500, clock(6000));
    let began = Instant::now();
    for id in 0..500 {
        let order = dispatcher.next_order(TruckId(id), JunctionId(id * 19), clock(0)).unwrap();
        assert!(matches!(order, Order::Fetch(_)));
    }
    println!("{:?} for each order", began.elapsed() / 500);

    let began = Instant::now();
    for id in (0..500).map(TruckId) {
        assert_eq!(dispatcher.move_shift_end(id, clock(7000)).unwrap(), []);
        assert_eq!(dispatcher.move_shift_end(id, clock(0)).unwrap(), [id]);
    }
    println!("{:?} for each move of a shift's end", began.elapsed() / 1000);
}

#[test]
fn an_order_takes_under_a_second_with_warnings_on_a_tenth_of_a_large_region() {
    let setup = large_region();
    let mut dispatcher = start(&setup, 500, clock(6000));
    for id in 1..500 {
        dispatcher.next_order(TruckId(id), JunctionId(id * 19), clock(0)).unwrap();
    }

    let warn = |dispatcher: &mut Dispatcher, id: RoadId, minute: u64| {
        let warning = Warning { starts: clock(minute), condition: Condition::Closed };
        dispatcher.report_warning(id, &warning).unwrap();
    };
    // The best of three tries, since the machine may be busy.
    let ask = |dispatcher: &mut Dispatcher| {
        let tries = (0..3).map(|_| {
            let began = Instant::now();
            let order = dispatcher.next_order(TruckId(0), JunctionId(5050), clock(0)).unwrap();
            (began.elapsed(), order)
        });
        let (took, order) = tries.min_by_key(|(took, _)| *took).unwrap();
        println!("{took:?} for an order with warnings");
        assert!(took < Duration::from_secs(1), "{took:?}");
        order
    };

    for id in setup.roads.keys().filter(|id| id.0 % 10 == 5) {
        warn(&mut dispatcher, *id, id.0 as u64 * 37 % 600);
    }
    assert!(matches!(ask(&mut dispatcher), Order::Fetch(_)));

    // This is the slowest case. Every stand needs its own search for a way home, and finds none.
    for (id, road) in &setup.roads {
        if road.ends.0 == DEPOT || road.ends.1 == DEPOT {
            warn(&mut dispatcher, *id, 0);
        }
    }
    assert!(
        matches!(ask(&mut dispatcher), Order::Wait(wait) if wait.reason == Obstacle::NoWayHome)
    );
}
