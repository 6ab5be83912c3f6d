//! The least that a service has to do to get an order.
use std::time::{Duration, SystemTime};
use stet_dispatcher::*;

fn main() -> Result<(), Box<dyn std::error::Error>> {
    let minutes = |count: u64| Duration::from_secs(count * 60);
    let (mill_gate, stand_gate, mature) = (JunctionId(1), JunctionId(2), AgeClass(1));
    let road = Road {
        ends: (mill_gate, stand_gate),
        empty_time: minutes(40).into(),
        loaded_time: minutes(55).into(),
        condition: Condition::Open(74_000),
    };
    let stand = Stand {
        junction: stand_gate,
        age_class: mature,
        loads_left: 120,
        loaders: 1,
        loading_time: minutes(25).into(),
    };
    let setup = Setup {
        roads: [(RoadId(1), road)].into(),
        mill: Mill { junction: mill_gate, cranes: 2, unloading_time: minutes(10).into() },
        recipe: [(mature, 100)].into(),
        stands: [(StandId(7), stand)].into(),
    };

    let (truck, now) = (TruckId(1), SystemTime::now());
    let mut dispatcher = Dispatcher::new(&setup, &Policy::default(), now)?;
    dispatcher.add_truck(truck, &Weights { empty: 22_000, full: 74_000 })?;
    dispatcher.start_shift(truck, &Shift { home: mill_gate, ends: now + minutes(480) })?;

    match dispatcher.next_order(truck, mill_gate, now)? {
        Order::Fetch(trip) => {
            let away = trip.delivery.to_home.arrives.duration_since(trip.to_stand.leaves)?;
            println!("Fetch from stand {}, home in {} minutes", trip.stand.0, away.as_secs() / 60);
        }
        other => println!("{other:?}"),
    }
    Ok(())
}
