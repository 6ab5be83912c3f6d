use std::time::{Duration, SystemTime};
use stet_dispatcher::*;

fn main() -> Result<(), Box<dyn std::error::Error>> {
    let minutes = |count: u64| Duration::from_secs(count * 60);
    let start = SystemTime::now();

    // One road joins the mill to one stand. You choose all of the ids.
    let (mill_gate, stand_gate, mature) = (JunctionId(1), JunctionId(2), AgeClass(1));
    let road = Road {
        ends: (mill_gate, stand_gate),
        empty_time: minutes(40).into(),
        loaded_time: minutes(55).into(),
        condition: Condition::Open(74_000), // It bears 74,000 kg.
    };
    let stand = Stand {
        junction: stand_gate,
        age_class: mature,
        loads_left: 120,
        loaders: 1,
        loading_time: minutes(25).into(),
    };
    let setup = Setup {
        roads: [(RoadId(1), road)].into(),
        mill: Mill { junction: mill_gate, cranes: 2, unloading_time: minutes(10).into() },
        recipe: [(mature, 100)].into(), // The mill wants 100% mature wood.
        stands: [(StandId(7), stand)].into(),
    };

    let truck = TruckId(1);
    let mut dispatcher = Dispatcher::new(&setup, &Policy::default(), start)?;
    dispatcher.add_truck(truck, &Weights { empty: 22_000, full: 74_000 })?;
    dispatcher.start_shift(truck, &Shift { home: mill_gate, ends: start + minutes(480) })?;

    // The truck asks at the mill, again at the stand, and again once it's loaded.
    show(dispatcher.next_order(truck, mill_gate, start)?);
    show(dispatcher.next_order(truck, stand_gate, start + minutes(40))?);
    dispatcher.report_loaded(truck, StandId(7), 73_500, start + minutes(65))?;
    show(dispatcher.next_order(truck, stand_gate, start + minutes(65))?);
    Ok(())
}

fn show(order: Order) {
    let (task, route, delivery) = match &order {
        Order::Fetch(trip) => {
            (format!("Fetch from stand {}", trip.stand.0), &trip.to_stand, &trip.delivery)
        }
        Order::Deliver(delivery) => ("Deliver".into(), &delivery.to_mill, delivery),
        other => return println!("{other:?}"),
    };
    let away = delivery.to_home.arrives.duration_since(route.leaves).unwrap().as_secs() / 60;
    match route.legs.first() {
        Some(leg) => println!("{task}, home in {away} minutes. Take road {}.", leg.road.0),
        None => println!("{task}, home in {away} minutes. Join the queue."),
    }
}
