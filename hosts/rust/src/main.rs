//! Runs a fleet through two wet days, and prints how it went.
use dispatch_service::{region, service::Service};
use stet_dispatcher::Policy;

fn main() -> Result<(), Box<dyn std::error::Error>> {
    let setup = region::setup();
    let tally = Service::new(setup.clone(), &Policy::default(), 28)?.run(48, &region::storm())?;

    let delivered: u64 = tally.loads_by_age.values().sum();
    println!("{delivered} loads delivered in 48 hours");
    for (age, loads) in &tally.loads_by_age {
        println!(
            "  {}-year wood: {}% (wanted {}%)",
            age.0,
            loads * 100 / delivered,
            setup.recipe[age]
        );
    }
    for (stand, loads) in &tally.loads_by_stand {
        println!("  stand {}: {loads} loads", stand.0);
    }
    println!("{} minutes of queueing for each load", tally.queue_minutes / delivered);
    println!("{} trucks diverted", tally.diversions);
    println!("{} minutes when the mill lacked an age class", tally.starved_minutes);

    let late = tally.shift_changes.iter().filter(|minutes| **minutes > 0).count();
    let worst = tally.shift_changes.iter().max().unwrap_or(&0);
    println!(
        "{} shift changes, {late} of them late, by at most {worst} minutes",
        tally.shift_changes.len()
    );
    Ok(())
}
