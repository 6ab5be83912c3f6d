//! Whole runs of the service, which also checks each order against its own roads, stands and shifts.
use dispatch_service::region::{self, clock, minutes, Incident};
use dispatch_service::service::{Service, Tally};
use stet_dispatcher::{LoaderStatus, Policy, StandId};

fn run(policy: Policy, incidents: &[(u64, Incident)]) -> Tally {
    Service::new(region::setup(), &policy, 28).unwrap().run(48, incidents).unwrap()
}

fn delivered(tally: &Tally) -> u64 {
    tally.loads_by_age.values().sum()
}

#[test]
fn the_mill_gets_its_mix_through_a_storm() {
    let tally = run(Policy::default(), &region::storm());
    assert_eq!(tally.starved_minutes, 0);
    assert!(tally.diversions > 0);
    for (age, wanted) in region::setup().recipe {
        let share = tally.loads_by_age[&age] * 100 / delivered(&tally);
        assert!(share.abs_diff(wanted as u64) <= 2, "{share}% of {age:?}");
    }
}

#[test]
fn in_dry_weather_drivers_are_home_on_time_and_trucks_keep_their_stands() {
    let tally = run(Policy::default(), &[]);
    assert!(tally.shift_changes.len() >= 28 * 3);
    assert!(tally.shift_changes.iter().all(|late| *late == 0));
    assert!(tally.diversions < delivered(&tally) / 50);
}

#[test]
fn a_driver_is_not_left_in_the_queue_when_a_repair_overruns() {
    let incidents = [
        (300, Incident::Loader(StandId(13), LoaderStatus::DownUntil(clock(340)))),
        (1200, Incident::Loader(StandId(13), LoaderStatus::Working)),
    ];
    assert_eq!(run(Policy::default(), &incidents).shift_changes.iter().max(), Some(&0));
}

#[test]
fn ignoring_the_queues_or_the_mix_does_worse() {
    let blind_to_queues = run(Policy { queue_weight: 0, ..Policy::default() }, &[]);
    assert!(delivered(&run(Policy::default(), &[])) > delivered(&blind_to_queues) * 6 / 5);

    let blind_to_mix = run(Policy { mix_time_limit: minutes(0), ..Policy::default() }, &[]);
    assert!(blind_to_mix.starved_minutes > 0);
}
