//! Whole runs of the service. Its simulation also checks each order against its own roads and shifts.
use dispatch_service::region::{self, clock, minutes, Incident};
use dispatch_service::{service::Service, simulation::Tally};
use stet_dispatcher::{
    AgeClass, Condition, JunctionId, LoaderStatus, Policy, RoadId, Setup, StandId,
};

fn run(policy: Policy, incidents: &[(u64, Incident)]) -> Tally {
    Service::new(region::setup(), &policy, 28).unwrap().run(48, incidents).unwrap()
}

fn delivered(tally: &Tally) -> u64 {
    tally.loads_by_age.values().sum()
}

#[test]
fn the_mill_gets_its_mix_through_a_storm() {
    let tally = run(Policy::default(), &region::storm());
    assert_eq!(tally.starved_minutes, 0);
    assert!(tally.diversions > 0);
    for (age, wanted) in region::setup().recipe {
        let share = tally.loads_by_age[&age] * 100 / delivered(&tally);
        assert!(share.abs_diff(wanted as u64) <= 2, "{share}% of {age:?}");
    }
}

#[test]
fn in_dry_weather_drivers_are_home_on_time_and_trucks_keep_their_stands() {
    let tally = run(Policy::default(), &[]);
    assert!(tally.shift_changes.len() >= 28 * 3);
    assert!(tally.shift_changes.iter().all(|late| *late == 0));
    assert!(tally.diversions < delivered(&tally) / 50);
}

#[test]
fn every_driver_gets_home_when_the_road_to_the_depot_only_bears_empty_trucks() {
    // With no margin, the trucks' small delays often make one too late to deliver.
    let policy = Policy { shift_margin: minutes(0), ..Policy::default() };
    let tally = run(policy, &[(0, Incident::Road(RoadId(0), Condition::Open(30_000)))]);
    assert!(tally.orders_home_by_mill > 0);
    assert_eq!(tally.shift_changes.len(), run(policy, &[]).shift_changes.len());
    assert!(tally.shift_changes.iter().all(|late| *late <= 5));
}

#[test]
fn a_driver_is_not_left_in_the_queue_when_a_repair_overruns() {
    let incidents = [
        (300, Incident::Loader(StandId(13), LoaderStatus::DownUntil(clock(340)))),
        (1200, Incident::Loader(StandId(13), LoaderStatus::Working)),
    ];
    assert_eq!(run(Policy::default(), &incidents).shift_changes.iter().max(), Some(&0));
}

/// Returns a source of numbers below a limit, which the seed repeats.
fn dice(mut seed: u64) -> impl FnMut(u64) -> u64 {
    move |limit| {
        seed = seed.wrapping_mul(6364136223846793005).wrapping_add(1442695040888963407);
        (seed >> 33) % limit
    }
}

/// Each stand's loader breaks down once. Its repair is early or late, and may outlast the run.
fn breakdowns(seed: u64) -> Vec<(u64, Incident)> {
    let mut below = dice(seed);
    let mut incidents = Vec::new();
    for stand in region::setup().stands.into_keys() {
        let breaks = below(48 * 60);
        let status = match below(4) {
            0 => LoaderStatus::Down,
            _ => LoaderStatus::DownUntil(clock(breaks + below(120))),
        };
        let longest = [120, 24 * 60][below(2) as usize];
        incidents.push((breaks, Incident::Loader(stand, status)));
        incidents.push((breaks + below(longest), Incident::Loader(stand, LoaderStatus::Working)));
    }
    incidents
}

#[test]
fn whatever_the_loaders_do_no_driver_is_still_queueing_when_the_shift_ends() {
    let kept = |seed: &u64| run(Policy::default(), &breakdowns(*seed)).overtime_in_queues > 0;
    assert_eq!((0..40).filter(kept).collect::<Vec<_>>(), []);
}

/// Each dirt road closes or weakens once, for up to twelve hours.
fn rain(seed: u64) -> Vec<(u64, Incident)> {
    let mut below = dice(seed);
    let closures = (6..=12).flat_map(|road| {
        let condition = if below(3) == 0 { Condition::Open(40_000) } else { Condition::Closed };
        let from = 180 + below(36 * 60);
        region::closure(RoadId(road), condition, from, from + 60 + below(11 * 60))
    });
    closures.collect()
}

#[test]
fn rain_only_cuts_drivers_off_from_home_when_there_is_no_warning() {
    for seed in 0..20 {
        let mut incidents = rain(seed);
        let warned = run(Policy::default(), &incidents);
        assert_eq!(warned.waits_with_no_way_home, 0, "seed {seed}");
        // A driver who leaves at the last moment is still delayed on the road.
        assert!(warned.shift_changes.iter().all(|late| *late <= 5), "seed {seed}");

        incidents.retain(|(_, incident)| matches!(incident, Incident::Road(..)));
        assert!(run(Policy::default(), &incidents).waits_with_no_way_home > 0, "seed {seed}");
    }
}

/// The region, with each stand of one age class at the end of a further road.
fn with_distant(age: AgeClass, further: i64) -> Setup {
    let mut setup = region::setup();
    for (id, stand) in setup.stands.iter_mut().filter(|(_, stand)| stand.age_class == age) {
        let gate = 100 + id.0;
        let road = region::road(stand.junction.0, gate, further, region::FIRM);
        setup.roads.insert(RoadId(gate), road);
        stand.junction = JunctionId(gate);
    }
    setup
}

#[test]
fn the_default_limit_on_the_mix_starves_no_age_class_that_is_up_to_90_minutes_further_out() {
    // The first shifts are too short for the longest trips, which no policy can help.
    let unlimited = Policy { mix_time_limit: minutes(100_000), ..Policy::default() };
    let mut harmed = Vec::new();
    for age in region::setup().recipe.into_keys() {
        for further in (15..=90).step_by(15) {
            let starved = |policy: &Policy| {
                let service = Service::new(with_distant(age, further), policy, 40).unwrap();
                service.run(48, &[]).unwrap().starved_minutes
            };
            if starved(&Policy::default()) > starved(&unlimited) {
                harmed.push((age.0, further));
            }
        }
    }
    assert_eq!(harmed, []);
}

/// A dry run of 28 trucks for this recipe of 5, 7 and 9-year wood, with the last further out.
fn run_with_distant_nines(shares: [i64; 3], further: i64) -> Tally {
    let mut setup = with_distant(AgeClass(9), further);
    setup.recipe = [5, 7, 9].map(AgeClass).into_iter().zip(shares).collect();
    setup.stands.values_mut().for_each(|stand| stand.loads_left = 3000);
    Service::new(setup, &Policy::default(), 28).unwrap().run(48, &[]).unwrap()
}

#[test]
fn an_age_class_with_a_tenth_of_the_recipe_is_fetched_from_90_minutes_further_out() {
    let tally = run_with_distant_nines([45, 45, 10], 90);
    assert!(tally.loads_by_age[&AgeClass(9)] * 100 >= delivered(&tally) * 7, "{tally:?}");
    assert!(tally.starved_minutes < 120, "{tally:?}");
}

#[test]
fn however_small_its_share_an_age_class_is_fetched_in_time() {
    let mut harmed = Vec::new();
    for share in [1, 2, 3, 5, 7, 10] {
        // The furthest trip takes nearly as long as the first stock lasts, and no load is on its way.
        for (further, allowed) in [(30, 0), (60, 0), (90, 119)] {
            let starved = run_with_distant_nines([45, 55 - share, share], further).starved_minutes;
            if starved > allowed {
                harmed.push((share, further, starved));
            }
        }
    }
    assert_eq!(harmed, []);
}

#[test]
fn in_dry_weather_the_mill_gets_415_loads_and_never_lacks_an_age() {
    let tally = run(Policy::default(), &[]);
    assert!(delivered(&tally) >= 415, "{tally:?}");
    assert_eq!(tally.starved_minutes, 0);
}

#[test]
fn ignoring_the_queues_or_the_mix_does_worse() {
    let blind_to_queues = run(Policy { queue_weight: 0, ..Policy::default() }, &[]);
    assert!(delivered(&run(Policy::default(), &[])) > delivered(&blind_to_queues) * 6 / 5);

    let blind_to_mix = run(Policy { mix_time_limit: minutes(0), ..Policy::default() }, &[]);
    assert!(blind_to_mix.starved_minutes > 0);
}
