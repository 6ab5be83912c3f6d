//! A made-up region: a paved loop through the mill, and dirt roads out to six stands.
use std::time::{Duration, SystemTime};
use stet_dispatcher::{stet::Micros, *};

pub const MILL_GATE: JunctionId = JunctionId(0);
pub const DEPOT: JunctionId = JunctionId(1);
pub const WEIGHTS: Weights = Weights { empty: 22_000, full: 72_000 };
pub const FIRM: Condition = Condition::Open(74_000);

/// The service's clock, which counts minutes.
pub fn clock(minute: u64) -> SystemTime {
    SystemTime::UNIX_EPOCH + Duration::from_secs(minute * 60)
}

pub fn minutes(count: i64) -> Micros {
    Micros::from_secs(count * 60)
}

pub fn whole_minutes(time: Micros) -> u64 {
    time.0 as u64 / 60_000_000
}

/// A loaded truck takes a third longer.
pub fn road(from: i64, to: i64, empty_minutes: i64, condition: Condition) -> Road {
    Road {
        ends: (JunctionId(from), JunctionId(to)),
        empty_time: minutes(empty_minutes),
        loaded_time: minutes(empty_minutes * 4 / 3),
        condition,
    }
}

pub fn stand(gate: i64, age_class: i64, loads_left: u32) -> Stand {
    Stand {
        junction: JunctionId(gate),
        age_class: AgeClass(age_class),
        loads_left,
        loaders: 1,
        loading_time: minutes(24),
    }
}

pub fn setup() -> Setup {
    let roads = [
        // Roads 0 to 5 are paved.
        road(0, 1, 6, FIRM),
        road(0, 2, 18, FIRM),
        road(2, 3, 24, FIRM),
        road(3, 4, 30, FIRM),
        road(4, 5, 24, FIRM),
        road(5, 0, 21, FIRM),
        // The rest are dirt, and the last has a wooden bridge.
        road(2, 11, 12, FIRM),
        road(2, 12, 21, FIRM),
        road(3, 13, 15, FIRM),
        road(4, 14, 18, FIRM),
        road(4, 15, 27, FIRM),
        road(5, 16, 15, FIRM),
        road(12, 13, 18, FIRM),
        road(16, 15, 21, Condition::Open(30_000)),
    ];

    // Each age class is named by its trees' years.
    let stands =
        [(11, 5, 40), (12, 7, 300), (13, 7, 300), (14, 9, 300), (15, 9, 300), (16, 5, 300)];
    Setup {
        roads: (0..).map(RoadId).zip(roads).collect(),
        mill: Mill { junction: MILL_GATE, cranes: 2, unloading_time: minutes(10) },
        recipe: [(AgeClass(5), 25), (AgeClass(7), 45), (AgeClass(9), 30)].into(),
        stands: stands.map(|(gate, age, loads)| (StandId(gate), stand(gate, age, loads))).into(),
    }
}

/// Something that comes in over the radio.
#[derive(Clone, Debug)]
pub enum Incident {
    Road(RoadId, Condition),
    Warn(RoadId, Warning),
    Lift(RoadId),
    Loader(StandId, LoaderStatus),
    Recount(StandId, u32),
}

/// A road that closes or weakens for a while. There's a warning three hours ahead, which is lifted
/// when the road is firm again.
pub fn closure(id: RoadId, condition: Condition, from: u64, until: u64) -> [(u64, Incident); 4] {
    let warning = Warning { starts: clock(from), condition: condition.clone() };
    [
        (from.saturating_sub(3 * 60), Incident::Warn(id, warning)),
        (from, Incident::Road(id, condition)),
        (until, Incident::Road(id, FIRM)),
        (until, Incident::Lift(id)),
    ]
}

/// A wet spell, with the minute of each incident.
pub fn storm() -> Vec<(u64, Incident)> {
    let mut incidents = vec![
        (300, Incident::Loader(StandId(13), LoaderStatus::DownUntil(clock(420)))),
        (450, Incident::Loader(StandId(13), LoaderStatus::Working)),
        (600, Incident::Recount(StandId(11), 1)),
        (1900, Incident::Loader(StandId(16), LoaderStatus::Down)),
        (2080, Incident::Loader(StandId(16), LoaderStatus::Working)),
    ];
    incidents.extend(closure(RoadId(7), Condition::Closed, 900, 1500));
    incidents.extend(closure(RoadId(9), Condition::Open(40_000), 930, 1260));
    incidents
}
