// Draws random regions. All of the numbers are small, so that ties and trips that only just fit are
// common.

import random { Rng }
import /dispatcher { Setup }
import /src/fleet { Weights }
import /src/forest { AgeClass, Mill, Stand, StandId }
import /src/mix { Recipe }
import /src/policy { Policy }
import /src/roads { Condition, JunctionId, Road, RoadId }

const junction_count = 5

pub fn pick<T: Copy>(edit rng: Rng, choices: [T]) -> T { choices[rng.below(choices.size)] }
pub fn any_junction(edit rng: Rng) -> JunctionId { JunctionId(rng.below(junction_count)) }

// Each limit is some truck's weight, empty or full.
pub fn any_condition(edit rng: Rng) -> Condition {
  if rng.below(12) == 0 { return :closed }
  :open(u32(pick(edit rng, [20, 50, 70, 80, 80, 80, 80, 80]) * 1000))
}

pub fn any_stand(edit rng: Rng) -> Stand {
  Stand {
    junction: any_junction(edit rng),
    age_class: AgeClass(rng.below(3)),
    loads_left: u32(rng.below(8)),
    loaders: u8(pick(edit rng, [1, 1, 2, 3])),
    loading_time: rng.below(12) * 1m,
  }
}

pub fn any_world(edit rng: Rng) -> Setup {
  var roads = Map<RoadId, Road>(), stands = Map<StandId, Stand>()
  for i in 0..junction_count + rng.below(5) {
    roads[RoadId(i)] = Road {
      ends: (JunctionId(i % junction_count), any_junction(edit rng)),
      empty_time: rng.below(6) * 1m,
      loaded_time: rng.below(9) * 1m,
      condition: any_condition(edit rng),
    }
  }

  for i in 0..1 + rng.below(3) { stands[StandId(i)] = any_stand(edit rng) }
  mill = Mill {
    junction: any_junction(edit rng),
    cranes: u8(1 + rng.below(2)),
    unloading_time: rng.below(8) * 1m,
  }

  recipe: Recipe = Map.of_pairs([(AgeClass(0), 20), (AgeClass(1), 30), (AgeClass(2), 50)])
  Setup { roads, mill, recipe, stands }
}

pub fn any_policy(edit rng: Rng) -> Policy {
  Policy {
    queue_weight: u8(rng.below(4)),
    mix_time_per_point: rng.below(4) * 10s,
    mix_time_limit: rng.below(10) * 1m,
    low_yard: u32(rng.below(4) * 50),
    diversion_gain: rng.below(5) * 1m,
    shift_margin: rng.below(4) * 1m,
    ask_again_after: rng.below(4) * 1m,
  }
}

pub fn any_weights(edit rng: Rng) -> Weights {
  Weights {
    empty: u32(pick(edit rng, [20, 20, 25]) * 1000),
    full: u32(pick(edit rng, [50, 70]) * 1000),
  }
}

pub fn any_stock(edit rng: Rng) -> Map<AgeClass, u32> {
  var stock = Map<AgeClass, u32>()
  for class in 0..3 {
    if rng.below(3) > 0 { stock[AgeClass(class)] = u32(rng.below(5) * 25) }
  }

  stock
}
