// Keeps the wood in the yard, and on its way there, close to the mill's mix of ages.

import ./facts { has_its_stand }
import ./fleet { Fleet, TruckId }
import ./forest { AgeClass, Forest }
import ./policy { Policy }

pub type Percent = Int where 1 <= it <= 100
pub type Tonnes = u32

// The share of each age class that the mill wants, by weight.
pub type Recipe = Map<AgeClass, Percent>
  where it.values().sum() == 100, "the shares have to add up to 100"

const kilograms_per_tonne = 1000

// `stock` is in kilograms. It's the last report, and what has been unloaded since.
pub type Yard { pub readonly recipe: Recipe, pub readonly stock: Map<AgeClass, Int> = Map() }

pub fn Yard.new(take recipe: Recipe) -> Yard { Yard { recipe } }

pub fn Yard.set_stock(edit self, stock: Map<AgeClass, Tonnes>) {
  @stock.clear()
  for class, tonnes in stock { @stock[class] = Int(tonnes) * kilograms_per_tonne }
}

pub fn Yard.receive(edit self, class: AgeClass, kilograms: Int) {
  @stock.get_or_insert(class, 0) += kilograms
}

pub fn Yard.is_low(self, policy: Policy) -> Bool {
  @stock.values().sum() < Int(policy.low_yard) * kilograms_per_tonne
}

// Returns the time to add to the cost of fetching each age class, which is negative for one that's
// short. The other trucks' loads count already, or they would all go after the same shortage.
pub fn Yard.handicaps(
  self,
  forest: Forest,
  trucks: Fleet,
  asking: TruckId,
  policy: Policy,
) -> Map<AgeClass, Duration> {
  proved require every _, truck in trucks { has_its_stand(forest, truck) }
  claim every class, _ in @recipe { result.has(class) }

  var supply = copy @stock
  for id, truck in trucks {
    if id == asking { continue }
    (class, kilograms) = truck.wood_coming(forest) else continue
    supply.get_or_insert(class, 0) += kilograms
  }

  total = supply.values().sum()
  var handicaps = Map<AgeClass, Duration>()
  for class, wanted in @recipe {
    handicaps[class] = handicap(supply.get(class) else 0, total, wanted, policy)
  }

  handicaps
}

// Shares are compared in hundredths of a percentage point, so that a single load counts in a large
// yard.
fn handicap(supply: Int, total: Int, wanted: Percent, policy: Policy) -> Duration {
  share = if total == 0 { 0 } else { Int(i128(supply) * 10_000 / total) }
  surplus = share - wanted * 100
  unlimited = policy.mix_time_per_point * surplus / 100
  max(-policy.mix_time_limit, min(unlimited, policy.mix_time_limit))
}
