// Keeps the wood in the yard, and on its way there, close to the mill's mix of ages.

import ./claims/state { has_its_stand }
import ./fleet { Fleet, TruckId }
import ./forest { AgeClass, Forest }
import ./policy { Policy }

pub type Percent = Int where 1 <= it <= 100
pub type Tonnes = u32

// The share of each age class that the mill wants, by weight.
pub type Recipe = Map<AgeClass, Percent>
  where it.values().sum() == 100, "the shares have to add up to 100"

const kilograms_per_tonne = 1000

// An age class is running out once it has less than this percentage of its own share.
const running_out_below = 90

// `stock` is in kilograms. It's the last report, and what has been unloaded since.
pub type Yard { pub readonly recipe: Recipe, pub readonly stock: Map<AgeClass, Int> = Map() }

pub fn Yard.new(take recipe: Recipe) -> Yard { Yard { recipe } }

pub fn Yard.set_stock(edit self, stock: Map<AgeClass, Tonnes>) {
  @stock.clear()
  for class, tonnes in stock { @stock[class] = Int(tonnes) * kilograms_per_tonne }
}

pub fn Yard.receive(edit self, class: AgeClass, kilograms: Int) {
  @stock.get_or_insert(class, 0) += kilograms
}

pub fn Yard.is_low(self, policy: Policy) -> Bool {
  @stock.values().sum() < Int(policy.low_yard) * kilograms_per_tonne
}

// How much an age class is wanted. `handicap` is the time to add to the cost of fetching it, which
// is negative if it's short. If it's running out, it comes before the others, so long as it costs
// at most `detour` more than the truck's cheapest trip.
pub data Need { handicap: Duration, detour: Duration? }

// Where a trip ranks among a truck's choices. The lowest is the best, so any trip that's urgent
// comes before all that can wait.
pub data Rank { can_wait: Bool, cost: Duration }

Rank is Ordered

pub fn Need.rank(self, cost: Duration, lowest_cost: Duration) -> Rank {
  if @detour is some(detour) and cost - detour <= lowest_cost {
    Rank { can_wait: false, cost: cost - detour }
  } else {
    Rank { can_wait: true, cost: cost + @handicap }
  }
}

// The other trucks' loads count already, or they would all go after the same shortage.
pub fn Yard.needs(
  self,
  forest: Forest,
  trucks: Fleet,
  asking: TruckId,
  policy: Policy,
) -> Map<AgeClass, Need> {
  proved require every _, truck in trucks { has_its_stand(forest, truck) }
  claim every class, _ in @recipe { result.has(class) }

  var supply = copy @stock
  for id, truck in trucks {
    if id == asking { continue }
    (class, kilograms) = truck.wood_coming(forest) else continue
    supply.get_or_insert(class, 0) += kilograms
  }

  total = supply.values().sum()
  var needs = Map<AgeClass, Need>()
  for class, wanted in @recipe {
    needs[class] = need(supply.get(class) else 0, total, wanted, policy)
  }

  needs
}

// Shares are compared in hundredths of a percentage point, so that a single load counts in a large
// yard.
fn need(supply: Int, total: Int, wanted: Percent, policy: Policy) -> Need {
  Policy { mix_time_per_point, mix_time_limit, .. } = policy
  share = if total == 0 { 0 } else { Int(i128(supply) * 10_000 / total) }
  surplus = share - wanted * 100
  handicap = max(-mix_time_limit, min(mix_time_per_point * surplus / 100, mix_time_limit))

  // A small share can't be many points short, so this is measured against the share itself.
  lacks = running_out_below * 100 - share * 100 / wanted
  detour = min(mix_time_per_point * lacks / 100, mix_time_limit * 2)
  Need { handicap, detour: if detour > 0s { detour } else { none } }
}
