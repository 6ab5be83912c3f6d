// Names what came up in a random day, so that a test can tell that the days reach every kind of
// answer. Nothing here judges one.

import /src/orders { Obstacle }
import /src/roads { JunctionId }
import ./reference { Choice, Lorry, Plan, Reference }

pub type Outcome =
  | waits(Obstacle)
  | home_at_once
  | home_at_the_last_moment
  | home_by_the_mill
  | just_fits
  | just_too_long
  | queues
  | diverted
  | not_diverted_again
  | keeps_its_place
  | keeps_its_place_on_the_way_home
  | loses_its_promise
  | goes_around_a_warning
  | home_before_a_warning
  | caught_by_a_warning
  | called_for_its_new_end
  | delivery_cut_short
  | fetch_cut_short
  | just_keeps_its_trip

pub const usual_outcomes: List<Outcome> = [
  :waits(:no_wood),
  :waits(:no_loader),
  :waits(:no_road),
  :waits(:no_time),
  :waits(:no_way_home),
  :home_at_once,
  :home_at_the_last_moment,
  :home_by_the_mill,
  :just_fits,
  :just_too_long,
  :queues,
  :diverted,
  :not_diverted_again,
  :keeps_its_place,
  :keeps_its_place_on_the_way_home,
  :loses_its_promise,
]

pub const outcomes_of_warnings: List<Outcome> = [
  :goes_around_a_warning,
  :home_before_a_warning,
  :caught_by_a_warning,
]

pub const outcomes_of_moved_shifts: List<Outcome> = [
  :called_for_its_new_end,
  :delivery_cut_short,
  :fetch_cut_short,
  :just_keeps_its_trip,
]

// `model` is as it was when the truck asked, and `given` is the plan of the order that it got.
pub fn outcomes_of_order(
  model: Reference,
  lorry: Lorry,
  here: JunctionId,
  choice: Choice,
  given: Plan?,
) -> List<Outcome> {
  ends = lorry.shift_ends else panic("it has a driver")
  is_just_too_long = choice.plans.any(plan => model.needs_until(lorry, plan) == ends + 1)
  stays_in_queue = given is some(plan) and lorry.stays_in_queue(plan)
  checks: List<(Outcome, Bool)> = match choice.answer {
    :work(_) => {
      plan = given else panic("work has stops")
      unwarned = Reference { ..model, warnings: Map() }.options(lorry, here).0
      changes_stand = lorry.stand() is some(id) and plan.turns[0].booking.stop != :stand(id)
      [
        (:just_fits, model.needs_until(lorry, plan) == ends),
        (:queues, plan.turns.all(turn => turn.starts > turn.reaches)),
        (:diverted, changes_stand and choice.fitting.size > 1),
        (:not_diverted_again, not model.best(lorry, choice.fitting).has(plan)),
        (:goes_around_a_warning, not unwarned.has(plan)),
        (:keeps_its_place, stays_in_queue),
      ]
    }
    :home_by_mill(_) => [
      (:home_by_the_mill, true),
      (:keeps_its_place_on_the_way_home, stays_in_queue),
    ]
    :home(_, :no_time) => [(:home_at_once, true), (:just_too_long, is_just_too_long)]
    :home(_, _) => [
      (:home_at_the_last_moment, true),
      (:home_before_a_warning, model.home_after_a_wait(lorry, here) is none),
    ]
    :wait(_, reason) => [(:waits(reason), true), (:just_too_long, is_just_too_long)]
  }

  checks.filter(check => check.1).map(check => check.0)
}

// `lorry` is as it was before its shift was moved to end at `ends`.
pub fn outcome_of_move(lorry: Lorry, ends: Int) -> Outcome? {
  if lorry.is_idle() { return :called_for_its_new_end }
  returns = try lorry.returns()
  if returns < ends { return none }
  if returns == ends { return :just_keeps_its_trip }
  if lorry.load is none { :fetch_cut_short } else { :delivery_cut_short }
}
