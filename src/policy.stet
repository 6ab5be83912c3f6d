import ./mix { Tonnes }
import ./roads { Span }

// How the dispatcher weighs its choices. No setting can make it break a rule.
pub data Policy {
  // How many minutes of driving are worth spending to save one minute of queueing at a stand. A
  // higher weight spreads the trucks over more loaders.
  queue_weight: u8 = 2,
  // The driving that it's worth to fetch an age class, for each percentage point that it's short.
  // One that's in surplus is avoided at the same rate. One that's running out is worth this for
  // each percent of its own share that it lacks, beyond the first ten.
  mix_time_per_point: Span = 20m,
  // The most that the mix counts for or against a stand, so that a shortage can't draw the whole
  // fleet into one queue. No trip is longer for the mix than by twice this, which is what an age
  // class is worth once it has run out.
  mix_time_limit: Span = 180m,
  // With less than this in the yard, the mill is at risk of stopping. Each truck then fetches
  // whichever wood it can deliver soonest, allowing for the trucks that it would hold up.
  low_yard: Tonnes = 500,
  // How much better another stand has to be before a truck is diverted to it. The truck then keeps
  // that one.
  diversion_gain: Span = 15m,
  // The time that a new trip has to leave spare before the shift ends, and before each warning that
  // bars it from a road. A trip that's under way, or a delivery, may use it up, so that a small
  // delay doesn't turn the truck around. Before a warning it only does so if it has to.
  shift_margin: Span = 15m,
  // How long a truck with nothing to do waits before it asks again.
  ask_again_after: Span = 5m,
}
