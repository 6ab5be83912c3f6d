import ./roads { Span }

// How the dispatcher weighs its choices. No setting can make it break a rule.
pub data Policy {
  // How many minutes of driving are worth spending to save one minute of queueing at a stand. A
  // higher weight spreads the trucks over more loaders.
  queue_weight: u8 = 2,
  // How much better another stand has to be before a truck is diverted to it.
  diversion_gain: Span = 15m,
  // The time that a new trip has to leave spare before the shift ends. A trip that's under way may
  // use it up, so that a small delay doesn't turn the truck around.
  shift_margin: Span = 15m,
  // How long a truck with nothing to do waits before it asks again.
  ask_again_after: Span = 5m,
}
