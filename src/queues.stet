// Predicts the queue at a station, which is a stand's loaders or the mill's cranes. Trucks are
// served in the order that they arrive, each by the first machine that comes free.

import ./claims/predictions { after_all, after_one, next_turn, turn, usable, usable_from }
import ./claims/reports { frees_one, sets_status }
import ./roads { Route, Span }

pub type MachineCount = u8 where it >= 1

pub type LoaderStatus =
  | working
  // Trucks may be sent to meet the repair. Once it's overdue, the loader counts as `down`.
  | down_until(Moment)
  // Nobody knows how long the repair will take.
  | down

// Orders are numbered as they're given, and trucks keep those numbers to settle ties.
pub type Ticket = Int

// A truck's place in a line. Those at the gate come before those on the road, however overdue. Of
// the trucks that arrive together, the lowest ticket goes first.
pub data Place { is_on_road: Bool, arrives: Moment, ticket: Ticket }

Place is Ordered

pub fn Place.at_gate(arrives: Moment, ticket: Ticket) -> Place {
  Place { is_on_road: false, arrives, ticket }
}

pub fn Place.on_road(arrives: Moment, ticket: Ticket) -> Place {
  Place { is_on_road: true, arrives, ticket }
}

// How a truck that's asking would come to a line. By road, its place depends on the route.
pub type Approach = at_gate(Place) | by_road(Ticket)

pub fn Approach.place(self, route: Route) -> Place {
  match self {
    :at_gate(place) => place
    :by_road(ticket) => Place.on_road(route.arrives, ticket)
  }
}

// A truck in a station's line. Its turn doesn't start until `not_before`, which is when it's
// expected or, once it's there, when it last asked from the queue.
pub data Arrival { place: Place, not_before: Moment }

Arrival is Ordered

// A truck's predicted stop. It queues from `arrives` until `starts`, and has to ask for a new order
// if it's still queueing after that.
pub data Visit { arrives: Moment, starts: Moment, ends: Moment }

// `holds_up` is the total time that the visit would cost the trucks that arrive later.
pub data Forecast { visit: Visit, holds_up: Duration }

// The service doesn't report when a machine starts on a truck, so that's worked out from
// `free_since`.
pub data Machine { status: LoaderStatus, free_since: Moment }

pub type Station { pub readonly takes: Span, pub readonly machines: List<Machine> }
  claim @machines.size >= 1

pub fn Station.new(count: MachineCount, takes: Span, now: Moment) -> Station {
  Station { takes, machines: List.filled(count, Machine { status: :working, free_since: now }) }
}

pub fn Station.machine_count(self) -> Size { @machines.size }

pub fn Station.set_status(edit self, index: Size, status: LoaderStatus, now: Moment) {
  require index < @machine_count()
  claim sets_status(old @machines, @machines, index, status, now)

  // Hearing again that a machine works mustn't restart the truck that it's serving.
  if @machines[index].status != status { @machines[index] = Machine { status, free_since: now } }
}

// Records that a truck has been served, by the working machine that has been at it longest.
pub fn Station.finish_truck(edit self, now: Moment) {
  claim frees_one(old @machines, @machines, now)

  index = @machines.find_min_by(machine => (machine.status != :working, machine.free_since))
  if index is some(at) { @machines[at].free_since = now }
}

pub fn Machine.is_overdue(self, now: Moment) -> Bool {
  @status is :down_until(repaired) and repaired < now
}

fn Machine.ready_at(self, now: Moment) -> Moment? {
  claim result == usable_from(self, now)

  match @status {
    // A report that's dated later than now mustn't keep the machine out of use.
    :working => min(@free_since, now)
    :down_until(repaired) if repaired >= now => repaired
    :down_until(_) | :down => none
  }
}

pub fn Station.can_serve(self, now: Moment) -> Bool {
  claim result == (usable(self, now).size > 0)

  @machines.any(machine => machine.ready_at(now) is not none)
}

// Predicts the visit of the truck that has `place`, given the other trucks in order.
pub fn Station.forecast(self, others: [Arrival], place: Place, now: Moment) -> Forecast {
  require @can_serve(now)
  proved require others.is_sorted()
  claim result.visit.arrives == place.arrives
    and result.visit.starts == turn(self, others, place, now)
  claim result.visit.starts >= place.arrives and result.visit.starts >= now
  claim result.visit.ends == result.visit.starts + @takes

  var ready = @machines.filter_map(machine => machine.ready_at(now))
  ahead = others.partition_point(other => other.place <= place)
  prove ahead == others.count(other => other.place <= place)
  for i, other in others[..ahead] {
    invariant ready == after_all(usable(self, now), others[..i], @takes, now)

    _ = @serve(edit ready, other.not_before, now)
  }

  var ready_without = copy ready
  starts = @serve(edit ready, max(place.arrives, now), now)

  var holds_up = 0s
  for other in others[ahead..] {
    holds_up += @serve(edit ready, other.not_before, now)
      - @serve(edit ready_without, other.not_before, now)
  }

  Forecast { visit: Visit { arrives: place.arrives, starts, ends: starts + @takes }, holds_up }
}

// Gives a truck the first machine to be ready, and returns when its turn starts.
fn Station.serve(self, edit ready: [Moment], not_before: Moment, now: Moment) -> Moment {
  claim result == next_turn(old ready, not_before)
  claim ready == after_one(old ready, not_before, @takes, now)

  first = ready.find_min_by(time => time) else panic("a forecast has at least one machine")
  starts = max(ready[first], not_before)

  // No truck behind it starts sooner.
  for edit time in ready { time = max(time, starts) }

  // A truck that should have finished by now but hasn't said so still holds its machine.
  ready[first] = max(starts + @takes, now)
  starts
}
