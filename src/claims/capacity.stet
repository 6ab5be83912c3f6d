// The harm that a wrong prediction would do is to count on more machines than there are, or on
// fewer.

import ../queues { Arrival, Machine, Place, Station }
import ../roads { Span }
import ./predictions { after_all, next_turn, turn, usable, usable_from }

// When the truck at `index` in the line is predicted to start.
pub spec fn start_of(
  free: [Moment],
  line: [Arrival],
  index: Int,
  takes: Span,
  now: Moment,
) -> Moment {
  if not (0 <= index < line.size) { return now }
  next_turn(after_all(free, line[..index], takes, now), line[index].not_before)
}

// With n usable machines, a truck's turn never comes before the truck n places ahead of it is done.
pub proof fn never_overbooks(station: Station, line: [Arrival], place: Place, now: Moment) {
  spec free = usable(station, now)
  spec index = line.count(other => other.place <= place) - free.size

  require free.size > 0, index >= 0

  claim turn(station, line, place, now)
    >= start_of(free, line, index, station.takes, now) + station.takes

  fills_machines(free, line, index, free.size, station.takes, now)
}

// Each of the trucks from `index` on keeps one more machine busy until the first of them is done.
proof fn fills_machines(
  free: [Moment],
  line: [Arrival],
  index: Int,
  served: Int,
  takes: Span,
  now: Moment,
) {
  require 0 <= index, 0 <= served <= free.size, index + free.size <= line.size
  require free.size > 0

  spec starts = start_of(free, line, index, takes, now)
  spec later = after_all(free, line[..index + served], takes, now)
  claim later.count(time => time >= starts + takes) >= served
  claim served == 0 or every time in later { time >= starts }

  decreases served

  if served > 0 { fills_machines(free, line, index, served - 1, takes, now) }
}

// If more machines work than there are trucks ahead, and those are all due by the time that this
// one is, it doesn't queue. That holds whatever times the machines' reports had.
pub proof fn wastes_no_machine(station: Station, line: [Arrival], place: Place, now: Moment) {
  spec due = max(place.arrives, now)
  spec ahead = line[..line.count(other => other.place <= place)]

  require ahead.size < station.machines.count(machine => machine.status == :working)
  require every other in ahead { other.not_before <= due }

  claim turn(station, line, place, now) == due

  are_free_by(station.machines, due, now)
  takes_one_each(usable(station, now), ahead, due, station.takes, now)
}

// Every machine that works is free by now.
proof fn are_free_by(machines: [Machine], due: Moment, now: Moment) {
  require now <= due

  claim machines.filter_map(machine => usable_from(machine, now)).count(time => time <= due)
    >= machines.count(machine => machine.status == :working)

  decreases machines.size

  if machines.size > 0 { are_free_by(machines[..machines.size - 1], due, now) }
}

// Each truck that's due by some time takes at most one of the machines that are free by then.
proof fn takes_one_each(free: [Moment], line: [Arrival], due: Moment, takes: Span, now: Moment) {
  require every truck in line { truck.not_before <= due }

  claim after_all(free, line, takes, now).count(time => time <= due)
    >= free.count(time => time <= due) - line.size

  decreases line.size

  if line.size > 0 { takes_one_each(free, line[..line.size - 1], due, takes, now) }
}
