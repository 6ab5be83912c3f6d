// The harm that a wrong prediction would do is to count on more machines than there are.

import ./predictions { after_all, next_turn, turn, usable }
import ./queues { Arrival, Place, Station }
import ./roads { Span }

// When the truck at `index` in the line is predicted to start.
pub spec fn start_of(
  free: [Moment],
  line: [Arrival],
  index: Int,
  takes: Span,
  now: Moment,
) -> Moment {
  if not (0 <= index < line.size) { return now }
  next_turn(after_all(free, line[..index], takes, now), line[index].not_before)
}

// With n usable machines, a truck's turn never comes before the truck n places ahead of it is done.
pub proof fn never_overbooks(station: Station, line: [Arrival], place: Place, now: Moment) {
  spec free = usable(station, now)
  spec index = line.count(other => other.place <= place) - free.size

  require free.size > 0, index >= 0

  claim turn(station, line, place, now)
    >= start_of(free, line, index, station.takes, now) + station.takes

  fills_machines(free, line, index, free.size, station.takes, now)
}

// Each of the trucks from `index` on keeps one more machine busy until the first of them is done.
proof fn fills_machines(
  free: [Moment],
  line: [Arrival],
  index: Int,
  served: Int,
  takes: Span,
  now: Moment,
) {
  require 0 <= index, 0 <= served <= free.size, index + free.size <= line.size
  require free.size > 0

  spec starts = start_of(free, line, index, takes, now)
  spec later = after_all(free, line[..index + served], takes, now)
  claim later.count(time => time >= starts + takes) >= served
  claim served == 0 or every time in later { time >= starts }

  decreases served

  if served > 0 { fills_machines(free, line, index, served - 1, takes, now) }
}
