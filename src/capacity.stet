// The harm that a wrong prediction would do is to count on more machines than there are.

import ./predictions { after_all, next_turn, turn, usable }
import ./queues { Place, Station }
import ./roads { Span }

// When the truck at `index` in the line is predicted to start.
pub spec fn start_of(
  free: [Moment],
  line: [Place],
  index: Int,
  takes: Span,
  now: Moment,
) -> Moment {
  if not (0 <= index < line.size) { return now }
  next_turn(after_all(free, line[..index], takes, now), line[index].arrives)
}

// With n usable machines, a truck's turn never comes before the truck n places ahead of it is done.
pub proof fn never_overbooks(station: Station, line: [Place], place: Place, now: Moment) {
  spec free = usable(station, now)
  spec index = line.count(other => other <= place) - free.size

  require line.is_sorted(), free.size > 0, index >= 0

  claim turn(station, line, place, now)
    >= start_of(free, line, index, station.takes, now) + station.takes

  fills_machines(free, line, index, free.size, station.takes, now)
}

// Each of the trucks from `index` on keeps one more machine busy until the first of them is done.
proof fn fills_machines(
  free: [Moment],
  line: [Place],
  index: Int,
  served: Int,
  takes: Span,
  now: Moment,
) {
  require line.is_sorted(), 0 <= index, 0 <= served <= free.size, index + free.size <= line.size
  require free.size > 0

  spec starts = start_of(free, line, index, takes, now)
  spec later = after_all(free, line[..index + served], takes, now)
  claim later.count(time => time >= starts + takes) >= served
  claim every time in later { max(time, line[index].arrives) >= starts }

  decreases served

  if served > 0 {
    fills_machines(free, line, index, served - 1, takes, now)
    prove line[index + served - 1].arrives >= line[index].arrives
  }
}
