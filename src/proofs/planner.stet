// Why it's enough to try the quickest roads: arriving later never makes a turn come sooner.

part of planner

proof fn later_is_no_sooner(station: Station, line: [Arrival], place: Place, now: Moment) {
  claim every later: Place {
    if place <= later and place.arrives <= later.arrives {
      turn(station, line, place, now) <= turn(station, line, later, now)
    }
  } by {
    if place <= later {
      spec fewer = line.count(other => other.place <= place)
      spec more = line.count(other => other.place <= later)
      longer_line_is_no_sooner(usable(station, now), line, fewer, more, station.takes, now)
    }
  }
}

proof fn longer_line_is_no_sooner(
  free: [Moment],
  line: [Arrival],
  fewer: Int,
  more: Int,
  takes: Span,
  now: Moment,
) {
  require 0 <= fewer <= more <= line.size

  spec before = after_all(free, line[..fewer], takes, now)
  spec after = after_all(free, line[..more], takes, now)
  claim every i in 0..free.size { before[i] <= after[i] }

  decreases more

  if fewer < more {
    longer_line_is_no_sooner(free, line, fewer, more - 1, takes, now)
  }
}
