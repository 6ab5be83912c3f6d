fn at(minute: Int) -> Moment { Moment.epoch() + minute * 1m }

fn place(minute: Int) -> Place { Place.on_road(at(minute), 0) }

fn arrival(minute: Int) -> Arrival { Arrival { place: place(minute), not_before: at(minute) } }

// Returns the minute when a truck's turn would start.
fn Station.turn(self, others: [Int], arrives: Int, now: Int = 0) -> Int? {
  if not @can_serve(at(now)) { return none }
  forecast = @forecast(others.map(arrival), Place.on_road(at(arrives), 1), at(now))
  (forecast.visit.starts - at(0)) / 1m
}

test "a truck waits for those that arrive before it or with it" {
  station = Station(1, 20m, at(0))
  expect station.turn([], 10) == 10
  expect station.turn([0, 5], 10) == 40
  expect station.turn([10], 10) == 30
  expect station.turn([11], 10) == 10
  expect Station(2, 20m, at(0)).turn([0, 5], 10) == 20
}

test "cutting in is charged with the delay to everyone behind" {
  forecast = Station(1, 20m, at(0)).forecast([15, 40, 200].map(arrival), place(10), at(0))
  expect forecast.holds_up == 15m + 10m
}

test "the truck under the loader started when the last one finished" {
  var station = Station(1, 20m, at(0))
  station.finish_truck(at(30))
  station.set_status(0, :working, at(35))
  expect station.turn([5], 36, now: 36) == 50
}

test "a slow loading holds up the whole queue" {
  expect Station(1, 20m, at(0)).turn([0, 1], 2, now: 90) == 110
}

test "a broken loader is only counted on until its repair is overdue" {
  var station = Station(1, 20m, at(0))
  station.set_status(0, :down_until(at(60)), at(0))
  expect station.turn([5], 10) == 80
  expect station.turn([], 70, now: 61) is none
  station.set_status(0, :down, at(0))
  expect station.turn([], 10) is none
  station.set_status(0, :working, at(100))
  expect station.turn([5], 100, now: 100) == 120
}

test "the other loader carries on alone" {
  var station = Station(2, 20m, at(0))
  station.set_status(0, :down, at(1))
  station.finish_truck(at(10))
  expect station.turn([2, 3], 10, now: 10) == 50
}

type Few = Int where 1 <= it <= 3

test "a forecast agrees with watching the queue minute by minute" (
  machines: Few,
  takes: Few,
  arrivals: List<u8>,
  arrives: u8,
) {
  others = arrivals.map(minute => Int(minute) % 16).sorted()
  mine = Int(arrives) % 16
  var to_serve = others.count(other => other <= mine) + 1, served = 0
  var busy_for = List.filled(machines, 0), minute = 0
  loop {
    arrived = others.count(other => other <= min(minute, mine)) + if minute >= mine { 1 } else { 0 }
    for edit left in busy_for {
      if left == 0 and served < arrived { (left, served) = (takes, served + 1) }
      if left > 0 { left -= 1 }
    }

    if served == to_serve { break }
    minute += 1
  }

  expect Station(u8(machines), takes * 1m, at(0)).turn(others, mine) == minute
}
