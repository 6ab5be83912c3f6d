// A truck between two stands, while the yard hovers at its low mark. Young wood is down road 2, and
// mature wood lies the other way, over roads 11 to 18.
//
//   young --2: 20, 27-- mill --11: 15, 20-- … --18: 15, 20-- mature

import ../dispatcher { Dispatcher }
import ../src/forest { StandId }
import ../src/orders { Trip }
import ../src/roads { JunctionId, RoadId, Warning }
import ./helpers/common {
  ana, at, mature, mill, minute_of, road, shift_until, stand_at, start, stock, young,
}
import ./helpers/town_map { add_spur, gate, stand, town_map }

const far = StandId(2)

data Drive { dispatcher: Dispatcher, junction: JunctionId = mill, minute: Int = 0 }

fn Drive.new() -> Drive {
  var layout = town_map(), end = mill
  layout.roads[RoadId(2)] = road(mill, gate, 20, 27)
  for n in 11..=18 {
    layout.roads[RoadId(n)] = road(end, JunctionId(n), 15, 20)
    end = JunctionId(n)
  }

  layout.stands[far] = stand_at(end, mature)
  layout.recipe = Map.of_pairs([(young, 50), (mature, 50)])
  Drive { dispatcher: start(layout) }
}

// Ana asks, and drives to her next junction. The yard is low in every other half hour.
fn Drive.go_on(edit self) -> Trip {
  @dispatcher.report_yard(stock(if @minute / 30 % 2 == 0 { 510 } else { 490 }, 0))
  :fetch(trip) = @dispatcher.next_order(ana, @junction, at(@minute)) else panic("no trip")
  if trip.to_stand.legs.first() is some(leg) {
    (@junction, @minute) = (leg.to, minute_of(leg.arrives))
  }

  trip
}

// Ana is sent for mature wood, and is turned around at 30.
fn Drive.diverted() -> Drive {
  var drive = Drive()
  for expected in [far, far, stand] { expect drive.go_on().stand == expected }
  drive
}

test "a diverted truck keeps its new stand until it's loaded" {
  var drive = Drive.diverted()
  for _ in 0..3 {
    trip = drive.go_on()
    expect (trip.stand, trip.loading.starts, trip.loading.ends) == (stand, at(80), at(100))
  }

  expect drive.junction == gate
}

test "a truck that's named by a breakdown is diverted once more, and then keeps that stand" {
  var drive = Drive.diverted()
  expect drive.dispatcher.report_loader(stand, 0, :down_until(at(400)), at(45)) == [ana]
  for _ in 0..8 {
    trip = drive.go_on()
    expect (trip.stand, trip.loading.starts, trip.loading.ends) == (far, at(150), at(170))
  }

  expect drive.junction == JunctionId(18)
}

type News = closure | warning | breakdown | recount | new_shift | short_shift

test "a diverted truck is free to change once it's named, or its order is withdrawn" {
  var drive = Drive.diverted()
  _ = drive.go_on()
  edit dispatcher = drive.dispatcher
  closes = Warning { starts: at(0), condition: :closed }

  // Each of these is put right before she asks, so her trip can still be made.
  match each(News.all) {
    :closure => {
      expect dispatcher.report_road(RoadId(2), :closed) == [ana]
      expect dispatcher.report_road(RoadId(2), :open(74_000)) == []
    }
    :warning => {
      expect dispatcher.report_warning(RoadId(2), closes) == [ana]
      expect dispatcher.lift_warning(RoadId(2)) == []
    }
    :breakdown => {
      expect dispatcher.report_loader(stand, 0, :down, at(60)) == [ana]
      expect dispatcher.report_loader(stand, 0, :working, at(60)) == []
    }
    :recount => {
      expect dispatcher.report_loads_left(stand, 0) == [ana]
      expect dispatcher.report_loads_left(stand, 50) == []
    }
    :new_shift => dispatcher.start_shift(ana, shift_until(600))
    :short_shift => {
      expect dispatcher.move_shift_end(ana, at(0)) == [ana]
      expect dispatcher.move_shift_end(ana, at(600)) == []
    }
  }

  expect drive.go_on().stand == far
}

test "news that doesn't name a diverted truck doesn't free it" {
  var drive = Drive.diverted()
  _ = drive.go_on()
  edit dispatcher = drive.dispatcher
  expect dispatcher.report_road(RoadId(2), :open(70_000)) == []
  expect dispatcher.report_warning(RoadId(2), Warning { starts: at(500), condition: :closed }) == []
  expect dispatcher.lift_warning(RoadId(2)) == []
  expect dispatcher.report_loader(far, 0, :down_until(at(61)), at(60)) == []
  expect dispatcher.report_loads_left(stand, 1) == []
  expect dispatcher.move_shift_end(ana, at(700)) == []
  expect drive.go_on().stand == stand
}

test "a diverted truck that's named stays free until it's next diverted" {
  (is_named, ages) = each(
    (true, [young, mature, mature, young, young]),
    (false, [young, mature, mature, mature, mature]),
  )
  var layout = town_map()
  add_spur(edit layout, 3, mature)
  layout.recipe = Map.of_pairs([(young, 50), (mature, 50)])
  var dispatcher = start(layout)
  for i, in_yard in [mature, young, young, mature, young] {
    dispatcher.report_yard(Map.of_pairs([(in_yard, u32(1000))]))
    if i == 2 and is_named {
      expect dispatcher.report_loader(StandId(3), 0, :down_until(at(10)), at(0)) == [ana]
    }

    :fetch(trip) = dispatcher.next_order(ana, mill, at(0)) else panic("no trip")
    expect layout.stands[trip.stand].age_class == ages[i]
  }
}
