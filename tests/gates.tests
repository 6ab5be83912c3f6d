// Checks the turns that orders predict at one gate, the near stand's or the mill's, against what
// anyone who stood there would know. Nothing here works out a queue.

import random
import ../dispatcher { Dispatcher }
import ../src/fleet { TruckId }
import ../src/queues { Visit }
import ../src/roads { JunctionId }
import ./helpers/common { at, mill, shift_until, weights }
import ./helpers/valley_map { fork, near, near_gate, start_without_mix, valley_map }

const machine_count = 3
const truck_count = 8
const takes = 20m

data Queued { id: TruckId, last_asked: Moment }

data Gate {
  dispatcher: Dispatcher,
  is_mill: Bool,
  queue: List<Queued> = [],
  broken: Set<Int> = Set(),
  minute: Int = 0,
  // The minutes by which the reports of loadings, unloadings and repairs are misdated.
  date_error: Int = 0,
}

fn Gate.new(is_mill: Bool) -> Gate {
  var layout = valley_map(1000, 0)
  layout.stands[near].loaders = machine_count
  layout.mill.cranes = machine_count
  layout.mill.unloading_time = takes

  var dispatcher = start_without_mix(layout)
  for n in 4..=truck_count { dispatcher.add_truck(TruckId(n), weights) }
  for n in 1..=truck_count {
    dispatcher.start_shift(TruckId(n), shift_until(100_000))
    if is_mill {
      _ = dispatcher.report_loaded(TruckId(n), near, 70_000, at(0))
    }
  }

  Gate { dispatcher, is_mill }
}

fn Gate.junction(self) -> JunctionId {
  if @is_mill { mill } else { near_gate }
}

fn Gate.ask(edit self, id: TruckId, junction: JunctionId) -> Visit {
  match @dispatcher.next_order(id, junction, at(@minute)) {
    :fetch(trip) => trip.loading
    :deliver(delivery) => delivery.unloading
    :go_home(_) | :go_home_by_mill(_) | :wait(_) => panic("there's always work")
  }
}

// The truck joins the queue, or asks again from it. Returns its turn and the trucks ahead of it.
fn Gate.ask_at_gate(edit self, id: TruckId) -> (Visit, List<Queued>) {
  asked = Queued { id, last_asked: at(@minute) }
  place = @queue.find_where(it => it.id == id) else @queue.size
  if place == @queue.size { @queue.push(asked) } else { @queue[place] = asked }
  (@ask(id, @junction()), copy @queue[..place])
}

// The first truck is served, and is then made ready to come again.
fn Gate.serve_one(edit self) {
  if @queue.is_empty() { return }
  (id, now) = (@queue.remove(0).id, at(@minute + @date_error))
  if @is_mill { @dispatcher.report_unloaded(id, now) }
  _ = @dispatcher.report_loaded(id, near, 70_000, now)
  if not @is_mill { @dispatcher.report_unloaded(id, now) }
}

// Loader 0 never breaks, so that there's always work.
fn Gate.break_or_repair(edit self, loader: Size) {
  if @is_mill or loader == 0 { return }
  works = @broken.has(loader)
  if works { _ = @broken.swap_remove(loader) } else { @broken.add(loader) }
  now = at(@minute + @date_error)
  _ = @dispatcher.report_loader(near, loader, if works { :working } else { :down }, now)
}

// Runs a day on which trucks and machines are often late, and some reports are misdated. Checks
// each turn that's given at the gate.
fn run_day(seed: Int, is_mill: Bool, check: fn(Gate, TruckId, Visit, [Queued])) {
  var rng = random.new(seed), gate = Gate(is_mill)
  for _ in 0..60 {
    id = TruckId(1 + rng.below(truck_count))
    gate.date_error = [0, 0, rng.below(60) - 30, rng.below(6000) - 3000][rng.below(4)]
    match rng.below(10) {
      0..=2 => {
        (visit, ahead) = gate.ask_at_gate(id)
        check(gate, id, visit, ahead)
      }
      3..=4 => {
        gate.queue.retain(it => it.id != id)
        _ = gate.ask(id, fork)
      }
      5 => gate.serve_one()
      6 => gate.break_or_repair(rng.below(machine_count))
      else => gate.minute += rng.below(15)
    }
  }
}

test "a turn never starts while every machine is needed by trucks that were just seen waiting" (
  seed: Int,
  is_mill: Bool,
) {
  run_day(seed, is_mill, (gate, _, visit, ahead) => {
    unfinished = ahead.count(it => it.last_asked + takes > visit.starts)
    expect unfinished < machine_count - gate.broken.size
  })
}

test "a truck at the gate has the same turn whether or not others are on the road" (
  seed: Int,
  is_mill: Bool,
) {
  run_day(seed, is_mill, (gate, id, visit, _) => {
    var quiet = copy gate
    for n in 1..=truck_count {
      if gate.queue.all(it => it.id != TruckId(n)) { quiet.dispatcher.end_shift(TruckId(n)) }
    }

    expect quiet.ask(id, gate.junction()) == visit
  })
}

test "a truck never queues beside a spare machine that works, whatever the dates on the reports" (
  seed: Int,
  is_mill: Bool,
) {
  run_day(seed, is_mill, (gate, _, visit, ahead) => {
    if ahead.size < machine_count - gate.broken.size { expect visit.starts == at(gate.minute) }
  })
}
