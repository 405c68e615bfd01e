// Compares the server with a plain model, which goes through a few days hour by hour. The model
// calls none of the server's code, and keeps no fittings: it replays the swaps for each question.
import json
import server/scenarios
import ./scenes { Depot, RunSent, SwapSent, february, new_depot, with_server }
import ./terms { Km }

with scenarios

table Place    | tram: Str | position: Str {
  first_front  | "T1"      | "front"
  first_rear   | "T1"      | "rear"
  second_front | "T2"      | "front"
}

type Motor = a | b | c

fn Motor.serial(self) -> Text { @name.upper_ascii() }

const hours = 12
const limit_km = 1_000

type Hour = Int where 0 <= it < hours
type Length = Int where 1 <= it <= 6

// A whole number of km an hour, so the model needs no rounding.
type Speed = slow | fast

data Swap { place: Place, hour: Hour, off: Motor?, on: Motor?, is_out_of_order: Bool }
data Run { place: Place, start: Hour, length: Length, speed: Speed }

fn Run.km_an_hour(self) -> Int {
  if @speed is :slow { 7 } else { 500 }
}

fn Run.is_during(self, tram: Str, hour: Int) -> Bool {
  @place.tram == tram and @start <= hour < @start + @length
}

// The keys are the server's ids.
type Model { swaps: Map<Int, Swap> = Map(), runs: Map<Int, Run> = Map() }

const last_hour = hours + 6

fn Model.held(self, place: Place, hour: Int) -> Motor? {
  so_far = @swaps.values().filter(swap => swap.place == place and swap.hour <= hour)
  so_far.max_by(swap => swap.hour)?.on
}

fn Model.is_possible(self) -> Bool {
  swaps = @swaps.values()
  for swap in swaps {
    if swaps.count(other => other.place == swap.place and other.hour == swap.hour) > 1 {
      return false
    }

    if not swap.is_out_of_order and swap.off != @held(swap.place, swap.hour - 1) { return false }
  }

  for hour in 0..=last_hour {
    for motor in Motor.all {
      if Place.all.count(place => @held(place, hour) == some(motor)) > 1 { return false }
    }

    for tram in ["T1", "T2"] {
      if @runs.count((_, run) => run.is_during(tram, hour)) > 1 { return false }
    }
  }

  true
}

fn Model.total(self, motor: Motor) -> Int {
  var km = 0
  for hour in 0..=last_hour {
    for place in Place.all {
      if @held(place, hour) != some(motor) { continue }
      for _, run in @runs {
        if run.is_during(place.tram, hour) { km += run.km_an_hour() }
      }
    }
  }

  km
}

fn Model.expired(self, tram: Str) -> List<Text> {
  fitted =
    Place.all.filter(place => place.tram == tram).filter_map(place => @held(place, last_hour))
  fitted.filter(motor => @total(motor) >= limit_km).map(motor => motor.serial())
}

// ## The same steps, on the server

fn Swap.sent(self) -> SwapSent {
  SwapSent {
    tram: @place.tram,
    position: @place.position,
    off: @off.map(motor => motor.serial()),
    on: @on.map(motor => motor.serial()),
    at: february(1, @hour),
    is_out_of_order: @is_out_of_order,
  }
}

fn Run.sent(self) -> RunSent {
  RunSent {
    tram: @place.tram,
    started_at: february(1, @start),
    ended_at: february(1, @start + @length),
    km: Km.units(1000 * @km_an_hour() * @length),
  }
}

// `swap` names any part as the one that came off, and `replace` names the one that was there.
type Step =
  | swap(Swap)
  | replace(place: Place, hour: Hour, on: Motor?)
  | void_swap(pick: u8, replacement: Swap?)
  | log(Run)
  | void_run(pick: u8, replacement: Run?)

// No row has this id. It stands for a new row until the server has said whether it's accepted.
const pending = 0

fn Model.change_swaps(edit self, depot: Depot, voided: Int?, new: Swap?) {
  if new is some(swap) and swap.off is none and swap.on is none { return }

  var next = copy self
  if voided is some(id) { _ = next.swaps.swap_remove(id) }
  if new is some(swap) { next.swaps[pending] = swap }
  sent: List<SwapSent> = if new is some(swap) { [swap.sent()] } else { [] }
  reply = if voided is some(id) { depot.correct_swaps([id], sent) } else { depot.swap_all(sent) }
  expect reply.status()
    == if not next.is_possible() { 409 } else if voided is none { 201 } else { 200 }
  if reply.status() == 409 { return }

  if next.swaps.swap_remove(pending) is some(swap) {
    next.swaps[reply.int_at(if voided is none { "swaps.0.id" } else { "replacements.0.id" })] = swap
  }

  self = next
}

fn Model.change_runs(edit self, depot: Depot, voided: Int?, new: Run?) {
  var next = copy self
  if voided is some(id) { _ = next.runs.swap_remove(id) }
  if new is some(run) { next.runs[pending] = run }
  sent = new.map(run => run.sent())
  reply = if voided is some(id) {
    depot.correct_run(id, sent)
  } else {
    depot.log(sent else panic("it's a new run"))
  }

  expect reply.status()
    == if not next.is_possible() { 409 } else if voided is none { 201 } else { 200 }
  if reply.status() == 409 { return }

  if next.runs.swap_remove(pending) is some(run) {
    next.runs[reply.int_at(if voided is none { "id" } else { "replacement.id" })] = run
  }

  self = next
}

fn Model.apply(edit self, depot: Depot, step: Step) {
  match step {
    :swap(swap) => @change_swaps(depot, none, swap)
    :replace(place, hour, on) => {
      swap = Swap { place, hour, off: @held(place, hour - 1), on, is_out_of_order: false }
      @change_swaps(depot, none, swap)
    }
    :void_swap(pick, new) => if not @swaps.is_empty() {
      @change_swaps(depot, @swaps.keys()[pick % @swaps.size], new)
    }
    :log(run) => @change_runs(depot, none, run)
    :void_run(pick, new) => if not @runs.is_empty() {
      @change_runs(depot, @runs.keys()[pick % @runs.size], new)
    }
  }
}

data Named is json.Json { serial: Text }

fn Model.expect_same(self, depot: Depot) {
  for motor in Motor.all {
    expect depot.total(motor.serial()).units == 1000 * @total(motor)
  }

  for front in [Place.first_front, :second_front] {
    (reply, expired) = (depot.release(front.tram), @expired(front.tram))
    is_fit = expired.is_empty() and @held(front, last_hour) is not none
    expect reply.status() == if is_fit { 201 } else { 409 }
    if not is_fit {
      expect json.decode<List<Named>>(reply.json_at("obstacles.expired")).map(part => part.serial)
        == expired
    }
  }
}

// So that a short list of steps has something to change.
const first_steps: List<Step> = [
  :replace(:first_front, 1, :a),
  :log(Run { place: :first_front, start: 2, length: 4, speed: :fast }),
  :log(Run { place: :second_front, start: 5, length: 6, speed: :slow }),
]

type Steps = List<Step> where it.size <= 24

test "the server agrees with a model, whatever is entered late or corrected" (steps: Steps) {
  set_time_limit(120s)
  with_server(() => {
    depot = new_depot()
    var model = Model {}
    for step in first_steps + steps {
      model.apply(depot, step)
      model.expect_same(depot)
    }
  })
}
