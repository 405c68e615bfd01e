// Compares the server with a plain model, which goes through a few days hour by hour. The model
// calls none of the server's code, and keeps no fittings: it replays the swaps for each question.
import json { Json }
import server/scenarios { Reply }
import ./scenes { Depot, DutySent, RunSent, SwapSent, february, is_refused, new_depot, with_server }
import ./terms { Km }

with scenarios

table Place    | tram: Str | position: Str {
  first_front  | "T1"      | "front"
  first_rear   | "T1"      | "rear"
  second_front | "T2"      | "front"
}

// `used` is registered with a distance that it has already run.
type Motor = a | b | used

fn Motor.serial(self) -> Text { @name.upper_ascii() }

const hours = 12

type Hour = Int where 0 <= it < hours
type Length = Int where 1 <= it <= 6

// `slow` and `fast` cover a whole number of km an hour. The others seldom divide evenly.
type Speed = slow | fast | uneven | one_meter

// For a limit, a prior distance or a margin. A total can land on each, or a meter short.
table Distance | meters: Int {
  half         | 500_000
  nearly_whole | 999_999
  whole        | 1_000_000
  double       | 2_000_000
}

// In meters, as are the model's other distances.
data Life { limit: Int, prior: Int }

data Swap { place: Place, hour: Hour, off: Motor?, on: Motor?, is_out_of_order: Bool }
data Run { place: Place, start: Hour, length: Length, speed: Speed }

fn Run.meters(self) -> Int {
  match @speed {
    :slow => 7_000 * @length
    :fast => 500_000 * @length
    :uneven => 999_999
    :one_meter => 1
  }
}

// Counts the meters that the tram finished in that hour.
fn Run.meters_in(self, hour: Int) -> Int {
  @meters() * (hour + 1 - @start) / @length - @meters() * (hour - @start) / @length
}

fn Run.is_during(self, tram: Str, hour: Int) -> Bool {
  @place.tram == tram and @start <= hour < @start + @length
}

fn Run.overlaps(self, other: Run) -> Bool {
  for hour in @start..@start + @length {
    if other.is_during(@place.tram, hour) { return true }
  }

  false
}

// Swaps, runs and duties are keyed by the server's ids. A duty is kept as the run that it plans,
// until it's cancelled, and `settles` has the one that a run names. A motor's last life is its
// present one. Every hour here is in the past, so it's before any scrapping.
type Model {
  swaps: Map<Int, Swap> = Map(),
  runs: Map<Int, Run> = Map(),
  duties: Map<Int, Run> = Map(),
  settles: Map<Int, Int> = Map(),
  scrapped: Set<Motor> = Set(),
  lives: Map<Motor, List<Life>>,
}

fn Model.life(self, motor: Motor) -> Life { @lives[motor].last() else panic("it was registered") }

const last_hour = hours + 6

fn Model.held(self, place: Place, hour: Int) -> Motor? {
  so_far = @swaps.values().filter(swap => swap.place == place and swap.hour <= hour)
  so_far.max_by(swap => swap.hour)?.on
}

fn Model.place_now(self, motor: Motor) -> Place? {
  Place.all.first_where(place => @held(place, last_hour) == some(motor))
}

// Whether any record has the motor there as that hour begins. One that comes off was there too.
fn Model.was_at(self, motor: Motor, place: Place, hour: Int) -> Bool {
  @held(place, hour - 1) == some(motor)
    or @swaps.any((_, swap) => swap.place == place and swap.hour == hour and swap.off == motor)
}

fn Model.is_open(self, swap: Swap) -> Bool { swap.off != @held(swap.place, swap.hour - 1) }

fn Model.opens_a_swap_of(self, before: Model) -> Bool {
  @swaps.any((id, swap) => before.swaps.has(id) and not before.is_open(swap) and @is_open(swap))
}

fn Model.is_possible(self) -> Bool {
  if @scrapped.any(motor => @place_now(motor) is not none) { return false }

  swaps = @swaps.values()
  for swap in swaps {
    if swaps.count(other => other.place == swap.place and other.hour == swap.hour) > 1 {
      return false
    }

    if @is_open(swap) and not swap.is_out_of_order { return false }
  }

  for hour in 0..=last_hour {
    for motor in Motor.all {
      if Place.all.count(place => @was_at(motor, place, hour)) > 1 { return false }
    }

    for tram in ["T1", "T2"] {
      if @runs.count((_, run) => run.is_during(tram, hour)) > 1 { return false }
    }
  }

  true
}

fn Model.meters_in(self, tram: Str, hour: Int) -> Int {
  @runs.values().filter(run => run.is_during(tram, hour)).sum(run => run.meters_in(hour))
}

fn Model.outstanding(self) -> List<Int> {
  @duties.keys().filter(duty => not @runs.any((id, _) => @settles.get(id) == some(duty)))
}

fn Model.holds(self, id: Int, tram: Str, hour: Int) -> Bool {
  settling = @runs.filter_map((run_id, run) => if @settles.get(run_id) == id { run } else { none })
  @duties[id].is_during(tram, hour)
    and (settling.is_empty() or settling.any(run => hour < run.start + run.length))
}

fn Model.is_free(self, duty: Run) -> Bool {
  for hour in duty.start..duty.start + duty.length {
    if @duties.any((id, _) => @holds(id, duty.place.tram, hour)) { return false }
  }

  true
}

fn Model.pending_in(self, tram: Str, hour: Int) -> Int {
  if @runs.any((_, run) => run.is_during(tram, hour)) { return 0 }
  planned = @outstanding().map(id => @duties[id])
  planned.filter(duty => duty.is_during(tram, hour)).sum(duty => duty.meters_in(hour))
}

// Whether the duty has an hour with no run, from which on all of its tram's parts stay where they
// are.
fn Model.can_check(self, duty: Run) -> Bool {
  tram = duty.place.tram
  filled = Place.all.filter(place => place.tram == tram and @held(place, last_hour) is not none)
  for hour in duty.start..duty.start + duty.length {
    is_run = @runs.any((_, run) => run.is_during(tram, hour))
    is_too_soon = @swaps.any((_, swap) => filled.has(swap.place) and swap.hour > hour)
    if not is_run and not is_too_soon { return true }
  }

  false
}

fn Model.total(self, motor: Motor) -> Int {
  @life(motor).prior + @while_fitted(motor, (tram, hour) => @meters_in(tram, hour))
}

fn Model.unconfirmed(self, motor: Motor) -> Int {
  @before_open_swaps(motor, (tram, hour) => @meters_in(tram, hour))
}

fn Model.pending(self, motor: Motor) -> Int {
  @while_fitted(motor, (tram, hour) => @pending_in(tram, hour))
    + @before_open_swaps(motor, (tram, hour) => @pending_in(tram, hour))
}

fn Model.while_fitted(self, motor: Motor, meters_in: fn(Str, Int) -> Int) -> Int {
  var meters = 0
  for hour in 0..=last_hour {
    for place in Place.all {
      if @held(place, hour) == some(motor) { meters += meters_in(place.tram, hour) }
    }
  }

  meters
}

// From each open swap that takes the motor off, it goes back until it meets another swap there.
fn Model.before_open_swaps(self, motor: Motor, meters_in: fn(Str, Int) -> Int) -> Int {
  var meters = 0
  for _, swap in @swaps {
    if swap.off != motor or not @is_open(swap) { continue }
    for hour in reverse 0..swap.hour {
      meters += meters_in(swap.place.tram, hour)
      if @swaps.any((_, other) => other.place == swap.place and other.hour == hour) { break }
    }
  }

  meters
}

data OpenSwap is Json { id: Int, tram: Text, position: Text, at: Moment }

fn Model.open_swaps(self, motor: Motor) -> List<OpenSwap> {
  found = @swaps.filter_map((id, swap) => {
    if swap.off != motor or not @is_open(swap) { return none }
    OpenSwap {
      id,
      tram: swap.place.tram,
      position: swap.place.position,
      at: february(1, swap.hour),
    }
  })

  found.sorted_by(swap => swap.at)
}

data Worn is Json {
  position: Text,
  serial: Text,
  limit_km: Km,
  total_km: Km,
  unconfirmed_km: Km,
  pending_km: Km,
  remaining_km: Km,
  open_swaps: List<OpenSwap>? = none,
}

fn Worn.least_left(self) -> Km { @remaining_km - @unconfirmed_km - @pending_km }

// The tram's parts that may have no more than `margin` left.
fn Model.worn(self, tram: Str, margin: Int) -> List<Worn> {
  Place.all.filter(place => place.tram == tram).filter_map(place => {
    motor = try @held(place, last_hour)
    (limit, total, unconfirmed) = (@life(motor).limit, @total(motor), @unconfirmed(motor))
    if limit - total - unconfirmed - @pending(motor) > margin { return none }
    Worn {
      position: place.position,
      serial: motor.serial(),
      limit_km: Km.units(limit),
      total_km: Km.units(total),
      unconfirmed_km: Km.units(unconfirmed),
      pending_km: Km.units(@pending(motor)),
      remaining_km: Km.units(limit - total),
    }
  })
}

data Obstacles is Json {
  expired: List<Worn> = [],
  unconfirmed: List<Worn> = [],
  insufficient: List<Worn> = [],
  empty_positions: List<Text> = [],
}

fn Model.obstacles(self, tram: Str) -> Obstacles {
  front = if tram == "T1" { Place.first_front } else { :second_front }  // the one that's required
  var found = Obstacles {}
  for part in @worn(tram, 0) {
    if part.total_km >= part.limit_km {
      found.expired.push(part)
    } else if part.total_km + part.unconfirmed_km < part.limit_km {
      found.insufficient.push(part)
    } else {
      motor = Motor.from_name(part.serial.lower_ascii()) else panic("a serial is a motor's name")
      found.unconfirmed.push(Worn { ..part, open_swaps: @open_swaps(motor) })
    }
  }

  if @held(front, last_hour) is none { found.empty_positions.push(front.position) }
  found
}

// T2 has a rear position too, which no step fills.
fn Model.empty_positions(self, tram: Str) -> List<Str> {
  filled = Place.all.filter(place => place.tram == tram and @held(place, last_hour) is not none)
  ["front", "rear"].filter(name => not filled.any(place => place.position == name))
}

data Listed is Json { tram: Text, parts: List<Worn> }

fn Model.report(self, margin: Int) -> List<Listed> {
  trams = ["T1", "T2"].map(tram => Listed {
    tram,
    parts: @worn(tram, margin).sorted_by(part => part.least_left()),
  })

  trams.filter(each => not each.parts.is_empty()).sorted_by(each => each.parts[0].least_left())
}

data OnBoard is Json {
  release: Int,
  tram: Text,
  duty: DutySent,
  is_overdue: Bool,
  is_fit: Bool,
  obstacles: Obstacles,
}

fn Model.board(self) -> List<OnBoard> {
  @outstanding().sorted_by(id => (@duties[id].start, id)).map(id => {
    duty = @duties[id]
    obstacles = @obstacles(duty.place.tram)
    OnBoard {
      release: id,
      tram: duty.place.tram,
      duty: duty.planned(),
      is_overdue: true,
      is_fit: obstacles == Obstacles {},
      obstacles,
    }
  })
}

// ## The same steps, on the server

fn Swap.sent(self) -> SwapSent {
  SwapSent {
    tram: @place.tram,
    position: @place.position,
    off: @off.map(motor => motor.serial()),
    on: @on.map(motor => motor.serial()),
    at: february(1, @hour),
    is_out_of_order: @is_out_of_order,
  }
}

fn Run.sent(self) -> RunSent {
  RunSent {
    tram: @place.tram,
    started_at: february(1, @start),
    ended_at: february(1, @start + @length),
    km: Km.units(@meters()),
  }
}

fn Run.planned(self) -> DutySent {
  sent = @sent()
  DutySent { starts_at: sent.started_at, ends_at: sent.ended_at, km: sent.km }
}

// `swap` names any part as the one that came off, and `replace` names the one that was there.
// `settle` logs a run that names a duty, which is the planned one if none is given. `resettle` puts
// the planned one in place of another run. `turn_around` enters a run again so that it names a
// duty, and releases its tram from the hour that it came in.
type Step =
  | swap(Swap)
  | replace(place: Place, hour: Hour, on: Motor?)
  | void_swap(pick: u8, replacement: Swap?)
  | log(Run)
  | void_run(pick: u8, replacement: Run?)
  | correct_part(motor: Motor, limit: Distance?, prior: Distance?)
  | release(Run)
  | cancel(pick: u8)
  | settle(pick: u8, run: Run?)
  | resettle(run_pick: u8, duty_pick: u8)
  | turn_around(run_pick: u8, duty_pick: u8, length: Length)
  | scrap(Motor)

// No row has this id. It stands for a new row until the server has said whether it's accepted.
const unsaved = 0

fn Model.change_swaps(edit self, depot: Depot, voided: Int?, new: Swap?) {
  if new is some(swap) and swap.off is none and swap.on is none { return }

  var next = copy self
  if voided is some(id) { _ = next.swaps.swap_remove(id) }
  if new is some(swap) { next.swaps[unsaved] = swap }
  sent: List<SwapSent> = if new is some(swap) { [swap.sent()] } else { [] }
  reply = if voided is some(id) { depot.correct_swaps([id], sent) } else { depot.swap_all(sent) }
  is_allowed = next.is_possible() and not next.opens_a_swap_of(self)
  expect reply.status() == if not is_allowed { 409 } else if voided is none { 201 } else { 200 }
  if reply.status() == 409 { return }

  if next.swaps.swap_remove(unsaved) is some(swap) {
    next.swaps[reply.int_at(if voided is none { "swaps.0.id" } else { "replacements.0.id" })] = swap
  }

  self = next
}

fn Model.change_runs(edit self, depot: Depot, voided: Int?, new: Run?, duty: Int? = none) {
  var next = copy self
  if voided is some(id) { _ = next.runs.swap_remove(id) }
  if new is some(run) { next.runs[unsaved] = run }
  sent = new.map(run => RunSent { ..run.sent(), settles: duty.map(id => [id]) })
  reply = if voided is some(id) {
    depot.correct_run(id, sent)
  } else {
    depot.log(sent else panic("it's a new run"))
  }

  is_wrong = duty is some(named) and new is some(run) and not run.overlaps(@duties[named])
  expect reply.status()
    == if not next.is_possible() or is_wrong { 409 } else if voided is none { 201 } else { 200 }
  if reply.status() == 409 { return }

  if next.runs.swap_remove(unsaved) is some(run) {
    id = reply.int_at(if voided is none { "id" } else { "replacement.id" })
    next.runs[id] = run
    if duty is some(named) { next.settles[id] = named }
  }

  self = next
}

fn Model.release(edit self, depot: Depot, duty: Run) {
  reply = depot.release_for(duty.planned(), duty.place.tram)
  if not @is_free(duty) {
    expect is_refused(reply, 409, "duty_overlaps")
    return
  }

  if not @can_check(duty) {
    expect is_refused(reply, 409, "duty_too_early")
    return
  }

  var next = copy self
  next.duties[unsaved] = duty
  next.expect_verdict(reply, duty.place.tram)
  if reply.status() == 201 { @duties[reply.int_at("id")] = duty }
}

fn Model.cancel(edit self, depot: Depot, id: Int) {
  is_outstanding = @outstanding().has(id)
  expect depot.cancel(id).status() == if is_outstanding { 200 } else { 409 }
  if is_outstanding { _ = @duties.swap_remove(id) }
}

fn Model.pick_duty(self, pick: u8) -> Int? {
  if @duties.is_empty() { none } else { @duties.keys()[pick % @duties.size] }
}

fn Model.correct_part(edit self, depot: Depot, motor: Motor, limit: Int?, prior: Int?) {
  (limit_km, prior_km) =
    (limit.map(meters => Km.units(meters)), prior.map(meters => Km.units(meters)))
  expect depot.correct_part(motor.serial(), limit_km, prior_km).status() == 200

  was = @life(motor)
  corrected = Life { limit: limit else was.limit, prior: prior else was.prior }
  if corrected != was { @lives[motor].push(corrected) }
}

fn Model.scrap(edit self, depot: Depot, motor: Motor) {
  reply = depot.scrap(motor.serial())
  if @place_now(motor) is some(place) {
    expect is_refused(reply, 409, "still_fitted")
    expect reply.text_at("tram") == place.tram and reply.text_at("position") == place.position
  } else if @scrapped.has(motor) {
    expect is_refused(reply, 409, "already_scrapped")
  } else {
    expect reply.status() == 200
    @scrapped.add(motor)
  }
}

fn Model.apply(edit self, depot: Depot, step: Step) {
  match step {
    :swap(swap) => @change_swaps(depot, none, swap)
    :replace(place, hour, on) => {
      swap = Swap { place, hour, off: @held(place, hour - 1), on, is_out_of_order: false }
      @change_swaps(depot, none, swap)
    }
    :void_swap(pick, new) => if not @swaps.is_empty() {
      @change_swaps(depot, @swaps.keys()[pick % @swaps.size], new)
    }
    :log(run) => @change_runs(depot, none, run)
    :void_run(pick, new) => if not @runs.is_empty() {
      @change_runs(depot, @runs.keys()[pick % @runs.size], new)
    }
    :correct_part(motor, limit, prior) => @correct_part(depot, motor, limit?.meters, prior?.meters)
    :release(duty) => @release(depot, duty)
    :cancel(pick) => if @pick_duty(pick) is some(id) { @cancel(depot, id) }
    :settle(pick, run) => if @pick_duty(pick) is some(id) {
      @change_runs(depot, none, run else @duties[id], id)
    }
    :resettle(run_pick, duty_pick) => if @pick_duty(duty_pick) is some(id)
        and not @runs.is_empty() {
      @change_runs(depot, @runs.keys()[run_pick % @runs.size], @duties[id], id)
    }
    :turn_around(run_pick, duty_pick, length) => if @pick_duty(duty_pick) is some(id)
        and not @runs.is_empty() {
      run_id = @runs.keys()[run_pick % @runs.size]
      run = @runs[run_id]
      @change_runs(depot, run_id, run, id)
      if Hour.of(run.start + run.length) is some(start) {
        @release(depot, Run { place: run.place, start, length, speed: :one_meter })
      }
    }
    :scrap(motor) => @scrap(depot, motor)
  }
}

data PastLife is Json { old_limit_km: Km, old_prior_km: Km }

data PartShown is Json {
  scrapped_at: Moment?,
  total_km: Km,
  unconfirmed_km: Km,
  pending_km: Km,
  open_swaps: List<OpenSwap>,
  corrections: List<PastLife>,
}

fn Model.expect_same(self, depot: Depot, margin: Int) {
  for motor, lives in @lives {
    shown = json.decode<PartShown>(depot.supervisor.get("/parts/{motor.serial()}").body)
    expect (shown.scrapped_at is not none) == @scrapped.has(motor)
    expect shown.total_km.units == @total(motor)
    expect shown.unconfirmed_km.units == @unconfirmed(motor)
    expect shown.pending_km.units == @pending(motor)
    expect shown.open_swaps == @open_swaps(motor)
    expect shown.corrections.map(past => Life {
      limit: past.old_limit_km.units,
      prior: past.old_prior_km.units,
    }) == lives[..lives.size - 1]
  }

  for tram in ["T1", "T2"] {
    obstacles = @obstacles(tram)
    page = depot.supervisor.get("/trams/{tram}")
    expect page.json_at("can_be_released") == "{obstacles == Obstacles {}}"
    expect page.json_at("obstacles") == json.encode(obstacles)
    @expect_verdict(depot.release(tram), tram)
  }

  report = depot.supervisor.get("/reports/near-limit?within_km={Km.units(margin)}")
  expect report.json_at("trams") == json.encode(@report(margin))
  expect depot.mechanic.get("/reports/duties").json_at("duties") == json.encode(@board())
}

fn Model.expect_verdict(self, reply: Reply, tram: Str) {
  obstacles = @obstacles(tram)
  is_fit = obstacles == Obstacles {}
  expect reply.status() == if is_fit { 201 } else { 409 }
  if is_fit {
    expect reply.json_at("empty_positions") == json.encode(@empty_positions(tram))
  } else {
    expect reply.json_at("obstacles") == json.encode(obstacles)
    for part in obstacles.expired + obstacles.unconfirmed + obstacles.insufficient {
      expect reply.text_at("error").contains("part {part.serial} ")
    }
  }
}

fn new_model(depot: Depot) -> Model {
  used = `{"serial":"USED","kind":"motor","limit_km":1500,"prior_km":500.001}`
  expect depot.mechanic.post("/parts", used).status() == 201
  new = Life { limit: 1_000_000, prior: 0 }
  Model {
    lives: Map.of_pairs([
      (Motor.a, [new]),
      (:b, [new]),
      (:used, [Life { limit: 1_500_000, prior: 500_001 }]),
    ]),
  }
}

// So that a short list of steps has something to change.
const first_steps: List<Step> = [
  :replace(:first_front, 1, :a),
  :release(Run { place: :first_front, start: 4, length: 6, speed: :uneven }),
  :log(Run { place: :first_front, start: 2, length: 4, speed: :fast }),
  :log(Run { place: :second_front, start: 5, length: 6, speed: :slow }),
  :log(Run { place: :second_front, start: 0, length: 5, speed: :uneven }),
  :replace(:second_front, 3, :used),
]

type Steps = List<Step> where it.size <= 24

fn compare(steps: [Step], margin: Distance) {
  with_server(() => {
    depot = new_depot()
    var model = new_model(depot)
    for step in first_steps + steps {
      model.apply(depot, step)
      model.expect_same(depot, margin.meters)
    }
  })
}

test "the server agrees with a model, whatever is entered late or corrected" (
  steps: Steps,
  margin: Distance,
) {
  set_time_limit(120s)
  compare(steps, margin)
}

// Generated steps seldom land a total on its limit, or cut one run at both ends of a fitting.
test "the server agrees with the model on a run that three parts share, and at a limit" {
  compare(
    [
      :log(Run { place: :first_front, start: 6, length: 6, speed: :uneven }),
      :replace(:first_front, 7, :b),
      :replace(:second_front, 8, none),
      :replace(:first_front, 11, :used),
      :replace(:first_rear, 11, :b),
      :correct_part(:b, :half, none),
      :correct_part(:b, :double, :whole),
      :void_run(3, Run { place: :first_front, start: 10, length: 1, speed: :uneven }),
      :log(Run { place: :first_front, start: 11, length: 3, speed: :one_meter }),
      :correct_part(:b, :double, none),
    ],
    :half,
  )
}

// Nor do they often take one motor off two places. This tries it before, at and after each end of
// a fitting, with the removal entered first or last, and then takes each swap back.
test "the server agrees with the model on where a part can have come off" {
  set_time_limit(120s)
  hour = each(3..=7)
  removal = Step.swap(Swap { place: :first_rear, hour, off: :b, on: none, is_out_of_order: true })
  fit = Step.replace(:first_front, 4, :b)
  unfit = Step.swap(Swap { place: :first_front, hour: 6, off: :b, on: none, is_out_of_order: true })
  steps: List<Step> = each([fit, unfit, removal], [removal, unfit, fit])
  compare(steps + [:void_swap(3, none), :void_swap(2, none)], :half)
}

// This takes a motor off a position that has no swap before it, one that's filled and one that's
// empty, before, during and after a run. The motor then goes on the other tram.
test "the server agrees with the model on what a part may have run before an open swap" {
  set_time_limit(120s)
  (place, hour) = (each(Place.first_front, :first_rear), each(0, 2, 4, 5, 6))
  compare(
    [
      :swap(Swap { place, hour, off: :b, on: none, is_out_of_order: true }),
      :replace(:second_front, 11, :b),
      :replace(:first_front, 3, none),
    ],
    :half,
  )
}

// Here the marked swap is open at first, or never was. Each step after that would open it.
test "the server agrees with the model on what would open a saved swap" {
  marked =
    Step.swap(Swap { place: :first_front, hour: 5, off: :b, on: none, is_out_of_order: true })
  fit = Step.replace(:first_front, 3, :b)
  steps: List<Step> = each([marked, fit, :void_swap(3, none)], [fit, marked, :void_swap(2, none)])
  compare(steps + [:replace(:first_front, 4, :a), :replace(:first_front, 4, none)], :half)
}

// T1 is out from 2 to 6, and has a duty from 4 to 10. This changes its part before, in and after
// that duty, and then moves the part that came off to T2, whose duties count the rest of its life.
test "the server agrees with the model on duties that are split, settled and cancelled" {
  set_time_limit(120s)
  (hour, off) = (each(5, 7, 8, 11), each(Motor.a, :b))
  compare(
    [
      :correct_part(:a, :double, none),
      :void_run(0, Run { place: :first_front, start: 2, length: 4, speed: :slow }),
      :log(Run { place: :first_front, start: 8, length: 1, speed: :slow }),
      :swap(Swap { place: :first_front, hour, off, on: none, is_out_of_order: true }),
      :replace(:second_front, 11, off),
      :release(Run { place: :second_front, start: 11, length: 2, speed: :fast }),
      :release(Run { place: :second_front, start: 10, length: 2, speed: :slow }),
      :settle(0, Run { place: :first_front, start: 10, length: 1, speed: :slow }),
      :settle(0, Run { place: :first_front, start: 9, length: 2, speed: :slow }),
      :cancel(0),
      :void_run(4, none),
      :resettle(0, 1),
      :cancel(0),
    ],
    :half,
  )
}

// T1 has a duty from 4 to 10, and a run that names it ends in it, with it or after it. An earlier
// run names it too. Once the hours that are left are given out, each of those runs is voided.
test "the server agrees with the model on the hours that a duty holds" {
  set_time_limit(120s)
  length = each(1, 3, 4, 5)
  settling: List<Step> = [
    :correct_part(:a, :double, none),
    :void_run(0, none),
    :settle(0, Run { place: :first_front, start: 6, length, speed: :slow }),
    :settle(0, Run { place: :first_front, start: 3, length: 2, speed: :slow }),
  ]
  duties = [(5, 1), (6, 2), (9, 1), (7, 1), (8, 2), (10, 1), (2, 2)].map(
    ((start, hours_long)) => Step.release(Run {
      place: :first_front,
      start,
      length: hours_long,
      speed: :slow,
    })
  )
  compare(settling + duties + [:void_run(2, none)] + duties + [:void_run(2, none)] + duties, :half)
}

// T1 is out from 2 to 6 and from 6 to 7, and its run from 8 to 10 is void. Its front is filled
// at 1. Its rear is left empty, or filled before, in or after those runs, or filled and then
// emptied.
test "the server agrees with the model on which duties are too early" {
  set_time_limit(120s)
  rear: List<Step> = each(
    [],
    [:replace(:first_rear, 0, :b)],
    [:replace(:first_rear, 4, :b)],
    [:replace(:first_rear, 9, :b)],
    [:replace(:first_rear, 9, :b), :replace(:first_rear, 11, none)],
  )
  runs: List<Step> = [
    :cancel(0),
    :correct_part(:a, :double, none),
    :void_run(0, Run { place: :first_front, start: 2, length: 4, speed: :slow }),
    :log(Run { place: :first_front, start: 6, length: 1, speed: :slow }),
    :log(Run { place: :first_front, start: 8, length: 2, speed: :slow }),
    :void_run(4, none),
  ]
  var duties = List<Step>()
  for (start, length) in [(0, 1), (0, 2), (2, 5), (3, 5), (8, 1), (8, 2)] {
    duties.push(:release(Run { place: :first_front, start, length, speed: :slow }))
    duties.push(:cancel(0))
  }

  compare(runs + rear + duties, :half)
}

// A is on T1 from 1 to 5. Once it's scrapped, this voids its removal, and gives it a late fitting
// on T2, with that removal entered first or last.
test "the server agrees with the model on a scrapped part's late swaps and corrections" {
  fit = Step.replace(:second_front, 7, :a)
  unfit = Step.swap(Swap { place: :second_front, hour: 9, off: :a, on: :b, is_out_of_order: true })
  scrapping: List<Step> = [
    :scrap(:a),
    :replace(:first_front, 5, none),
    :scrap(:a),
    :scrap(:a),
    :void_swap(2, none),
  ]
  late: List<Step> = each([fit, unfit], [unfit, fit])
  compare(scrapping + late + [:void_swap(3, none)], :half)
}
