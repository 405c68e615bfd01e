// A swap is open while it takes off something other than what its position held. These tests follow
// one brake, W, as the swaps that are missing from its history come in.
import json { Json }
import server/scenarios
import ./scenes { Depot, RunSent, SwapSent, hire_crew, is_refused, may, with_server }
import ./terms { Km }
import ./fitness

with scenarios

fn log_day(depot: Depot, tram: Str, day: Int, km: Km) {
  _ = depot.logged(RunSent { tram, started_at: may(day, 6), ended_at: may(day, 22), km })
}

// T1 to T4 each need one brake. W has 700 km left, and the other brakes have 50,000.
fn brake_depot() -> Depot {
  depot = hire_crew()
  for number in ["T1", "T2", "T3", "T4"] {
    tram = """
      \{"number": "{number}", "positions": [\{"name": "front", "kind": "brake"}]}
      """
    expect depot.supervisor.post("/trams", tram).status() == 201
  }

  for serial in ["G", "H", "X", "Y", "Z"] {
    brake = json.object().put("serial", serial).put("kind", "brake").put("limit_km", 50_000)
    expect depot.mechanic.post("/parts", brake.finish()).status() == 201
  }

  worn = `{"serial":"W","kind":"brake","limit_km":1000,"prior_km":300}`
  expect depot.mechanic.post("/parts", worn).status() == 201
  depot
}

fn marked_swap() -> SwapSent {
  SwapSent { off: "W", on: "H", at: may(5, 14), is_out_of_order: true }
}

// W comes off T1, where the records have G, and goes on T2. Returns the id of the marked swap.
fn move_unrecorded_brake(depot: Depot) -> Int {
  _ = depot.swapped(SwapSent { on: "G", at: may(1) })
  for day in 2..=5 { log_day(depot, "T1", day, 200) }
  marked = depot.swapped(marked_swap())
  _ = depot.swapped(SwapSent { tram: "T2", on: "W", at: may(6) })
  marked
}

// The two swaps that are missing before the marked one.
fn g_to_x() -> SwapSent { SwapSent { off: "G", on: "X", at: may(3) } }
fn x_to_w() -> SwapSent { SwapSent { off: "X", on: "W", at: may(4) } }

// A part's total, and its unconfirmed distance.
fn distances(depot: Depot, serial: Str) -> (Km, Km) {
  (depot.total(serial), depot.unconfirmed(serial))
}

fn open_swap_ids(depot: Depot, serial: Str) -> List<Int> {
  listed = depot.mechanic.get("/parts/{serial}").json_at("open_swaps")
  json.decode<List<fitness.OpenSwap>>(listed).map(swap => swap.id)
}

test "a part that may have used up its life before an open swap blocks a release" {
  with_server(() => {
    depot = brake_depot()
    _ = move_unrecorded_brake(depot)
    expect distances(depot, "W") == (300, 700)
    expect distances(depot, "G") == (700, 0) and distances(depot, "H") == (100, 0)

    refused = depot.release("T2")
    expect is_refused(refused, 409, "not_fit")
    expect refused.text_at("error")
      == "Tram T2 can't be released: part W at front may have used up its life."
    worn = `"position":"front","serial":"W","limit_km":1000.000,"total_km":300.000,`
      + `"unconfirmed_km":700.000,"pending_km":0.000,"remaining_km":700.000`
    open = `"open_swaps":[{"id":2,"tram":"T1","position":"front","at":"2026-05-05T14:00:00.000Z"}]`
    expect refused.json_at("obstacles.expired") == "[]"
    expect refused.json_at("obstacles.unconfirmed") == "[\{{worn},{open}}]"

    released = depot.release("T1")
    expect released.status() == 201 and released.json_at("empty_positions") == "[]"

    report = depot.supervisor.get("/reports/near-limit?within_km=0")
    expect report.int_at("trams.size") == 1 and report.text_at("trams.0.tram") == "T2"
    expect report.json_at("trams.0.parts") == "[\{{worn}}]"
  })
}

test "a part with an open swap passes with a meter to spare, and is only ever in one list" {
  with_server(() => {
    depot = brake_depot()
    _ = move_unrecorded_brake(depot)
    _ = depot.correct_part("W", 1_000.001, none)
    expect depot.release("T2").status() == 201
    _ = depot.correct_part("W", 1_000, none)
    expect is_refused(depot.release("T2"), 409, "not_fit")

    _ = depot.correct_part("W", 300, none)
    refused = depot.release("T2")
    expect refused.json_at("obstacles.expired.0.unconfirmed_km") == "700.000"
    expect refused.json_at("obstacles.unconfirmed") == "[]"
  })
}

test "unconfirmed distance shrinks as the missing swaps come in" {
  with_server(() => {
    depot = brake_depot()
    marked = move_unrecorded_brake(depot)
    _ = depot.swapped(g_to_x())
    expect distances(depot, "W") == (300, 500) and open_swap_ids(depot, "W") == [marked]
    expect depot.release("T2").status() == 201

    _ = depot.swapped(x_to_w())
    expect distances(depot, "W") == (600, 0) and open_swap_ids(depot, "W").is_empty()
    expect distances(depot, "G") == (200, 0) and distances(depot, "X") == (200, 0)
  })
}

test "a position's first swap goes back to before the first run, and open swaps add up" {
  with_server(() => {
    depot = brake_depot()
    log_day(depot, "T3", 2, 200)
    first = depot.swapped(SwapSent { tram: "T3", off: "Z", at: may(4), is_out_of_order: true })
    expect distances(depot, "Z") == (0, 200)
    log_day(depot, "T3", 3, 150)
    expect distances(depot, "Z") == (0, 350)

    log_day(depot, "T4", 5, 50)
    second = depot.swapped(SwapSent { tram: "T4", off: "Z", at: may(6), is_out_of_order: true })
    expect distances(depot, "Z") == (0, 400) and open_swap_ids(depot, "Z") == [first, second]
  })
}

test "an open swap at the earliest time that can be sent, on a tram with no runs, adds nothing" {
  with_server(() => {
    depot = brake_depot()
    at = json.decode<Moment>(each(`"0000-01-01T00:00:00Z"`, `"0001-01-01T00:00:00Z"`))
    id = depot.swapped(SwapSent { off: "Z", at, is_out_of_order: true })
    expect distances(depot, "Z") == (0, 0) and open_swap_ids(depot, "Z") == [id]
  })
}

// This goes by what really happened, and not by the rule for unconfirmed distance. Each brake was
// on T1 for one day. A swap that was entered shows that both of its brakes were there.
test "whichever swaps are missing, no part that a swap names has run more than it's shown to" {
  set_time_limit(120s)
  brakes: List<(Text, Km)> = [("G", 1), ("H", 10), ("X", 100), ("Y", 1_000)]
  is_entered = List.filled_by(brakes.size + 1, _ => each(false, true))
  with_server(() => {
    depot = brake_depot()
    for i, (_, km) in brakes { log_day(depot, "T1", i + 1, km) }
    for i in 0..=brakes.size {
      if not is_entered[i] { continue }
      (off, on) = (brakes.get(i - 1).map(brake => brake.0), brakes.get(i).map(brake => brake.0))
      _ = depot.swapped(SwapSent { off, on, at: may(i + 1), is_out_of_order: true })
    }

    for i, (serial, km) in brakes {
      if is_entered[i] or is_entered[i + 1] {
        expect depot.total(serial) + depot.unconfirmed(serial) >= km
      }
    }
  })
}

test "a swap that's no longer open can't be contradicted, but can be voided and entered afresh" {
  with_server(() => {
    depot = brake_depot()
    marked = move_unrecorded_brake(depot)
    _ = depot.swapped(g_to_x())
    closing = depot.swapped(x_to_w())

    for is_out_of_order in [false, true] {
      contradiction = SwapSent { off: "W", on: "Y", at: may(4, 3), is_out_of_order }
      expect is_refused(depot.swap(contradiction), 409, "position_taken")
    }

    expect is_refused(depot.correct_swaps([closing], []), 409, "position_taken")
    expect distances(depot, "W") == (600, 0)
    expect depot.mechanic.get("/trams/T1/swaps").json_at("items.0.is_out_of_order") == "true"

    expect depot.correct_swaps([closing, marked], [marked_swap()]).status() == 200
    expect distances(depot, "W") == (300, 500)
  })
}

// `off` and `on` pick from a list of brakes, where -1 is no brake.
type Change = enter(day: Int, off: Int, on: Int) | void(index: Int)

// Gives the tram a history with no open swap, and then tries the change. Returns the code of the
// refusal, if any.
fn refusal_of(depot: Depot, change: Change, tram: Str, brakes: [Text], is_marked: Bool) -> Text? {
  history = depot.swap_all([
    SwapSent { tram, on: brakes[0], at: may(2), is_out_of_order: is_marked },
    SwapSent { tram, off: brakes[0], on: brakes[1], at: may(4), is_out_of_order: is_marked },
    SwapSent { tram, off: brakes[1], at: may(6), is_out_of_order: is_marked },
  ])
  expect history.status() == 201

  reply = match change {
    :enter(day, off, on) => depot.swap(SwapSent {
      tram,
      off: brakes.get(off),
      on: brakes.get(on),
      at: may(day),
      is_out_of_order: true,
    })
    :void(index) => depot.correct_swaps([history.int_at("swaps.{index}.id")], [])
  }

  if reply.status() < 300 { none } else { reply.text_at("code") }
}

test "a mark on a swap that isn't open makes no difference to what's refused" {
  set_time_limit(120s)
  change: Change = if each(true, false) {
    :enter(each(1, 3, 5), each(-1..2), each(-1..3))
  } else {
    :void(each(0..3))
  }

  if change is :enter(_, -1, -1) { return }  // That isn't a swap.

  with_server(() => {
    depot = brake_depot()
    expect refusal_of(depot, change, "T1", ["G", "H", "W"], is_marked: true)
      == refusal_of(depot, change, "T2", ["X", "Y", "Z"], is_marked: false)
  })
}

test "a marked swap that's sent twice leaves no open swap once the missing one is entered" {
  with_server(() => {
    depot = brake_depot()
    swap = SwapSent { off: "W", on: "H", is_out_of_order: true }
    first = depot.swapped(swap)
    expect is_refused(depot.swap(swap), 409, "repeated_swap")
    expect open_swap_ids(depot, "W") == [first]

    _ = depot.swapped(SwapSent { on: "W", at: may(1) })
    expect open_swap_ids(depot, "W").is_empty()
  })
}
