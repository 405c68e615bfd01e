// A swap is open while it takes off something other than what its position held. These tests follow
// one brake, W, as the swaps that are missing from its history come in.
import json { Json }
import time
import server/scenarios
import ./scenes { Depot, RunSent, SwapSent, hire_crew, is_refused, with_server }
import ./terms { Km }

with scenarios

fn may(day: Int, hour: Int = 0) -> Moment {
  (time.Date.of(2026, 5, day) else panic("that's a day in May")).start_of_day() + 1h * hour
}

fn log_day(depot: Depot, tram: Str, day: Int, km: Km) {
  _ = depot.logged(RunSent { tram, started_at: may(day, 6), ended_at: may(day, 22), km })
}

// T1 to T4 each need one brake. W has 700 km left, and the other brakes have 50,000.
fn brake_depot() -> Depot {
  depot = hire_crew()
  for number in ["T1", "T2", "T3", "T4"] {
    tram = """
      \{"number": "{number}", "positions": [\{"name": "front", "kind": "brake"}]}
      """
    expect depot.supervisor.post("/trams", tram).status() == 201
  }

  for serial in ["G", "H", "X", "Y", "Z"] {
    brake = json.object().put("serial", serial).put("kind", "brake").put("limit_km", 50_000)
    expect depot.mechanic.post("/parts", brake.finish()).status() == 201
  }

  worn = `{"serial":"W","kind":"brake","limit_km":1000,"prior_km":300}`
  expect depot.mechanic.post("/parts", worn).status() == 201
  depot
}

fn marked_swap() -> SwapSent {
  SwapSent { off: "W", on: "H", at: may(5, 14), is_out_of_order: true }
}

// W comes off T1, where the records have G, and goes on T2. Returns the id of the marked swap.
fn move_unrecorded_brake(depot: Depot) -> Int {
  _ = depot.swapped(SwapSent { on: "G", at: may(1) })
  for day in 2..=5 { log_day(depot, "T1", day, 200) }
  marked = depot.swapped(marked_swap())
  _ = depot.swapped(SwapSent { tram: "T2", on: "W", at: may(6) })
  marked
}

test "a part that may have used up its life before an open swap blocks a release" {
  with_server(() => {
    depot = brake_depot()
    _ = move_unrecorded_brake(depot)
    expect depot.release("T2").status() == 409
    expect depot.release("T1").status() == 201
  })
}

// This goes by what really happened, and not by the rule for unconfirmed distance. Each brake was
// on T1 for one day. A swap that was entered shows that both of its brakes were there.
test "whichever swaps are missing, no part that a swap names has run more than it's shown to" {
  set_time_limit(120s)
  brakes: List<(Text, Km)> = [("G", 1), ("H", 10), ("X", 100), ("Y", 1_000)]
  is_entered = List.filled_by(brakes.size + 1, _ => each(false, true))
  with_server(() => {
    depot = brake_depot()
    for i, (_, km) in brakes { log_day(depot, "T1", i + 1, km) }
    for i in 0..=brakes.size {
      if not is_entered[i] { continue }
      (off, on) = (brakes.get(i - 1).map(brake => brake.0), brakes.get(i).map(brake => brake.0))
      _ = depot.swapped(SwapSent { off, on, at: may(i + 1), is_out_of_order: true })
    }

    for i, (serial, km) in brakes {
      if is_entered[i] or is_entered[i + 1] {
        expect depot.total(serial) + depot.unconfirmed(serial) >= km
      }
    }
  })
}
