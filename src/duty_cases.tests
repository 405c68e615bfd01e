// Follows five trams through a week of duties. Each case goes on from where the last one ended.
import json
import tasks
import server/scenarios { Reply }
import ./fitness { Obstacles }
import ./scenes {
  Depot, DutySent, RunSent, SwapSent, february, hire, hire_crew, is_refused, may, with_server,
}
import ./terms { Km }

with scenarios

test "a week of duties is released, cancelled, settled and counted" {
  with_server(() => {
    depot = brake_depot()
    (r1, r2, r3) = duties_add_up(depot)
    a_cancelled_duty_stops_counting(depot, r3)
    runs_cover_and_settle_duties(depot, r1, r2, r3)
    r4 = pending_distance_follows_a_part(depot)
    a_long_run_makes_a_released_tram_unfit(depot, r2, r4)
    an_open_swap_makes_a_duty_pending(depot)
    supervisors_submit_together(depot, r4)
  })
}

fn duties_add_up(depot: Depot) -> (Int, Int, Int) {
  _ = depot.swapped(SwapSent { on: "A", at: may(1) })
  (r1, r2) = (depot.released_for(duty(2, 200)), depot.released_for(duty(3, 200)))
  expect distances(depot, "A") == (500, 400)

  refused = depot.release_for(duty(4, 100))
  expect is_refused(refused, 409, "not_fit") and blockers(refused) == ["insufficient A"]
  expect refused.json_at("obstacles.insufficient.0.pending_km") == "500.000"
  expect refused.json_at("obstacles.insufficient.0.remaining_km") == "500.000"
  expect depot.pending("A") == 400
  r3 = depot.released_for(duty(4, 99.999))

  late = DutySent { starts_at: may(2, 21), ends_at: may(2, 23), km: 10 }
  expect is_refused(depot.release_for(late), 409, "duty_overlaps")
  expect depot.release_for(DutySent { ..duty(6, 10), ends_at: may(7, 8) }).status() == 400
  (r1, r2, r3)
}

fn a_cancelled_duty_stops_counting(depot: Depot, r3: Int) {
  expect depot.dispatcher.post("/releases/{r3}/cancellation", `{"reason":"snow"}`).status() == 403
  expect depot.cancel(r3).status() == 200 and depot.pending("A") == 400
  expect is_refused(depot.cancel(r3), 409, "not_outstanding")

  listed = depot.mechanic.get("/trams/T1/releases")
  expect listed.int_at("items.0.id") == r3
    and listed.text_at("items.0.cancel_reason") == "no driver"
  expect listed.json_at("items.0.duty") == json.encode(duty(4, 99.999))

  report = depot.supervisor.get("/reports/near-limit?within_km=100")
  expect report.text_at("trams.0.parts.0.serial") == "A"
  expect depot.supervisor.get("/reports/near-limit?within_km=99.999").json_at("trams") == "[]"
}

fn runs_cover_and_settle_duties(depot: Depot, r1: Int, r2: Int, r3: Int) {
  _ = depot.logged(RunSent { ..run(2, 90), ended_at: may(2, 14) })
  expect distances(depot, "A") == (590, 300)

  evening = RunSent { started_at: may(2, 15), ended_at: may(2, 21), km: 70, settles: [r1] }
  id = depot.logged(evening)
  expect distances(depot, "A") == (660, 200)
  _ = depot.correct_run(id, none)
  expect distances(depot, "A") == (590, 300) and board_ids(depot) == [r1, r2]
  _ = depot.logged(evening)
  expect distances(depot, "A") == (660, 200)
  expect is_refused(depot.cancel(r1), 409, "not_outstanding")

  for (day, tram, release) in [(10, "T1", r2), (4, "T1", r3), (3, "T2", r2)] {
    expect is_refused(depot.log(run(day, 10, tram).settling([release])), 409, "wrong_release")
  }
}

fn pending_distance_follows_a_part(depot: Depot) -> Int {
  _ = depot.swapped(SwapSent { off: "A", on: "B", at: may(3, 10) })
  expect depot.pending("A") == 50 and depot.pending("B") == 150

  _ = depot.swapped(SwapSent { tram: "T2", on: "A", at: may(4) })
  refused = depot.release_for(duty(5, 290), "T2")
  expect blockers(refused) == ["insufficient A"]
  expect refused.json_at("obstacles.insufficient.0.pending_km") == "340.000"
  r4 = depot.released_for(duty(5, 200), "T2")
  expect depot.pending("A") == 250
  r4
}

fn a_long_run_makes_a_released_tram_unfit(depot: Depot, r2: Int, r4: Int) {
  _ = depot.logged(run(3, 640).settling([r2]))
  expect distances(depot, "A") == (820, 200) and distances(depot, "B") == (480, 0)

  shown = board(depot)
  expect board_ids(depot) == [r4] and shown.json_at("duties.0.is_overdue") == "true"
  expect shown.json_at("duties.0.is_fit") == "false"
  expect blockers(shown, "duties.0.obstacles") == ["insufficient A"]
  expect is_refused(depot.release("T2"), 409, "not_fit")

  _ = depot.swapped(SwapSent { tram: "T2", off: "A", on: "C", at: may(5) })
  expect depot.pending("A") == 0 and depot.pending("C") == 200
  expect board(depot).json_at("duties.0.is_fit") == "true"
}

fn an_open_swap_makes_a_duty_pending(depot: Depot) {
  _ = depot.swapped(SwapSent { tram: "T3", on: "E", at: may(1) })
  r5 = depot.released_for(duty(2, 160), "T3")
  _ = depot.swapped(SwapSent {
    tram: "T3",
    off: "D",
    on: "F",
    at: may(2, 14),
    is_out_of_order: true,
  })

  for serial in ["D", "E", "F"] {
    expect depot.pending(serial) == 80 and depot.unconfirmed(serial) == 0
  }

  _ = depot.swapped(SwapSent { tram: "T4", on: "D", at: may(3) })
  expect blockers(depot.release("T4")) == ["insufficient D"]

  _ = depot.logged(run(2, 160, "T3").settling([r5]))
  expect depot.unconfirmed("D") == 80 and depot.pending("D") == 0
  expect blockers(depot.release("T4")) == ["unconfirmed D"]
}

fn supervisors_submit_together(depot: Depot, r4: Int) {
  _ = depot.swapped(SwapSent { tram: "T5", on: "G", at: may(1) })
  other = Depot { ..copy depot, supervisor: hire("sam", "supervisor") }

  // The scene's today is the day after February 28.
  on_day = [2, 3].map(days => DutySent {
    starts_at: february(28, 24 * days + 6),
    ends_at: february(28, 24 * days + 22),
    km: 200,
  })

  (first, second) =
    tasks.all(() => depot.release_for(on_day[0], "T5"), () => other.release_for(on_day[1], "T5"))
  (granted, refused) = if first.status() == 201 { (first, second) } else { (second, first) }
  expect granted.status() == 201 and is_refused(refused, 409, "not_fit")
  expect board_ids(depot) == [r4, granted.int_at("id")]
  expect board(depot).json_at("duties.1.is_overdue") == "false"

  plain = depot.release("T5")
  expect plain.status() == 201 and not plain.body.contains("duty") and depot.pending("G") == 200
  expect is_refused(depot.cancel(plain.int_at("id")), 409, "not_outstanding")
}

// T1 to T5 each need one brake. A has 500 km left, D has 50, G has 300 and the rest have 50,000.
fn brake_depot() -> Depot {
  depot = hire_crew()
  for number in 1..=5 {
    tram = """
      \{"number": "T{number}", "positions": [\{"name": "front", "kind": "brake"}]}
      """
    expect depot.supervisor.post("/trams", tram).status() == 201
  }

  for (serial, limit_km, prior_km) in [("A", 1_000, 500), ("D", 1_000, 950), ("G", 300, 0)] {
    add_brake(depot, serial, limit_km, prior_km)
  }

  for serial in ["B", "C", "E", "F"] { add_brake(depot, serial, 50_000, 0) }
  depot
}

fn add_brake(depot: Depot, serial: Str, limit_km: Int, prior_km: Int) {
  brake = json.object().put("serial", serial).put("kind", "brake").put("limit_km", limit_km)
  expect depot.mechanic.post("/parts", brake.put("prior_km", prior_km).finish()).status() == 201
}

fn duty(day: Int, km: Km) -> DutySent {
  DutySent { starts_at: may(day, 6), ends_at: may(day, 22), km }
}

fn run(day: Int, km: Km, tram: Text = "T1") -> RunSent {
  RunSent { tram, started_at: may(day, 6), ended_at: may(day, 22), km }
}

// A part's total, and its pending distance.
fn distances(depot: Depot, serial: Str) -> (Km, Km) { (depot.total(serial), depot.pending(serial)) }

fn blockers(reply: Reply, path: Str = "obstacles") -> List<Text> {
  found = json.decode<Obstacles>(reply.json_at(path))
  found.expired.map(part => "expired {part.serial}")
    + found.unconfirmed.map(part => "unconfirmed {part.serial}")
    + found.insufficient.map(part => "insufficient {part.serial}")
}

fn board(depot: Depot) -> Reply { depot.dispatcher.get("/reports/duties") }

fn board_ids(depot: Depot) -> List<Int> {
  shown = board(depot)
  List.filled_by(shown.int_at("duties.size"), i => shown.int_at("duties.{i}.release"))
}
