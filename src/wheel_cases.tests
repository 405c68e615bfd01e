// Follows four trams through mistyped duties and options, a breakdown and a swap that's sent twice.
// Each case goes on from where the last one ended. test/current_time.py has one more.
import json
import tasks
import server/scenarios { Reply }
import ./scenes {
  Depot, DutySent, RunSent, SwapSent, hire, hire_crew, is_refused, may, with_server,
}
import ./terms { Km }

with scenarios

test "wrong dates, misspelled options and repeats are refused, and a repaired tram goes out again" {
  with_server(() => {
    depot = wheel_depot()
    a_duty_before_the_wheel_went_on(depot)
    a_duty_on_a_day_that_is_logged(depot)
    (r1, r2, run) = a_tram_comes_in_early(depot)
    its_run_is_voided_and_entered_again(depot, r1, r2, run)
    options_are_misspelled(depot)
    a_marked_swap_is_sent_again(depot)
  })
}

fn a_duty_before_the_wheel_went_on(depot: Depot) {
  expect is_refused(depot.release_for(duty(8, 6, 22, 160)), 409, "not_fit")
  year = 24h * 365
  last_year = DutySent { starts_at: may(8, 6) - year, ends_at: may(8, 22) - year, km: 160 }
  for early in [last_year, duty(1, -8, 0, 160)] {
    expect is_refused(depot.release_for(early), 409, "duty_too_early")
  }

  id = depot.released_for(duty(1, -1, 1, 18))
  expect depot.pending("A") == 9 and depot.cancel(id).status() == 200
}

fn a_duty_on_a_day_that_is_logged(depot: Depot) {
  _ = depot.logged(RunSent { started_at: may(2, 6), ended_at: may(2, 22), km: 5 })
  expect is_refused(depot.release_for(duty(2, 6, 22, 160)), 409, "duty_too_early")
  _ = depot.released_for(duty(2, 6, 23, 17))
  expect distances(depot, "A") == (49_995, 1)
  expect is_refused(depot.release_for(duty(2, 6, 22, 160)), 409, "duty_overlaps")
}

fn a_tram_comes_in_early(depot: Depot) -> (Int, Int, Int) {
  r1 = release_t2(depot, 6, 140).int_at("id")
  expect is_refused(release_t2(depot, 14, 10), 409, "duty_overlaps")

  run = depot.logged(morning_run(r1))
  expect is_refused(release_t2(depot, 9, 10), 409, "duty_overlaps")
  refused = release_t2(depot, 14, 115)
  expect is_refused(refused, 409, "not_fit")
  expect refused.text_at("obstacles.insufficient.0.serial") == "B"

  r2 = release_t2(depot, 10, 70).int_at("id")
  expect distances(depot, "B") == (49_885, 70)
  listed = depot.mechanic.get("/trams/T2/releases")
  expect listed.int_at("items.1.id") == r1
  expect listed.json_at("items.1.duty") == json.encode(duty(2, 6, 22, 140))
  (r1, r2, run)
}

fn its_run_is_voided_and_entered_again(depot: Depot, r1: Int, r2: Int, run: Int) {
  expect depot.correct_run(run, none).status() == 200 and distances(depot, "B") == (49_850, 210)

  // T1's duty is first on the board.
  board = depot.dispatcher.get("/reports/duties")
  for (entry, release) in [("duties.1", r1), ("duties.2", r2)] {
    expect board.int_at("{entry}.release") == release and board.json_at("{entry}.is_fit") == "false"
  }

  _ = depot.logged(morning_run(r1))
  expect distances(depot, "B") == (49_885, 70) and depot.cancel(r2).status() == 200

  other = Depot { ..copy depot, supervisor: hire("sam", "supervisor") }
  (first, second) = tasks.all(() => release_t2(depot, 14, 10), () => release_t2(other, 14, 10))
  expect [first, second].count(reply => reply.status() == 201) == 1
  expect [first, second].count(reply => is_refused(reply, 409, "duty_overlaps")) == 1
}

fn options_are_misspelled(depot: Depot) {
  sue = depot.supervisor
  report = sue.get("/reports/near-limit?within=20000")
  expect report.status() == 400 and report.text_at("field") == "within"
  expect depot.mechanic.get("/reports/near-limit?within=20000").status() == 403
  expect sue.get("/reports/near-limit?within_km=20000").contains(`"tram":"T3"`)

  release = sue.post("/trams/T3/releases?km=2000", "")
  expect release.status() == 400 and release.text_at("field") == "km"
  expect sue.get("/trams/T3/releases").json_at("items") == "[]"

  page = sue.get("/parts?limit=1")
  expect page.int_at("items.size") == 1 and page.text_at("items.0.serial") == "A"
  expect sue.get("/parts?limit=1&after={page.text_at("next")}").text_at("items.0.serial") == "B"
}

fn a_marked_swap_is_sent_again(depot: Depot) {
  swap = SwapSent { tram: "T4", position: "left", off: "F", on: "G", is_out_of_order: true }
  at = json.decode<Moment>(depot.swap(swap).json_at("swaps.0.at"))
  expect is_refused(depot.swap(SwapSent { ..copy swap, off: "f", on: "g" }), 409, "repeated_swap")
  expect depot.mechanic.get("/parts/F").int_at("open_swaps.size") == 1
  expect depot.swap(SwapSent { ..swap, at: at + 1ms }).status() == 201
}

// T1 to T4 each need one wheel, and have A, B, C and E. A has 10 km left, B 150 and C 10,000.
fn wheel_depot() -> Depot {
  depot = hire_crew()
  worn = [("A", 49_990), ("B", 49_850), ("C", 40_000)]
  for (serial, prior_km) in worn[..] + [("D", 0), ("E", 0), ("F", 0), ("G", 0)] {
    wheel = json.object().put("serial", serial).put("kind", "wheel").put("limit_km", 50_000)
    expect depot.mechanic.post("/parts", wheel.put("prior_km", prior_km).finish()).status() == 201
  }

  for (tram, serial) in [("T1", "A"), ("T2", "B"), ("T3", "C"), ("T4", "E")] {
    body = """
      \{"number": "{tram}", "positions": [\{"name": "left", "kind": "wheel"}]}
      """
    expect depot.supervisor.post("/trams", body).status() == 201
    _ = depot.swapped(SwapSent { tram, position: "left", on: serial, at: may(1) })
  }

  depot
}

fn duty(day: Int, start: Int, end: Int, km: Km) -> DutySent {
  DutySent { starts_at: may(day, start), ends_at: may(day, end), km }
}

// For the 2nd, from that hour until 22:00.
fn release_t2(depot: Depot, start: Int, km: Km) -> Reply {
  depot.release_for(duty(2, start, 22, km), "T2")
}

fn morning_run(settles: Int) -> RunSent {
  RunSent { tram: "T2", started_at: may(2, 6), ended_at: may(2, 10), km: 35, settles: [settles] }
}

// A part's total, and its pending distance.
fn distances(depot: Depot, serial: Str) -> (Km, Km) { (depot.total(serial), depot.pending(serial)) }
