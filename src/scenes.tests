// Helpers for the tests that run the real server beside an empty database, on a simulated network
// and clock. The clock starts on 2027-03-01, just after 09:00 UTC.
import json { Json }
import time
import server/db { Schema }
import server/scenarios { Reply, TestClient, as_user }
import server/test_db
import ./database
import ./main
import ./terms { Km }

const admin_token: Str = "the-admins-token-for-tests"

pub fn with_server(scene: fn()) {
  test_db.run(main.main, database.Migrations.steps, settings: ["ADMIN_TOKEN={admin_token}"], scene)
}

pub fn with_token(name: Str, token: Str) -> TestClient {
  as_user(name).with_header("authorization", "Bearer {token}")
}

pub fn admin() -> TestClient { with_token("admin", admin_token) }

pub fn add_account(client: TestClient, name: Str, role: Str) -> Reply {
  client.post("/accounts", json.object().put("name", name).put("role", role).finish())
}

pub fn hire(name: Str, role: Str) -> TestClient {
  with_token(name, add_account(admin(), name, role).text_at("token"))
}

// Adds a tram with two positions for motors, "front" and "rear". Only the front one is required.
pub fn add_tram(supervisor: TestClient, number: Str) -> Reply {
  supervisor.post(
    "/trams",
    """
      \{"number": "{number}", "positions": [
        \{"name": "front", "kind": "motor"},
        \{"name": "rear", "kind": "motor", "is_required": false}]}
      """,
  )
}

// Whether the reply has this status and this code.
pub fn is_refused(reply: Reply, status: Int, code: Str) -> Bool {
  reply.status() == status and reply.text_at("code") == code
}

pub fn add_motor(mechanic: TestClient, serial: Str, limit_km: Str = "1000") -> Reply {
  mechanic.post(
    "/parts",
    "\{\"serial\": \"{serial}\", \"kind\": \"motor\", \"limit_km\": {limit_km}}",
  )
}

pub data Depot { mechanic: TestClient, dispatcher: TestClient, supervisor: TestClient }

pub fn hire_crew() -> Depot {
  Depot {
    mechanic: hire("mo", "mechanic"),
    dispatcher: hire("di", "dispatcher"),
    supervisor: hire("sue", "supervisor"),
  }
}

// Has the trams T1 and T2, and the motors A, B and C, which each have a limit of 1,000 km.
pub fn new_depot() -> Depot {
  depot = hire_crew()
  for number in ["T1", "T2"] { expect add_tram(depot.supervisor, number).status() == 201 }
  for serial in ["A", "B", "C"] { expect add_motor(depot.mechanic, serial).status() == 201 }
  depot
}

// A time in the month before the scene begins.
pub fn february(day: Int, hour: Int = 0) -> Moment {
  (time.Date.of(2027, 2, day) else panic("that's a day in February")).start_of_day() + 1h * hour
}

// A time in May of the year before.
pub fn may(day: Int, hour: Int = 0) -> Moment {
  (time.Date.of(2026, 5, day) else panic("that's a day in May")).start_of_day() + 1h * hour
}

pub data SwapSent is Json {
  tram: Text = "T1",
  position: Text = "front",
  off: Text? = none,
  on: Text? = none,
  at: Moment? = none,
  is_out_of_order: Bool = false,
}

pub fn send_swaps(mechanic: TestClient, swaps: [SwapSent]) -> Reply {
  mechanic.post("/swaps", json.object().put("swaps", swaps).finish())
}

pub fn Depot.swap_all(self, swaps: [SwapSent]) -> Reply { send_swaps(@mechanic, swaps) }
pub fn Depot.swap(self, swap: SwapSent) -> Reply { @swap_all([swap]) }

// For a swap that has to be accepted. Returns its id.
pub fn Depot.swapped(self, swap: SwapSent) -> Int { @swap(swap).int_at("swaps.0.id") }

pub fn Depot.correct_swaps(self, ids: [Int], replacements: [SwapSent]) -> Reply {
  body = json.object().put("reason", "a slip").put("void", ids).put("replacements", replacements)
  @mechanic.post("/swaps/correction", body.finish())
}

pub data RunSent is Json {
  tram: Text = "T1",
  started_at: Moment,
  ended_at: Moment,
  km: Km,
  settles: List<Int>? = none,
}

pub fn RunSent.settling(self, ids: List<Int>) -> RunSent { RunSent { ..self, settles: ids } }

// A run from 06:00 to 22:00 on that day in February.
pub fn day_run(day: Int, km: Km, tram: Text = "T1") -> RunSent {
  RunSent { tram, started_at: february(day, 6), ended_at: february(day, 22), km }
}

pub fn Depot.log(self, run: RunSent) -> Reply { @dispatcher.post("/runs", json.encode(run)) }

// For a run that has to be accepted. Returns its id.
pub fn Depot.logged(self, run: RunSent) -> Int { @log(run).int_at("id") }

pub fn Depot.total(self, serial: Str) -> Km {
  json.decode<Km>(@supervisor.get("/parts/{serial}").json_at("total_km"))
}

pub fn Depot.unconfirmed(self, serial: Str) -> Km {
  json.decode<Km>(@supervisor.get("/parts/{serial}").json_at("unconfirmed_km"))
}

pub fn Depot.pending(self, serial: Str) -> Km {
  json.decode<Km>(@supervisor.get("/parts/{serial}").json_at("pending_km"))
}

pub fn Depot.release(self, tram: Str = "T1") -> Reply {
  @supervisor.post("/trams/{tram}/releases", "")
}

pub data DutySent is Json { starts_at: Moment, ends_at: Moment, km: Km }

// A duty from 06:00 to 22:00 on that day in February.
pub fn day_duty(day: Int, km: Km) -> DutySent {
  DutySent { starts_at: february(day, 6), ends_at: february(day, 22), km }
}

pub fn Depot.release_for(self, duty: DutySent, tram: Str = "T1") -> Reply {
  @supervisor.post("/trams/{tram}/releases", json.object().put("duty", duty).finish())
}

// For a release that has to be granted. Returns its id.
pub fn Depot.released_for(self, duty: DutySent, tram: Str = "T1") -> Int {
  @release_for(duty, tram).int_at("id")
}

pub fn Depot.cancel(self, id: Int) -> Reply {
  @supervisor.post("/releases/{id}/cancellation", `{"reason":"no driver"}`)
}

pub fn Depot.correct_run(self, id: Int, replacement: RunSent?) -> Reply {
  body = json.object().put("reason", "a slip").put("replacement", replacement).finish()
  @dispatcher.post("/runs/{id}/correction", body)
}

pub fn Depot.correct_part(self, serial: Str, limit_km: Km?, prior_km: Km?) -> Reply {
  body = json.object().put("reason", "a slip").put("limit_km", limit_km).put("prior_km", prior_km)
  @supervisor.post("/parts/{serial}/correction", body.finish())
}

pub fn Depot.scrap(self, serial: Str, reason: Str = "Cracked") -> Reply {
  @supervisor.post("/parts/{serial}/scrapping", json.object().put("reason", reason).finish())
}
