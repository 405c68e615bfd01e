// Tests that cover every route.
import server/access_test { Customer }
import server/request_search
import server/scenarios { TestClient, anonymous }
import server/test_db
import ./scenes {
  Depot, SwapSent, admin, day_duty, day_run, february, hire, is_refused, with_server,
}

with scenarios

// Each route, and the one role that may call it. With none, any role may.
const routes: List<(Str, Str, Str?)> = [
  ("POST", "/accounts", "admin"),
  ("GET", "/accounts", "admin"),
  ("POST", "/accounts/99/token", "admin"),
  ("DELETE", "/accounts/99/token", "admin"),
  ("POST", "/trams", "supervisor"),
  ("PUT", "/trams/T1/positions/front", "supervisor"),
  ("POST", "/trams/T1/releases", "supervisor"),
  ("POST", "/releases/1/cancellation", "supervisor"),
  ("POST", "/parts/A/correction", "supervisor"),
  ("POST", "/parts/A/scrapping", "supervisor"),
  ("GET", "/reports/near-limit", "supervisor"),
  ("POST", "/parts", "mechanic"),
  ("POST", "/swaps", "mechanic"),
  ("POST", "/swaps/correction", "mechanic"),
  ("POST", "/runs", "dispatcher"),
  ("POST", "/runs/1/correction", "dispatcher"),
  ("GET", "/reports/duties", none),
  ("GET", "/trams", none),
  ("GET", "/trams/T1", none),
  ("GET", "/trams/T1/swaps", none),
  ("GET", "/trams/T1/runs", none),
  ("GET", "/trams/T1/releases", none),
  ("GET", "/parts", none),
  ("GET", "/parts/A", none),
]

fn all_roles(depot: Depot) -> List<(Text, TestClient)> {
  [
    ("admin", admin()),
    ("mechanic", depot.mechanic),
    ("dispatcher", depot.dispatcher),
    ("supervisor", depot.supervisor),
  ]
}

test "each route admits its own role, and no other" {
  with_server(() => {
    callers = all_roles(scenes.new_depot())
    for (method, path, allowed) in routes {
      expect anonymous().call(method, path, "").status() == 401
      for (role, client) in callers {
        status = client.call(method, path, "").status()
        expect status != 401 and (status == 403) == (allowed is some(only) and only != role)
      }
    }
  })
}

// The query names that README.md gives, each with the routes that take it.
fn is_taken(method: Str, path: Str, name: Str) -> Bool {
  lists = [
    "/accounts", "/trams", "/parts", "/trams/T1/swaps", "/trams/T1/runs", "/trams/T1/releases",
  ]
  match name {
    "after" | "limit" => method == "GET" and lists.has(path)
    "within_km" => path == "/reports/near-limit"
    else => false
  }
}

fn expect_name_is_judged(name: Str) {
  with_server(() => {
    callers = all_roles(scenes.new_depot())
    query = "?{name.percent_encode()}={if name == "after" { "" } else { "1" }}"
    for (method, path, allowed) in routes {
      expect anonymous().call(method, path + query, "").status() == 401
      for (role, client) in callers {
        reply = client.call(method, path + query, "")
        if allowed is some(only) and only != role {
          expect reply.status() == 403
        } else if is_taken(method, path, name) {
          expect reply.status() == 200
        } else {
          expect is_refused(reply, 400, "unknown_name") and reply.text_at("field") == name
        }
      }
    }
  })
}

test "each route takes its own query names, and refuses the others once it has admitted the caller" {
  expect_name_is_judged(each("after", "limit", "within_km", "Limit", "within_km ", "\{field}", ""))
}

type QueryName = Text where it.size <= 40

test "each route refuses any query name that it doesn't take" (name: QueryName) {
  set_time_limit(120s)
  expect_name_is_judged(name)
}

test "a query is judged however it's written, and before a repeat's key" {
  with_server(() => {
    depot = scenes.new_depot()
    for query in ["?", "?&", "?l%69mit=1&"] {
      expect depot.mechanic.get("/parts{query}").status() == 200
    }

    expect depot.mechanic.call("HEAD", "/parts?limit=1", "").status() == 200
    expect depot.mechanic.get("/parts?limit=1&afer&x=2").text_at("field") == "afer"

    keyed = depot.mechanic.with_header("idempotency-key", "once")
    part = `{"serial":"D","kind":"motor","limit_km":1000}`
    expect keyed.post("/parts?prior_km=900", part).text_at("field") == "prior_km"
    expect keyed.get("/parts/D").status() == 404
    expect keyed.post("/parts", part).status() == 201
    expect keyed.post("/parts?prior_km=900", part).text_at("field") == "prior_km"
  })
}

// Sends most routes a request that works, for the searches below to start from. The whole depot
// shares its data, so a "customer" is just a crew.
fn set_up_crew(name: Str) -> Customer {
  depot = Depot {
    mechanic: hire("{name} the mechanic", "mechanic"),
    dispatcher: hire("{name} the dispatcher", "dispatcher"),
    supervisor: hire("{name} the supervisor", "supervisor"),
  }

  (tram, first, second) = ("{name}-tram", "{name}-1", "{name}-2")
  _ = scenes.add_tram(depot.supervisor, tram)
  _ = depot.supervisor.put("/trams/{tram}/positions/axle", `{"kind":"wheel","is_required":false}`)
  for serial in [first, second] { _ = scenes.add_motor(depot.mechanic, serial) }
  _ = depot.supervisor.post("/parts/{first}/correction", `{"reason":"a slip","limit_km":200}`)
  _ = scenes.add_motor(depot.mechanic, "{name}-spare")
  _ = depot.supervisor.post("/parts/{name}-spare/correction", `{"reason":"a slip","kind":"brake"}`)
  _ = depot.scrap("{name}-spare")

  _ = depot.swapped(SwapSent { tram, on: first, at: february(1) })
  swap = SwapSent { tram, off: first, on: second, at: february(3) }
  _ = depot.correct_swaps([depot.swapped(swap)], [SwapSent { ..swap, at: february(2, 12) }])
  _ = depot.correct_run(depot.logged(day_run(2, 900, tram)), day_run(2, 90, tram))
  _ = depot.release(tram)
  _ = depot.cancel(depot.released_for(day_duty(3, 10), tram))
  _ = depot.logged(day_run(3, 10, tram).settling([depot.released_for(day_duty(3, 10), tram)]))
  _ = depot.released_for(day_duty(4, 10), tram)
  _ = depot.supervisor.get("/parts/{first}")
  for tail in ["", "/swaps", "/runs", "/releases"] {
    _ = depot.supervisor.get("/trams/{tram}{tail}")
  }

  Customer {
    people: [depot.supervisor, depot.mechanic, depot.dispatcher],
    never_changes: [
      ([depot.supervisor, depot.dispatcher], "select * from swap"),
      ([depot.supervisor, depot.dispatcher], "select * from fitting"),
      ([depot.supervisor, depot.mechanic], "select * from run"),
      ([depot.supervisor, depot.mechanic], "select * from settlement"),
      ([depot.mechanic, depot.dispatcher], "select * from release"),
      ([depot.mechanic, depot.dispatcher], "select * from scrapping"),
    ],
  }
}

// This finds the routes by itself, so it also covers any that are added later.
test "no route lets a role change another role's records" {
  set_time_limit(5m)
  access_test.run(with_server, set_up_crew, read_rows: test_db.rows, [
    :shared("/*"),
    :untested("/accounts/*"),  // Only the admin can call these, and accounts.tests does.
  ])
}

const admin_routes: List<Str> = [
  "POST /accounts",
  "POST /accounts/:id/token",
  "DELETE /accounts/:id/token",
]

// Each seed starts many servers beside Postgres, so all 128 would take most of an hour.
type FirstSeeds = request_search.Seed where it < 3

test "no generated request panics or gets a 500" (seed: FirstSeeds) {
  set_time_limit(15m)
  request_search.run(with_server, seed, set_up_crew, except: admin_routes, requests: 100)
}
