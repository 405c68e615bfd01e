import tasks
import server/db
import server/scenarios
import server/test_db
import ./scenes { SwapSent, day_duty, day_run, february, is_refused, new_depot, with_server }

with scenarios

test "a tram is released until a part has run its last meter, and the refusal names each part" {
  with_server(() => {
    depot = new_depot()
    _ = depot.swapped(SwapSent { on: "A", at: february(1) })
    _ = depot.swapped(SwapSent { position: "rear", on: "B", at: february(1) })
    _ = depot.logged(day_run(1, 999.999))
    expect depot.release().status() == 201

    _ = depot.logged(day_run(2, 0.001))
    refused = depot.release()
    expect is_refused(refused, 409, "not_fit")
    expect refused.text_at("error")
      == "Tram T1 can't be released: part A at front has used up its life, "
        + "part B at rear has used up its life."
    expect refused.json_at("obstacles.expired.0")
      == `{"position":"front","serial":"A","limit_km":1000.000,"total_km":1000.000,`
        + `"unconfirmed_km":0.000,"pending_km":0.000,"remaining_km":0.000}`

    listed = depot.dispatcher.get("/trams/T1/releases")
    expect listed.int_at("items.size") == 1 and listed.int_at("items.0.released_by") == 4
  })
}

test "a tram isn't released for a duty that would take a part to its last meter" {
  with_server(() => {
    depot = new_depot()
    _ = depot.swapped(SwapSent { on: "A", at: february(1) })
    _ = depot.logged(day_run(1, 500))
    _ = depot.released_for(day_duty(2, 400))

    refused = depot.release_for(day_duty(3, 100))
    expect is_refused(refused, 409, "not_fit")
    expect refused.text_at("error")
      == "Tram T1 can't be released: part A at front would use up its life."
    expect refused.json_at("obstacles")
      == `{"expired":[],"unconfirmed":[],"insufficient":[{"position":"front","serial":"A",`
        + `"limit_km":1000.000,"total_km":500.000,"unconfirmed_km":0.000,"pending_km":500.000,`
        + `"remaining_km":500.000}],"empty_positions":[]}`
    expect depot.pending("A") == 400 and depot.release_for(day_duty(3, 99.999)).status() == 201
  })
}

test "a new duty is only pending for the hours that have the part and no run" {
  with_server(() => {
    depot = new_depot()
    _ = depot.swapped(SwapSent { on: "A", at: february(2, 10) })
    _ = depot.logged(scenes.RunSent { ..day_run(2, 0), started_at: february(2, 14) })
    expect depot.release_for(day_duty(2, 4_000)).json_at("obstacles.insufficient.0.pending_km")
      == "1000.000"
    expect depot.release_for(day_duty(2, 3_999)).status() == 201
  })
}

test "a worn part blocks whichever tram it moves to, and taking it off isn't enough" {
  with_server(() => {
    depot = new_depot()
    _ = depot.swapped(SwapSent { on: "A", at: february(1) })
    _ = depot.logged(day_run(1, 1_000))
    _ = depot.swap_all([SwapSent { off: "A" }, SwapSent { tram: "T2", on: "A" }])
    expect depot.release("T2").text_at("obstacles.expired.0.serial") == "A"
    expect depot.release().text_at("error") == "Tram T1 can't be released: front is empty."

    _ = depot.swapped(SwapSent { on: "B" })
    expect depot.release().status() == 201
  })
}

test "a release is recorded for its own tram, and a refusal records nothing" {
  with_server(() => {
    depot = new_depot()
    _ = depot.swapped(SwapSent { tram: "T2", on: "A" })
    expect depot.release("T1").status() == 409
    released = depot.release("T2")

    expect depot.mechanic.get("/trams/T1/releases").json_at("items") == "[]"
    expect depot.mechanic.get("/trams/T2/releases").json_at("items") == "[{released.body}]"
  })
}

test "a distance in the query is refused, and isn't taken for a release with no duty" {
  with_server(() => {
    depot = new_depot()
    _ = depot.swapped(SwapSent { on: "A" })
    refused = depot.supervisor.post("/trams/T1/releases?km=2000", "")
    expect refused.status() == 400 and refused.text_at("field") == "km"
    expect depot.mechanic.get("/trams/T1/releases").json_at("items") == "[]"
  })
}

test "a release keeps the positions that were empty, whatever becomes of them" {
  with_server(() => {
    depot = new_depot()
    (sue, front) = (depot.supervisor, "/trams/T1/positions/front")
    _ = sue.put("/trams/T1/positions/NULL", `{"kind":"wheel","is_required":false}`)
    expect depot.release().json_at("obstacles.empty_positions") == `["front"]`

    _ = sue.put(front, `{"kind":"motor","is_required":false}`)
    released = depot.release()
    expect released.json_at("empty_positions") == `["front","rear","NULL"]`

    _ = sue.put(front, `{"kind":"motor","is_required":true}`)
    _ = depot.swapped(SwapSent { on: "A" })
    expect sue.get("/trams/T1/releases").json_at("items") == "[{released.body}]"
  })
}

test "a release with no empty position says so, and one from before they were kept doesn't" {
  with_server(() => {
    depot = new_depot()
    with db.Pool = db.new_pool(), db.Db = test_db.of_scene() {
      _ = db.execute("insert into release (tram_id, released_by, released_at) values (1, 4, now())")
    }

    _ = depot.swap_all([SwapSent { on: "A" }, SwapSent { position: "rear", on: "B" }])
    expect depot.release().json_at("empty_positions") == "[]"

    listed = depot.mechanic.get("/trams/T1/releases")
    expect listed.json_at("items.0.empty_positions") == "[]"
    expect not listed.json_at("items.1").contains("empty_positions")
  })
}

test "a repeated key doesn't bring back a release from before the part expired" {
  with_server(() => {
    depot = new_depot()
    supervisor = depot.supervisor.with_header("idempotency-key", "morning")
    _ = depot.swapped(SwapSent { on: "A", at: february(1) })
    expect supervisor.post("/trams/T1/releases", "").status() == 201
    _ = depot.logged(day_run(1, 1_000))
    expect supervisor.post("/trams/T1/releases", "").status() == 409
  })
}

// The tram has an expired part both before the swap and after it, so a release that saw some of
// each state is the only kind that could pass.
test "a release that races a swap sees all of it or none of it" {
  with_server(() => {
    depot = new_depot()
    _ = depot.swapped(SwapSent { on: "A", at: february(1) })
    _ = depot.logged(day_run(1, 1_000))
    late = SwapSent { off: "A", on: "B", at: february(1, 1) }
    (swapped, released) =
      simulate(only: [], () => tasks.all(() => depot.swap(late), () => depot.release()))
    expect swapped.status() == 201 and is_refused(released, 409, "not_fit")
  })
}
