import server/scenarios
import ./scenes { SwapSent, day_run, february, new_depot, with_server }

with scenarios

test "a tram shows what's on it now, and what would stop its release" {
  with_server(() => {
    depot = new_depot()
    expect depot.mechanic.get("/trams/T1").json_at("obstacles")
      == `{"expired":[],"unconfirmed":[],"insufficient":[],"empty_positions":["front"]}`

    _ = depot.swapped(SwapSent { on: "A", at: february(1) })
    _ = depot.swapped(SwapSent { off: "A", on: "B", at: february(2) })
    _ = depot.logged(day_run(1, 2_000))
    _ = depot.logged(day_run(2, 150))
    shown = depot.mechanic.get("/trams/T1")
    expect shown.json_at("can_be_released") == "true"
    expect shown.json_at("positions.0.part")
      == `{"serial":"B","limit_km":1000.000,"total_km":150.000,"unconfirmed_km":0.000,`
        + `"pending_km":0.000}`
    expect shown.json_at("positions.1") == `{"position":"rear","kind":"motor","is_required":false}`

    _ = depot.swapped(SwapSent { position: "rear", on: "A" })
    worn = depot.mechanic.get("/trams/T1")
    expect worn.json_at("can_be_released") == "false"
    expect worn.json_at("obstacles.expired.0.remaining_km") == "-1000.000"
  })
}
