import server/scenarios
import ./scenes { SwapSent, day_run, february, new_depot, with_server }

with scenarios

test "a part earns on every tram that it has been on, and nothing on the shelf" {
  with_server(() => {
    depot = new_depot()
    _ = depot.mechanic.post("/parts", `{"serial":"M/7","kind":"motor","limit_km":900,"prior_km":5}`)
    for day in 1..=6 {
      _ = depot.logged(day_run(day, 100))
      _ = depot.logged(day_run(day, 10, "T2"))
    }

    _ = depot.swapped(SwapSent { on: "M/7", at: february(2) })
    _ = depot.swapped(SwapSent { off: "M/7", at: february(4) })
    _ = depot.swapped(SwapSent { tram: "T2", on: "M/7", at: february(5) })

    shown = depot.dispatcher.get("/parts/m%2F7")
    expect shown.json_at("total_km") == "225.000" and shown.json_at("fittings.0.km") == "200.000"
    expect shown.json_at("fittings.1")
      == `{"tram":"T2","position":"front","fitted_at":"2027-02-05T00:00:00.000Z","km":20.000}`
    expect depot.total("A") == 0 and depot.dispatcher.get("/parts/Z").status() == 404
  })
}

test "a swap that's entered late moves the distance since then to the new part" {
  with_server(() => {
    depot = new_depot()
    _ = depot.swapped(SwapSent { on: "A", at: february(1) })
    for day in 1..=3 { _ = depot.logged(day_run(day, 160)) }
    expect depot.total("A") == 480

    _ = depot.swapped(SwapSent { off: "A", on: "B", at: february(2, 10) })
    expect depot.total("A") == 200 and depot.total("B") == 280
  })
}

test "a part that goes on and comes off during one run earns its share once" {
  with_server(() => {
    depot = new_depot()
    _ = depot.logged(day_run(1, 100))
    _ = depot.swapped(SwapSent { on: "A", at: february(1, 6) })
    _ = depot.swapped(SwapSent { off: "A", on: "B", at: february(1, 7) })
    _ = depot.swapped(SwapSent { off: "B", on: "C", at: february(1, 10) })
    _ = depot.swapped(SwapSent { off: "C", at: february(1, 22) })
    expect depot.total("A") == 6.25 and depot.total("B") == 18.75 and depot.total("C") == 75
  })
}
