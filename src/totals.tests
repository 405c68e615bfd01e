import server/scenarios
import ./scenes { RunSent, SwapSent, day_run, february, new_depot, with_server }

with scenarios

test "a part earns on every tram that it has been on, and nothing on the shelf" {
  with_server(() => {
    depot = new_depot()
    _ = depot.mechanic.post("/parts", `{"serial":"M/7","kind":"motor","limit_km":900,"prior_km":5}`)
    for day in 1..=6 {
      _ = depot.logged(day_run(day, 100))
      _ = depot.logged(day_run(day, 10, "T2"))
    }

    _ = depot.swapped(SwapSent { on: "M/7", at: february(2) })
    _ = depot.swapped(SwapSent { off: "M/7", at: february(4) })
    _ = depot.swapped(SwapSent { tram: "T2", on: "M/7", at: february(5) })

    shown = depot.dispatcher.get("/parts/m%2F7")
    expect shown.json_at("total_km") == "225.000" and shown.json_at("fittings.0.km") == "200.000"
    expect shown.json_at("fittings.1")
      == `{"tram":"T2","position":"front","fitted_at":"2027-02-05T00:00:00.000Z","km":20.000}`
    expect depot.total("A") == 0 and depot.dispatcher.get("/parts/Z").status() == 404
  })
}

test "a swap that's entered late moves the distance since then to the new part" {
  with_server(() => {
    depot = new_depot()
    _ = depot.swapped(SwapSent { on: "A", at: february(1) })
    for day in 1..=3 { _ = depot.logged(day_run(day, 160)) }
    expect depot.total("A") == 480

    _ = depot.swapped(SwapSent { off: "A", on: "B", at: february(2, 10) })
    expect depot.total("A") == 200 and depot.total("B") == 280
  })
}

test "a part that goes on and comes off during one run earns its share once" {
  with_server(() => {
    depot = new_depot()
    _ = depot.logged(day_run(1, 100))
    _ = depot.swapped(SwapSent { on: "A", at: february(1, 6) })
    _ = depot.swapped(SwapSent { off: "A", on: "B", at: february(1, 7) })
    _ = depot.swapped(SwapSent { off: "B", on: "C", at: february(1, 10) })
    _ = depot.swapped(SwapSent { off: "C", at: february(1, 22) })
    expect depot.total("A") == 6.25 and depot.total("B") == 18.75 and depot.total("C") == 75
  })
}

// The proof of a total takes these queries' answers on trust, so this puts a fitting's ends before,
// on, within, between and after some runs. A part that never comes off has an `end` of 10.
test "a part earns its hours of its own tram's runs, wherever its fitting begins and ends" {
  set_time_limit(120s)
  start = each(0..10)
  end = each(start + 1..=10)
  with_server(() => {
    depot = new_depot()
    _ = depot.correct_run(depot.logged(hours_run(3, 4, 777)), none)
    _ = depot.logged(RunSent { ..hours_run(2, 7, 555), tram: "T2" })
    for run in [hours_run(1, 3, 2), hours_run(3, 5, 20), hours_run(6, 8, 200)] {
      _ = depot.logged(run)
    }

    _ = depot.swapped(SwapSent { on: "A", at: february(1, start) })
    if end < 10 {
      _ = depot.swapped(SwapSent { off: "A", at: february(1, end) })
    }

    km_by_hour = [0, 1, 1, 10, 10, 0, 100, 100, 0, 0]
    expect depot.total("A").units == 1000 * km_by_hour[start..end].sum()
  })
}

// A tram's page reads both parts together, and a part's page reads it alone. A is away from 2 to 7,
// and B's stay overlaps that gap in every way.
test "parts that share a tram's readings each earn their own hours" {
  set_time_limit(120s)
  start = each(0..9)
  end = each(start + 1..=9)
  with_server(() => {
    depot = new_depot()
    for run in [hours_run(1, 3, 2), hours_run(3, 5, 20), hours_run(6, 8, 200)] {
      _ = depot.logged(run)
    }

    swapped = depot.swap_all([
      SwapSent { on: "A", at: february(1, 0) },
      SwapSent { off: "A", at: february(1, 2) },
      SwapSent { on: "A", at: february(1, 7) },
      SwapSent { position: "rear", on: "B", at: february(1, start) },
      SwapSent { position: "rear", off: "B", at: february(1, end) },
      SwapSent { position: "rear", on: "B" },
    ])
    expect swapped.status() == 201

    km_by_hour = [0, 1, 1, 10, 10, 0, 100, 100, 0]
    shown = depot.supervisor.get("/trams/T1")
    expect shown.json_at("positions.0.part.total_km") == "101.000" and depot.total("A") == 101
    expect shown.json_at("positions.1.part.total_km") == "{km_by_hour[start..end].sum()}.000"
  })
}

fn hours_run(start: Int, end: Int, km: Km) -> RunSent {
  RunSent { started_at: february(1, start), ended_at: february(1, end), km }
}
