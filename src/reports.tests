import json
import server/scenarios
import ./scenes { Depot, SwapSent, add_motor, day_duty, day_run, february, new_depot, with_server }

with scenarios

fn listed(depot: Depot, query: Str) -> List<Text> {
  report = json.decode<NearLimit>(depot.supervisor.get("/reports/near-limit{query}").body)
  report.trams.flat_map(
    worn => worn.parts.map(part => "{worn.tram} {part.serial} {part.remaining_km}")
  )
}

test "the report counts a part's mileage on earlier trams, and puts the most worn first" {
  with_server(() => {
    depot = new_depot()
    expect listed(depot, "").is_empty()

    _ = add_motor(depot.mechanic, "D", "5001")
    _ = depot.swapped(SwapSent { on: "A", at: february(1) })
    _ = depot.swapped(SwapSent { off: "A", on: "B", at: february(2) })
    _ = depot.swapped(SwapSent { tram: "T2", on: "C", at: february(2) })
    _ = depot.swapped(SwapSent { tram: "T2", position: "rear", on: "A", at: february(2) })
    _ = depot.logged(day_run(1, 700))
    _ = depot.logged(day_run(2, 500))
    _ = depot.logged(day_run(2, 200, "T2"))
    _ = depot.swapped(SwapSent { position: "rear", on: "D" })

    expect listed(depot, "") == ["T2 A 100.000", "T2 C 800.000", "T1 B 500.000"]
    expect listed(depot, "?within_km=100") == ["T2 A 100.000"]
    expect listed(depot, "?within_km=99.999").is_empty()
    expect depot.supervisor.get("/reports/near-limit?within_km=-1").status() == 400
  })
}

test "an expired part is in the report while it's on a tram, and not once it's on the shelf" {
  with_server(() => {
    depot = new_depot()
    _ = depot.swapped(SwapSent { on: "A", at: february(1) })
    _ = depot.logged(day_run(1, 1_200))
    expect listed(depot, "?within_km=0") == ["T1 A -200.000"]
    _ = depot.swapped(SwapSent { off: "A" })
    expect listed(depot, "").is_empty()
  })
}

test "the report picks and orders parts by what's left after their unconfirmed distance" {
  with_server(() => {
    depot = new_depot()
    _ = depot.logged(day_run(1, 700))
    _ = depot.swapped(SwapSent { off: "A", on: "B", at: february(2), is_out_of_order: true })
    _ = depot.swapped(SwapSent { tram: "T2", on: "C", at: february(2) })
    _ = depot.logged(day_run(2, 500))
    _ = depot.logged(day_run(2, 200, "T2"))
    _ = depot.swapped(SwapSent { tram: "T2", position: "rear", on: "A" })

    expect listed(depot, "") == ["T2 A 1000.000", "T2 C 800.000", "T1 B 500.000"]
    expect listed(depot, "?within_km=300") == ["T2 A 1000.000"]
    expect listed(depot, "?within_km=299.999").is_empty()
  })
}

test "the report picks and orders parts by what's left after their pending distance" {
  with_server(() => {
    depot = new_depot()
    _ = depot.swapped(SwapSent { on: "A", at: february(1) })
    _ = depot.swapped(SwapSent { tram: "T2", on: "B", at: february(1) })
    _ = (depot.logged(day_run(1, 500)), depot.released_for(day_duty(2, 700), "T2"))

    expect listed(depot, "") == ["T2 B 1000.000", "T1 A 500.000"]
    expect listed(depot, "?within_km=300") == ["T2 B 1000.000"]
    expect listed(depot, "?within_km=299.999").is_empty()
  })
}
