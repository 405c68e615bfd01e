import json
import server/scenarios
import ./scenes {
  Depot, DutySent, SwapSent, add_motor, day_duty, day_run, february, new_depot, with_server,
}

with scenarios

fn listed(depot: Depot, query: Str) -> List<Text> {
  report = json.decode<NearLimit>(depot.supervisor.get("/reports/near-limit{query}").body)
  report.trams.flat_map(
    worn => worn.parts.map(part => "{worn.tram} {part.serial} {part.remaining_km}")
  )
}

test "the report counts a part's mileage on earlier trams, and puts the most worn first" {
  with_server(() => {
    depot = new_depot()
    expect listed(depot, "").is_empty()

    _ = add_motor(depot.mechanic, "D", "5001")
    _ = depot.swapped(SwapSent { on: "A", at: february(1) })
    _ = depot.swapped(SwapSent { off: "A", on: "B", at: february(2) })
    _ = depot.swapped(SwapSent { tram: "T2", on: "C", at: february(2) })
    _ = depot.swapped(SwapSent { tram: "T2", position: "rear", on: "A", at: february(2) })
    _ = depot.logged(day_run(1, 700))
    _ = depot.logged(day_run(2, 500))
    _ = depot.logged(day_run(2, 200, "T2"))
    _ = depot.swapped(SwapSent { position: "rear", on: "D" })

    expect listed(depot, "") == ["T2 A 100.000", "T2 C 800.000", "T1 B 500.000"]
    expect listed(depot, "?within_km=100") == ["T2 A 100.000"]
    expect listed(depot, "?within_km=99.999").is_empty()
    expect depot.supervisor.get("/reports/near-limit?within_km=-1").status() == 400
  })
}

test "a misspelled margin is refused, and isn't taken for the default" {
  with_server(() => {
    refused = new_depot().supervisor.get("/reports/near-limit?within=20000")
    expect refused.status() == 400 and refused.text_at("field") == "within"
  })
}

test "an expired part is in the report while it's on a tram, and not once it's on the shelf" {
  with_server(() => {
    depot = new_depot()
    _ = depot.swapped(SwapSent { on: "A", at: february(1) })
    _ = depot.logged(day_run(1, 1_200))
    expect listed(depot, "?within_km=0") == ["T1 A -200.000"]
    _ = depot.swapped(SwapSent { off: "A" })
    expect listed(depot, "").is_empty()
  })
}

test "the report picks and orders parts by what's left after their unconfirmed distance" {
  with_server(() => {
    depot = new_depot()
    _ = depot.logged(day_run(1, 700))
    _ = depot.swapped(SwapSent { off: "A", on: "B", at: february(2), is_out_of_order: true })
    _ = depot.swapped(SwapSent { tram: "T2", on: "C", at: february(2) })
    _ = depot.logged(day_run(2, 500))
    _ = depot.logged(day_run(2, 200, "T2"))
    _ = depot.swapped(SwapSent { tram: "T2", position: "rear", on: "A" })

    expect listed(depot, "") == ["T2 A 1000.000", "T2 C 800.000", "T1 B 500.000"]
    expect listed(depot, "?within_km=300") == ["T2 A 1000.000"]
    expect listed(depot, "?within_km=299.999").is_empty()
  })
}

test "the report picks and orders parts by what's left after their pending distance" {
  with_server(() => {
    depot = new_depot()
    _ = depot.swapped(SwapSent { on: "A", at: february(1) })
    _ = depot.swapped(SwapSent { tram: "T2", on: "B", at: february(1) })
    _ = (depot.logged(day_run(1, 500)), depot.released_for(day_duty(2, 700), "T2"))

    expect listed(depot, "") == ["T2 B 1000.000", "T1 A 500.000"]
    expect listed(depot, "?within_km=300") == ["T2 B 1000.000"]
    expect listed(depot, "?within_km=299.999").is_empty()
  })
}

fn board(depot: Depot) -> List<BoardEntry> {
  json.decode<Board>(depot.dispatcher.get("/reports/duties").body).duties
}

test "the board has the outstanding duties, by their start and then by release" {
  with_server(() => {
    depot = new_depot()
    expect board(depot).is_empty()

    _ = depot.swapped(SwapSent { on: "A", at: february(1) })
    _ = depot.swapped(SwapSent { tram: "T2", on: "B", at: february(1) })
    ids = [(3, "T2"), (3, "T1"), (2, "T1"), (4, "T1"), (5, "T1")].map(
      ((day, tram)) => depot.released_for(day_duty(day, 10), tram)
    )
    _ = (depot.release(), depot.cancel(ids[3]), depot.logged(day_run(5, 10).settling([ids[4]])))
    _ = depot.logged(day_run(3, 10))

    expect board(depot).map(entry => entry.release) == [ids[2], ids[0], ids[1]]
    expect depot.mechanic.get("/reports/duties").json_at("duties.1")
      == `{"release":1,"tram":"T2","duty":{"starts_at":"2027-02-03T06:00:00.000Z",`
        + `"ends_at":"2027-02-03T22:00:00.000Z","km":10.000},"is_overdue":true,"is_fit":true,`
        + `"obstacles":{"expired":[],"unconfirmed":[],"insufficient":[],"empty_positions":[]}}`
  })
}

test "a duty is overdue once it has ended, and stays on the board when its tram becomes unfit" {
  with_server(() => {
    depot = new_depot()
    _ = depot.swap_all([SwapSent { on: "A", at: february(1) }, SwapSent { tram: "T2", on: "B" }])
    today = DutySent { starts_at: february(28, 30), ends_at: february(28, 34), km: 100 }
    _ = (depot.released_for(today), depot.released_for(today, "T2"))
    expect board(depot).map(entry => (entry.is_overdue, entry.is_fit))
      == [(false, true), (false, true)]

    _ = depot.logged(day_run(1, 900))
    scenarios.move_clock(1h)
    expect board(depot).map(entry => (entry.is_overdue, entry.is_fit))
      == [(true, false), (true, true)]
    expect json.encode(board(depot)[0].obstacles)
      == depot.mechanic.get("/trams/T1").json_at("obstacles")
  })
}
