import server/scenarios
import ./scenes { SwapSent, add_motor, day_run, february, hire, is_refused, new_depot, with_server }

with scenarios

test "a serial is registered once, so a worn part can't come back as a new one" {
  with_server(() => {
    mo = hire("mo", "mechanic")
    expect add_motor(mo, "M/1", "1000.5").body
      == `{"id":1,"serial":"M/1","kind":"motor","limit_km":1000.500,"prior_km":0.000}`
    expect is_refused(add_motor(mo, "m/1"), 409, "serial_taken")
    expect add_motor(mo, "M/1 ").status() == 400
    expect mo.get("/parts").int_at("items.size") == 1
  })
}

test "a serial that a path can't hold isn't registered" {
  with_server(() => {
    mo = hire("mo", "mechanic")
    expect mo.get("/parts/M%2F.%2F7").status() == 400
    expect add_motor(mo, "M/./7").status() == 400
  })
}

// Every ending of up to `size` characters, out of a letter and those that mean something in a path.
fn endings(size: Int) -> List<Text> {
  if size == 0 { return [""] }
  [""] + endings(size - 1).flat_map(rest => ["x{rest}", ".{rest}", "/{rest}"])
}

test "a serial is registered exactly when its part could be looked up and corrected" {
  with_server(() => {
    depot = new_depot()
    for ending in endings(4) {
      serial = "M{ending}"
      in_path = serial.replace("/", "%2F")
      is_reachable = depot.mechanic.get("/parts/{in_path}").status() == 404
      expect add_motor(depot.mechanic, serial).status() == if is_reachable { 201 } else { 400 }
      if is_reachable {
        expect depot.mechanic.get("/parts/{in_path}").text_at("serial") == serial
        expect depot.correct_part(in_path, 5, none).text_at("serial") == serial
      }
    }
  })
}

test "a limit is a positive distance, exact to the meter" {
  with_server(() => {
    mo = hire("mo", "mechanic")
    for limit in ["0", "-1", "0.0001", "100000001", "1e30", "null"] {
      expect add_motor(mo, "M1", limit).status() == 400
    }
  })
}

test "a supervisor corrects a part's limit, and the old one is kept" {
  with_server(() => {
    depot = new_depot()
    _ = depot.swapped(SwapSent { on: "A", at: february(1) })
    _ = depot.logged(day_run(1, 1_500))
    correction = `{"reason":"a zero was missing","limit_km":10000,"prior_km":7}`
    expect depot.mechanic.post("/parts/A/correction", correction).status() == 403
    expect depot.release().status() == 409

    expect depot.supervisor.post("/parts/A/correction", correction).status() == 200
    expect depot.release().status() == 201 and depot.total("A") == 1_507

    shown = depot.mechanic.get("/parts/A")
    expect shown.json_at("corrections.0.old_limit_km") == "1000.000"
    expect shown.text_at("corrections.0.reason") == "a zero was missing"
    expect shown.int_at("corrections.0.corrected_by") == 4
  })
}

test "a part's or a position's kind can only be corrected while it has no fittings" {
  with_server(() => {
    depot = new_depot()
    _ = depot.swapped(SwapSent { on: "A" })
    (sue, to_brake) = (depot.supervisor, `{"reason":"a slip","kind":"brake"}`)
    expect sue.post("/parts/B/correction", to_brake).text_at("kind") == "brake"
    for refused in [
      sue.post("/parts/A/correction", to_brake),
      sue.put("/trams/T1/positions/front", `{"kind":"brake"}`),
    ] {
      expect refused.status() == 409 and refused.contains("can't change once it has had a fitting")
    }

    expect sue.get("/parts/A").int_at("corrections.size") == 0
  })
}
