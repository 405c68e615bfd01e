import server/scenarios
import ./scenes { add_motor, hire, is_refused, with_server }

with scenarios

test "a serial is registered once, so a worn part can't come back as a new one" {
  with_server(() => {
    mo = hire("mo", "mechanic")
    expect add_motor(mo, "M/1", "1000.5").body
      == `{"id":1,"serial":"M/1","kind":"motor","limit_km":1000.500,"prior_km":0.000}`
    expect is_refused(add_motor(mo, "m/1"), 409, "serial_taken")
    expect add_motor(mo, "M/1 ").status() == 400
    expect mo.get("/parts").int_at("items.size") == 1
  })
}

test "a limit is a positive distance, exact to the meter" {
  with_server(() => {
    mo = hire("mo", "mechanic")
    for limit in ["0", "-1", "0.0001", "100000001", "1e30", "null"] {
      expect add_motor(mo, "M1", limit).status() == 400
    }
  })
}
