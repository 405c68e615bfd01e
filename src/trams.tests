import server/scenarios
import ./scenes { hire, is_refused, with_server }

with scenarios

test "a supervisor adds a tram once, however its number is spelled" {
  with_server(() => {
    (sue, mo) = (hire("sue", "supervisor"), hire("mo", "mechanic"))
    expect is_refused(scenes.add_tram(mo, "T1"), 403, "wrong_role")
    expect scenes.add_tram(sue, "T1").status() == 201
    expect is_refused(scenes.add_tram(sue, "t1"), 409, "number_taken")
    expect scenes.add_tram(sue, "T1 ").status() == 400
    expect mo.get("/trams").json_at("items") == `[{"id":1,"number":"T1"}]`
  })
}

test "a tram needs positions, each with a name of its own" {
  with_server(() => {
    sue = hire("sue", "supervisor")
    twice = `{"number":"T1","positions":[{"name":"a","kind":"motor"},{"name":"A","kind":"brake"}]}`
    expect sue.post("/trams", twice).status() == 400
    expect sue.post("/trams", `{"number":"T1","positions":[]}`).status() == 400
  })
}

test "a position can be added or corrected later" {
  with_server(() => {
    sue = hire("sue", "supervisor")
    _ = scenes.add_tram(sue, "T1")
    expect sue.put("/trams/T1/positions/axle", `{"kind":"wheel"}`).body
      == `{"id":3,"name":"axle","kind":"wheel","is_required":true}`
    expect sue.put("/trams/t1/positions/AXLE", `{"kind":"brake","is_required":false}`).body
      == `{"id":3,"name":"axle","kind":"brake","is_required":false}`
    expect sue.put("/trams/T9/positions/axle", `{"kind":"wheel"}`).body
      == `{"error":"There's no tram T9.","code":"unknown_tram","tram":"T9"}`
  })
}
