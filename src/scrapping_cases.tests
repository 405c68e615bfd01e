// Follows four wheels as some are scrapped. Each case goes on from where the last one ended.
import json
import tasks
import server/scenarios { Reply }
import ./scenes { Depot, RunSent, SwapSent, hire_crew, is_refused, may, with_server }

with scenarios

test "a cracked wheel is taken off, scrapped and kept off every tram" {
  with_server(() => {
    depot = wheel_depot()
    a_fitted_wheel_is_not_scrapped(depot)
    a_supervisor_scraps_it_once_it_is_off(depot)
    it_is_scrapped_once_and_keeps_its_serial(depot)
    it_goes_on_no_tram(depot)
    a_new_wheel_is_scrapped(depot)
    a_mechanic_and_a_supervisor_submit_together(depot)
  })
}

fn a_fitted_wheel_is_not_scrapped(depot: Depot) {
  _ = depot.swapped(SwapSent { position: "left", on: "W1", at: may(1) })
  _ = depot.logged(RunSent { started_at: may(2, 6), ended_at: may(2, 22), km: 200 })

  refused = depot.scrap("W1")
  expect is_refused(refused, 409, "still_fitted")
  expect refused.text_at("tram") == "T1" and refused.text_at("position") == "left"
  expect not page(depot, "W1").body.contains("scrap") and depot.release().status() == 201
}

fn a_supervisor_scraps_it_once_it_is_off(depot: Depot) {
  _ = depot.swapped(SwapSent { position: "left", off: "W1", on: "W2", at: may(3) })
  for client in [depot.mechanic, depot.dispatcher] {
    expect client.post("/parts/W1/scrapping", `{"reason":"Cracked"}`).status() == 403
  }

  expect depot.scrap("W1", " ").status() == 400
  scrapped = depot.scrap("W1", "Cracked")
  expect scrapped.status() == 200

  shown = page(depot, "W1")
  expect shown.text_at("scrap_reason") == "Cracked" and shown.int_at("scrapped_by") == 4
  expect shown.text_at("scrapped_at") == scrapped.text_at("scrapped_at")
  expect depot.total("W1") == 10_200
  expect shown.int_at("fittings.size") == 1 and shown.text_at("fittings.0.tram") == "T1"

  // W/4 sorts first.
  listed = depot.mechanic.get("/parts")
  for name in ["serial", "scrapped_by", "scrapped_at", "scrap_reason"] {
    expect listed.json_at("items.1.{name}") == shown.json_at(name)
  }

  expect listed.text_at("items.2.serial") == "W2"
    and not listed.json_at("items.2").contains("scrap")
}

fn it_is_scrapped_once_and_keeps_its_serial(depot: Depot) {
  expect is_refused(depot.scrap("w1", "Again"), 409, "already_scrapped")
  expect page(depot, "W1").text_at("scrap_reason") == "Cracked"
  expect is_refused(depot.scrap("W9"), 404, "unknown_part")
  expect is_refused(add_wheel(depot, "w1", 0), 409, "serial_taken")
}

fn it_goes_on_no_tram(depot: Depot) {
  to_t2 = SwapSent { tram: "T2", position: "left", on: "w1" }
  change = SwapSent { position: "left", off: "W2", on: "W3" }
  for refused in [depot.swap(to_t2), depot.swap_all([change, SwapSent { ..to_t2, on: "W1" }])] {
    expect is_refused(refused, 409, "part_scrapped") and refused.text_at("serial") == "W1"
  }

  expect depot.mechanic.get("/trams/T1").text_at("positions.0.part.serial") == "W2"
  expect depot.mechanic.get("/trams/T2/swaps").json_at("items") == "[]"
}

fn a_new_wheel_is_scrapped(depot: Depot) {
  expect depot.scrap("W%2F4").status() == 200
  expect depot.total("W%2F4") == 0 and page(depot, "W%2F4").json_at("fittings") == "[]"
}

fn a_mechanic_and_a_supervisor_submit_together(depot: Depot) {
  (scrapped, swapped) = tasks.all(
    () => depot.scrap("W3"),
    () => depot.swap(SwapSent { tram: "T2", position: "left", on: "W3" }),
  )
  is_scrapped = page(depot, "W3").body.contains("scrapped_at")
  expect depot.mechanic.get("/trams/T2").body.contains("W3") != is_scrapped
  if is_scrapped {
    expect scrapped.status() == 200 and is_refused(swapped, 409, "part_scrapped")
  } else {
    expect swapped.status() == 201 and is_refused(scrapped, 409, "still_fitted")
  }
}

// T1 and T2 each need one wheel. W1 has run 10,000 km of its 50,000, and the rest are new.
fn wheel_depot() -> Depot {
  depot = hire_crew()
  for number in ["T1", "T2"] {
    tram = """
      \{"number": "{number}", "positions": [\{"name": "left", "kind": "wheel"}]}
      """
    expect depot.supervisor.post("/trams", tram).status() == 201
  }

  expect add_wheel(depot, "W1", 10_000).status() == 201
  for serial in ["W2", "W3", "W/4"] { expect add_wheel(depot, serial, 0).status() == 201 }
  depot
}

fn add_wheel(depot: Depot, serial: Str, prior_km: Int) -> Reply {
  wheel = json.object().put("serial", serial).put("kind", "wheel").put("limit_km", 50_000)
  depot.mechanic.post("/parts", wheel.put("prior_km", prior_km).finish())
}

fn page(depot: Depot, serial: Str) -> Reply { depot.mechanic.get("/parts/{serial}") }
