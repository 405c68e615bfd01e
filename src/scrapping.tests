import json
import server/scenarios
import ./scenes { SwapSent, day_run, february, is_refused, new_depot, with_server }

with scenarios

test "a scrapped part shows who scrapped it, when and why, and keeps its history" {
  with_server(() => {
    depot = new_depot()
    _ = depot.swapped(SwapSent { on: "A", at: february(1) })
    _ = depot.swapped(SwapSent { off: "A", at: february(2) })
    _ = (depot.logged(day_run(1, 100)), depot.correct_part("A", 2_000, none))
    before = depot.mechanic.get("/parts/A").body
    expect not before.contains("scrap")

    sent_at = Clock.now()
    scrapped = depot.scrap("a")
    at = scrapped.json_at("scrapped_at")
    expect scrapped.status() == 200 and sent_at <= json.decode<Moment>(at) <= Clock.now()

    added = `,"scrapped_by":4,"scrapped_at":` + at + `,"scrap_reason":"Cracked"`
    expect scrapped.body
      == `{"id":1,"serial":"A","kind":"motor","limit_km":2000.000,"prior_km":0.000` + added + "}"
    expect depot.mechanic.get("/parts").json_at("items.0") == scrapped.body

    page = depot.mechanic.get("/parts/A").body
    expect page.contains(added) and page.replace(added, "") == before
  })
}

test "a part can't be scrapped while it's on a tram, and the refusal says where it is now" {
  with_server(() => {
    depot = new_depot()
    _ = depot.swapped(SwapSent { on: "A", at: february(1) })
    _ = depot.swapped(SwapSent { off: "A", at: february(2) })
    _ = depot.swapped(SwapSent { tram: "T2", position: "rear", on: "A" })

    refused = depot.scrap("A")
    expect is_refused(refused, 409, "still_fitted")
    expect refused.text_at("tram") == "T2" and refused.text_at("position") == "rear"

    _ = depot.swapped(SwapSent { tram: "T2", position: "rear", off: "A" })
    expect depot.scrap("A").status() == 200
  })
}

test "a scrapping needs a reason of up to 1,000 characters" {
  with_server(() => {
    depot = new_depot()
    for reason in ["", " ", "é".repeat(1_001)] { expect depot.scrap("A", reason).status() == 400 }
    expect depot.supervisor.post("/parts/A/scrapping", `{}`).status() == 400
    expect depot.scrap("A", "é".repeat(1_000)).status() == 200
  })
}

test "a part stays scrapped when it's corrected or scrapped again" {
  with_server(() => {
    depot = new_depot()
    first = depot.scrap("A")
    expect is_refused(depot.scrap("A", "Again"), 409, "already_scrapped")
    expect depot.correct_part("A", none, none).body == first.body
    expect depot.correct_part("A", 2_000, none).body == first.body.replace("1000.000", "2000.000")
  })
}

test "a scrapping that's retried with its key gets the first reply" {
  with_server(() => {
    sue = new_depot().supervisor.with_header("idempotency-key", "scrap-a")
    first = sue.post("/parts/A/scrapping", `{"reason":"Cracked"}`)
    again = sue.post("/parts/A/scrapping", `{"reason":"Cracked"}`)
    expect again.status() == 200 and again.body == first.body
  })
}
