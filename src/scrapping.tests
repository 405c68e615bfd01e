import json
import server/scenarios { Reply }
import ./scenes { Depot, SwapSent, day_run, february, is_refused, new_depot, with_server }

with scenarios

test "a scrapped part shows who scrapped it, when and why, and keeps its history" {
  with_server(() => {
    depot = new_depot()
    _ = depot.swapped(SwapSent { on: "A", at: february(1) })
    _ = depot.swapped(SwapSent { off: "A", at: february(2) })
    _ = (depot.logged(day_run(1, 100)), depot.correct_part("A", 2_000, none))
    before = depot.mechanic.get("/parts/A").body
    expect not before.contains("scrap")

    sent_at = Clock.now()
    scrapped = depot.scrap("a")
    at = scrapped.json_at("scrapped_at")
    expect scrapped.status() == 200 and sent_at <= json.decode<Moment>(at) <= Clock.now()

    added = `,"scrapped_by":4,"scrapped_at":` + at + `,"scrap_reason":"Cracked"`
    expect scrapped.body
      == `{"id":1,"serial":"A","kind":"motor","limit_km":2000.000,"prior_km":0.000` + added + "}"
    expect depot.mechanic.get("/parts").json_at("items.0") == scrapped.body

    page = depot.mechanic.get("/parts/A").body
    expect page.contains(added) and page.replace(added, "") == before
  })
}

test "a part can't be scrapped while it's on a tram, and the refusal says where it is now" {
  with_server(() => {
    depot = new_depot()
    _ = depot.swapped(SwapSent { on: "A", at: february(1) })
    _ = depot.swapped(SwapSent { off: "A", at: february(2) })
    _ = depot.swapped(SwapSent { tram: "T2", position: "rear", on: "A" })

    refused = depot.scrap("A")
    expect is_refused(refused, 409, "still_fitted")
    expect refused.text_at("tram") == "T2" and refused.text_at("position") == "rear"

    _ = depot.swapped(SwapSent { tram: "T2", position: "rear", off: "A" })
    expect depot.scrap("A").status() == 200
  })
}

test "a scrapping needs a reason of up to 1,000 characters" {
  with_server(() => {
    depot = new_depot()
    for reason in ["", " ", "é".repeat(1_001)] { expect depot.scrap("A", reason).status() == 400 }
    expect depot.supervisor.post("/parts/A/scrapping", `{}`).status() == 400
    expect depot.scrap("A", "é".repeat(1_000)).status() == 200
  })
}

test "a part stays scrapped when it's corrected or scrapped again" {
  with_server(() => {
    depot = new_depot()
    first = depot.scrap("A")
    expect is_refused(depot.scrap("A", "Again"), 409, "already_scrapped")
    expect depot.correct_part("A", none, none).body == first.body
    expect depot.correct_part("A", 2_000, none).body == first.body.replace("1000.000", "2000.000")
  })
}

test "a scrapping that's retried with its key gets the first reply" {
  with_server(() => {
    sue = new_depot().supervisor.with_header("idempotency-key", "scrap-a")
    first = sue.post("/parts/A/scrapping", `{"reason":"Cracked"}`)
    again = sue.post("/parts/A/scrapping", `{"reason":"Cracked"}`)
    expect again.status() == 200 and again.body == first.body
  })
}

// ## Swaps

fn is_scrapped(reply: Reply, serial: Str) -> Bool {
  is_refused(reply, 409, "part_scrapped") and reply.text_at("serial") == serial
}

fn swap_count(depot: Depot) -> Int { depot.mechanic.get("/trams/T1/swaps").int_at("items.size") }

test "no swap leaves a scrapped part on a tram, whatever its time or its mark" {
  with_server(() => {
    depot = new_depot()
    _ = depot.scrap("A")
    for swap in [
      SwapSent { on: "a" },
      SwapSent { on: "a", at: february(1) },
      SwapSent { off: "C", on: "a", at: february(1), is_out_of_order: true },
    ] {
      expect is_scrapped(depot.swap_all([SwapSent { position: "rear", on: "B" }, swap]), "A")
    }

    expect swap_count(depot) == 0
  })
}

test "no correction puts a scrapped part back on a tram" {
  with_server(() => {
    depot = new_depot()
    _ = depot.swapped(SwapSent { on: "A", at: february(1) })
    change = SwapSent { off: "A", on: "B", at: february(2) }
    id = depot.swapped(change)
    _ = depot.scrap("A")

    expect is_scrapped(depot.correct_swaps([id], []), "A")
    expect is_scrapped(depot.correct_swaps([id], [SwapSent { ..change, on: "A" }]), "A")
    expect depot.mechanic.get("/trams/T1").text_at("positions.0.part.serial") == "B"
    expect swap_count(depot) == 2
  })
}

test "a scrapped part's past fitting can be moved or voided" {
  with_server(() => {
    depot = new_depot()
    (fit, change) =
      (SwapSent { on: "A", at: february(1) }, SwapSent { off: "A", on: "B", at: february(2) })
    ids = [depot.swapped(fit), depot.swapped(change)]
    _ = (depot.logged(day_run(1, 100)), depot.logged(day_run(2, 7)), depot.scrap("A"))

    moved = depot.correct_swaps(ids, [
      SwapSent { ..fit, at: february(2) },
      SwapSent { ..change, at: february(3) },
    ])
    expect moved.status() == 200 and depot.total("A") == 7 and depot.total("B") == 0

    new_ids = [moved.int_at("replacements.0.id"), moved.int_at("replacements.1.id")]
    expect depot.correct_swaps(new_ids, []).status() == 200 and depot.total("A") == 0
  })
}

test "a missing swap gives the same totals whether it's entered before a scrapping or after" {
  with_server(() => {
    depot = new_depot()
    _ = depot.swapped(SwapSent { on: "B", at: february(1) })
    _ = depot.swapped(SwapSent { off: "A", on: "C", at: february(3), is_out_of_order: true })
    _ = (depot.logged(day_run(1, 100)), depot.logged(day_run(2, 7)))

    is_late = each(false, true)
    if is_late { expect depot.scrap("A").status() == 200 }
    expect depot.swap(SwapSent { off: "B", on: "A", at: february(2) }).status() == 201
    if not is_late { expect depot.scrap("A").status() == 200 }

    expect depot.total("A") == 7 and depot.unconfirmed("A") == 0 and depot.total("B") == 100
  })
}

test "a fitting that has ended is saved if it began before its part was scrapped, and not at that moment" {
  with_server(() => {
    depot = new_depot()
    scrapped_at = json.decode<Moment>(depot.scrap("A").json_at("scrapped_at"))
    scenarios.wait(1m)

    removal = SwapSent { off: "A" }
    for at in [scrapped_at, scrapped_at + 1s] {
      expect is_scrapped(depot.swap_all([SwapSent { on: "A", at }, removal]), "A")
    }

    expect depot.swap_all([SwapSent { on: "A", at: scrapped_at - 1us }, removal]).status() == 201
  })
}
