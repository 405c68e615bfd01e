import tasks
import server/db
import server/scenarios { Reply }
import server/test_db
import ./scenes { SwapSent, day_run, february, hire, is_refused, new_depot, with_server }

with scenarios

// Each is a serial, a tram, and the days on which it was fitted and removed.
fn stored_fittings() -> List<Text> {
  rows = test_db.rows("""
    select concat_ws(' ', serial, number, extract(day from fitted_at at time zone 'UTC'),
      extract(day from removed_at at time zone 'UTC'))
    from fitting join part on part.id = part_id join position on position.id = position_id
      join tram on tram.id = tram_id
    order by fitted_at, serial
    """)
  rows.map(found => found[0] else panic("concat_ws is never null"))
}

test "a swap is listed with who recorded it, and only takes what the depot has" {
  with_server(() => {
    depot = new_depot()
    _ = depot.swapped(SwapSent { tram: "t1", position: "FRONT", on: "a", at: february(1) })
    listed = depot.dispatcher.get("/trams/T1/swaps")
    expect listed.contains(
      `"tram":"T1","position":"front","on":"A","at":"2027-02-01T00:00:00.000Z"`
    )
    expect listed.int_at("items.0.recorded_by") == 2
    expect depot.dispatcher.get("/trams/T2/swaps").int_at("items.size") == 0

    _ = depot.supervisor.put("/trams/T1/positions/axle", `{"kind":"wheel"}`)
    expect is_refused(depot.swap(SwapSent { position: "axle", on: "B" }), 409, "wrong_kind")
    expect is_refused(depot.swap(SwapSent { position: "roof", on: "B" }), 404, "unknown_position")
    expect is_refused(depot.swap(SwapSent { off: "A", on: "Z" }), 404, "unknown_part")
    expect is_refused(depot.swap(SwapSent { off: "A", at: february(28, 34) }), 400, "in_the_future")
    expect depot.swap(SwapSent {}).status() == 400
  })
}

test "a swap can't put a part in two places, or two parts in one, now or in the past" {
  with_server(() => {
    depot = new_depot()
    _ = depot.swapped(SwapSent { on: "A", at: february(5) })
    expect depot.swap(SwapSent { tram: "T2", on: "A" }).text_at("error")
      == "Part A would be in two places, as it's also at front on tram T1."
    expect is_refused(
      depot.swap(SwapSent { tram: "T2", on: "A", at: february(1) }),
      409,
      "part_elsewhere",
    )
    expect is_refused(depot.swap(SwapSent { on: "B" }), 409, "position_taken")
    expect is_refused(depot.swap(SwapSent { on: "B", at: february(1) }), 409, "position_taken")
    expect is_refused(depot.swap(SwapSent { off: "B", at: february(1) }), 409, "position_empty")
    expect is_refused(depot.swap(SwapSent { off: "A", at: february(5) }), 409, "same_moment")
    expect stored_fittings() == ["A T1 5"]
  })
}

test "two parts trade places in one request, and a request is saved whole or not at all" {
  with_server(() => {
    depot = new_depot()
    _ = depot.swapped(SwapSent { on: "A", at: february(1) })
    _ = depot.swapped(SwapSent { tram: "T2", on: "B", at: february(1) })
    first = SwapSent { off: "A", on: "B", at: february(2) }
    second = SwapSent { tram: "T2", off: "B", on: "A", at: february(2) }
    expect depot.swap_all([first, second, SwapSent { on: "C" }]).status() == 409
    expect test_db.rows("select id from swap").size == 2

    expect depot.swap_all([first, second]).status() == 201
    expect stored_fittings() == ["A T1 1 2", "B T2 1 2", "A T2 2", "B T1 2"]
  })
}

test "a late swap goes in before one that was entered out of order" {
  with_server(() => {
    depot = new_depot()
    _ = depot.swapped(SwapSent { on: "A", at: february(1) })
    third = SwapSent { off: "B", on: "C", at: february(9) }
    expect depot.swap(third).text_at("serial") == "A"
    _ = depot.swapped(SwapSent { ..third, is_out_of_order: true })
    expect stored_fittings() == ["A T1 1 9", "C T1 9"]

    _ = depot.swapped(SwapSent { off: "A", on: "B", at: february(4) })
    expect stored_fittings() == ["A T1 1 4", "B T1 4 9", "C T1 9"]
  })
}

test "a swap that's out of order can't take off a part that's on another tram" {
  with_server(() => {
    depot = new_depot()
    _ = depot.swapped(SwapSent { tram: "T2", on: "B", at: february(1) })
    removal = SwapSent { off: "B", on: "C", at: february(5), is_out_of_order: true }
    refused = depot.swap(removal)
    expect is_refused(refused, 409, "part_elsewhere")
    expect refused.text_at("error")
      == "Part B would be in two places, as it's also at front on tram T2."

    // It's accepted along with the part's removal from that tram.
    earlier = SwapSent { tram: "T2", off: "B", at: february(3) }
    expect depot.swap_all([removal, earlier]).status() == 201
    expect stored_fittings() == ["B T2 1 3", "C T1 5"]
  })
}

test "a part that came off one tram can't have been on another just then" {
  with_server(() => {
    depot = new_depot()
    removal = SwapSent { off: "B", at: february(5), is_out_of_order: true }
    _ = depot.swapped(removal)

    fit = SwapSent { tram: "T2", on: "B", at: february(4) }
    for swap in [fit, SwapSent { ..removal, tram: "T2" }] {
      refused = depot.swap(swap)
      expect is_refused(refused, 409, "part_elsewhere") and refused.text_at("tram") == "T1"
    }

    expect depot.swap(SwapSent { ..fit, at: february(5) }).status() == 201
  })
}

test "a corrected swap moves the mileage, and stays in the history" {
  with_server(() => {
    depot = new_depot()
    _ = depot.swapped(SwapSent { on: "A", at: february(1) })
    wrong = depot.swapped(SwapSent { off: "A", on: "B", at: february(3) })
    for day in 1..=3 { _ = depot.logged(day_run(day, 100)) }

    untimed = SwapSent { off: "A", on: "C" }
    expect is_refused(depot.correct_swaps([wrong], [untimed]), 400, "needs_time")
    corrected = depot.correct_swaps([wrong], [SwapSent { ..untimed, at: february(2) }])
    expect depot.total("A") == 100 and depot.total("B") == 0 and depot.total("C") == 200
    expect is_refused(depot.correct_swaps([wrong], []), 404, "unknown_swap")

    listed = depot.supervisor.get("/trams/T1/swaps")
    expect listed.text_at("items.0.on") == "B" and listed.int_at("items.0.voided_by") == 2
    expect listed.text_at("items.0.void_reason") == "a slip"

    expect depot.correct_swaps([corrected.int_at("replacements.0.id")], []).status() == 200
    expect stored_fittings() == ["A T1 1"] and depot.total("A") == 300
  })
}

test "a correction can't put a part back where it would be in two places" {
  with_server(() => {
    depot = new_depot()
    first = depot.swapped(SwapSent { on: "A", at: february(1) })
    removal = depot.swapped(SwapSent { off: "A", at: february(2) })
    _ = depot.swapped(SwapSent { tram: "T2", on: "A", at: february(3) })
    expect is_refused(depot.correct_swaps([removal], []), 409, "part_elsewhere")
    expect is_refused(depot.correct_swaps([first], []), 409, "position_empty")
    expect test_db.rows("select id from swap where voided_at is not null").is_empty()
    expect stored_fittings() == ["A T1 1 2", "A T2 3"]
  })
}

test "two serials that were mixed up are corrected together" {
  with_server(() => {
    depot = new_depot()
    (first, second) =
      (SwapSent { on: "A", at: february(1) }, SwapSent { tram: "T2", on: "B", at: february(1) })
    ids = [depot.swapped(first), depot.swapped(second)]
    right = [SwapSent { ..first, on: "B" }, SwapSent { ..second, on: "A" }]
    expect depot.correct_swaps(ids, right).status() == 200
    expect stored_fittings() == ["A T2 1", "B T1 1"]
  })
}

// Sends each from a mechanic of its own, all at once, in many orders.
fn race(swaps: [SwapSent]) -> List<Reply> {
  mechanics = swaps.map(swap => hire("mechanic at {swap.tram} with {swap.on else ""}", "mechanic"))
  simulate(only: [], () => tasks.map_index(swaps.size, i => scenes.send_swaps(mechanics[i], [
    swaps[i],
  ])))
}

test "when mechanics fit one part on two trams at once, one of them is refused" {
  with_server(() => {
    _ = new_depot()
    replies = race([SwapSent { on: "A" }, SwapSent { tram: "T2", on: "A" }])
    expect replies.count(reply => reply.status() == 201) == 1
    expect replies.count(reply => is_refused(reply, 409, "part_elsewhere")) == 1
    expect stored_fittings().size == 1
  })
}

test "when mechanics fill one position at once, all but one of them are refused" {
  with_server(() => {
    _ = new_depot()
    replies = race([
      SwapSent { on: "A", at: february(1) },
      SwapSent { on: "B", at: february(2) },
      SwapSent { on: "C", at: february(3) },
    ])
    expect replies.count(reply => reply.status() == 201) == 1
    expect replies.count(reply => is_refused(reply, 409, "position_taken")) == 2
    expect stored_fittings().size == 1
  })
}

test "a swap that's sent again with its key is saved once, even if a reply is lost" {
  with_server(() => {
    mechanic = new_depot().mechanic.with_header("idempotency-key", "sheet 1")
    _ = simulate(only: [:lost_reply], () => scenes.send_swaps(mechanic, [SwapSent { on: "A" }]))
    expect scenes.send_swaps(mechanic, [SwapSent { on: "A" }]).status() == 201
    expect test_db.rows("select id from swap").size == 1 and stored_fittings().size == 1
  })
}

test "the database itself refuses fittings that overlap" {
  with_server(() => {
    depot = new_depot()
    _ = depot.swapped(SwapSent { on: "A" })
    _ = depot.swapped(SwapSent { position: "rear", on: "B" })
    with db.Pool = db.new_pool(), db.Db = test_db.of_scene() {
      expect db.execute("update fitting set part_id = 1") fails e
        and e.cause is :duplicate("part_in_one_position")
      expect db.execute("update fitting set position_id = 1") fails e
        and e.cause is :duplicate("position_has_one_part")
    }
  })
}
