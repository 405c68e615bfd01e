import tasks
import server/scenarios
import ./scenes {
  DutySent, RunSent, SwapSent, day_duty, day_run, february, is_refused, new_depot, with_server,
}

with scenarios

test "a release shows its duty, in its reply and in the list" {
  with_server(() => {
    depot = new_depot()
    _ = depot.swapped(SwapSent { on: "A", at: february(1) })
    released = depot.release_for(day_duty(2, 180.5))
    expect released.json_at("duty")
      == `{"starts_at":"2027-02-02T06:00:00.000Z","ends_at":"2027-02-02T22:00:00.000Z","km":180.500}`
    expect depot.mechanic.get("/trams/T1/releases").json_at("items") == "[{released.body}]"

    for body in ["", `{}`, `{"duty":null}`] {
      plain = depot.supervisor.post("/trams/T1/releases", body)
      expect plain.status() == 201 and not plain.body.contains("duty")
    }

    for body in [`{"dutty":{}}`, `{"duty":{"km":5}}`] {
      expect depot.supervisor.post("/trams/T1/releases", body).status() == 400
    }
  })
}

test "a duty has a run's limits, but may be in the future" {
  with_server(() => {
    depot = new_depot()
    _ = depot.correct_part("A", 10_000, none)
    _ = depot.swapped(SwapSent { on: "A", at: february(1) })
    duty = DutySent { starts_at: february(28, 48), ends_at: february(28, 73), km: 5_000 }
    for ends_at in [february(28, 47), february(28, 48), duty.ends_at + 1ms] {
      expect depot.release_for(DutySent { ..duty, ends_at }).status() == 400
    }

    expect depot.release_for(DutySent { ..duty, km: -0.001 }).status() == 400
    expect depot.release_for(DutySent { ..duty, km: 5_000.001 }).status() == 400
    expect depot.release_for(duty).status() == 201
    expect depot.release_for(day_duty(2, 0)).status() == 201
  })
}

test "a tram's duties may touch but not overlap, and that's judged before its fitness" {
  with_server(() => {
    depot = new_depot()
    _ = depot.swapped(SwapSent { on: "A", at: february(1) })
    _ = depot.swapped(SwapSent { tram: "T2", on: "B", at: february(1) })
    for duty in [day_duty(2, 10), hours(22, 24), hours(5, 6)] { _ = depot.released_for(duty) }
    _ = depot.released_for(day_duty(2, 10), "T2")

    _ = depot.swapped(SwapSent { off: "A" })
    for duty in [hours(4, 6), hours(6, 22), hours(9, 10), hours(23, 25), hours(4, 25)] {
      expect is_refused(depot.release_for(duty), 409, "duty_overlaps")
    }

    expect is_refused(depot.release_for(hours(24, 25)), 409, "not_fit")
    expect depot.mechanic.get("/trams/T1/releases").int_at("items.size") == 3
  })
}

test "a tram that comes in early can go out again, and that duty is checked" {
  with_server(() => {
    depot = new_depot()
    _ = depot.swapped(SwapSent { on: "A", at: february(1) })
    first = depot.release_for(day_duty(2, 140))
    morning = RunSent { ..day_run(2, 900), ended_at: february(2, 10) }
    _ = depot.logged(morning.settling([first.int_at("id")]))

    expect is_refused(depot.release_for(DutySent { ..hours(14, 22), km: 100 }), 409, "not_fit")
    expect depot.release_for(hours(14, 22)).status() == 201 and depot.pending("A") == 10
    expect depot.mechanic.get("/trams/T1/releases").json_at("items.1") == first.body
  })
}

test "a duty that's outstanding again holds all of its hours, beside the one that was given them" {
  with_server(() => {
    depot = new_depot()
    _ = depot.swapped(SwapSent { on: "A", at: february(1) })
    longest = DutySent { ..hours(0, 25), km: 250 }
    first = depot.released_for(longest)
    run = depot.logged(RunSent { ..day_run(2, 5), ended_at: february(2, 10), settles: [first] })
    _ = depot.released_for(hours(10, 12))

    expect depot.correct_run(run, none).status() == 200 and depot.pending("A") == 260
    last_moment = DutySent { ..hours(25, 26), starts_at: longest.ends_at - 1us }
    expect is_refused(depot.release_for(last_moment), 409, "duty_overlaps")
  })
}

test "a duty that's dated before the parts went on, or on a day that's logged, is refused" {
  with_server(() => {
    depot = new_depot()
    _ = depot.swapped(SwapSent { on: "A", at: february(2) })
    _ = depot.logged(day_run(3, 990))
    expect is_refused(depot.release_for(day_duty(4, 160)), 409, "not_fit")

    expect is_refused(depot.release_for(day_duty(each(1, 3), 160)), 409, "duty_too_early")
    expect depot.mechanic.get("/trams/T1/releases").json_at("items") == "[]"
  })
}

test "a microsecond is time enough, and that's judged after overlaps and before fitness" {
  with_server(() => {
    depot = new_depot()
    _ = depot.logged(day_run(2, 10))
    expect is_refused(depot.release_for(hours(6, 22)), 409, "duty_too_early")
    expect is_refused(depot.release_for(hours(0, 1)), 409, "not_fit")

    _ = depot.swapped(SwapSent { on: "A", at: february(2, 1) })
    for duty in [hours(0, 1), hours(6, 22)] {
      expect is_refused(depot.release_for(duty), 409, "duty_too_early")
      expect depot.release_for(DutySent { ..duty, ends_at: duty.ends_at + 1us }).status() == 201
      expect is_refused(depot.release_for(duty), 409, "duty_overlaps")
    }
  })
}

test "a saved duty stands when a later entry makes it too early" {
  with_server(() => {
    depot = new_depot()
    first = depot.swapped(SwapSent { on: "A", at: february(1) })
    id = depot.released_for(hours(6, 22))
    expect depot.correct_swaps([first], [SwapSent { on: "A", at: february(3) }]).status() == 200
    expect depot.swap(SwapSent { position: "rear", on: "B" }).status() == 201
    expect depot.log(day_run(2, 10)).status() == 201
    expect depot.mechanic.get("/reports/duties").int_at("duties.0.release") == id
  })
}

test "when a tram is released twice at once for the same hours, one is saved" {
  with_server(() => {
    depot = new_depot()
    _ = depot.swapped(SwapSent { on: "A", at: february(1) })
    replies = simulate(only: [], () => tasks.map_index(2, i => depot.release_for(hours(6 + i, 22))))
    expect replies.count(reply => reply.status() == 201) == 1
    expect replies.count(reply => is_refused(reply, 409, "duty_overlaps")) == 1
  })
}

test "a run shows the duties that it settles, each once, even when it's void" {
  with_server(() => {
    depot = new_depot()
    _ = depot.swapped(SwapSent { on: "A", at: february(1) })
    (early, late) = (depot.released_for(hours(5, 7)), depot.released_for(hours(21, 23)))
    logged = depot.log(day_run(2, 90).settling([late, early, late]))
    expect logged.json_at("settles") == "[{late},{early}]"

    corrected = depot.correct_run(logged.int_at("id"), day_run(2, 80).settling([early]))
    expect corrected.json_at("voided.settles") == "[{late},{early}]"
    expect corrected.json_at("replacement.settles") == "[{early}]"
    _ = depot.correct_run(corrected.int_at("replacement.id"), day_run(2, 70))

    listed = depot.mechanic.get("/trams/T1/runs")
    expect [0, 1, 2].map(i => listed.json_at("items.{i}.settles"))
      == ["[]", "[{early}]", "[{late},{early}]"]
  })
}

test "a run only settles its own tram's duties that it overlaps, or nothing is saved" {
  with_server(() => {
    depot = new_depot()
    _ = depot.swapped(SwapSent { on: "A", at: february(1) })
    _ = depot.swapped(SwapSent { tram: "T2", on: "B", at: february(1) })
    own = depot.released_for(hours(6, 22))
    wrong_ids = [
      depot.released_for(hours(5, 6)),
      depot.released_for(hours(22, 23)),
      depot.released_for(hours(6, 22), "T2"),
      depot.release().int_at("id"),
      999,
    ]
    saved = depot.logged(day_run(1, 90))
    before = depot.mechanic.get("/trams/T1/runs").body
    for wrong in wrong_ids {
      run = day_run(2, 90).settling([own, wrong])
      for reply in [depot.log(run), depot.correct_run(saved, run)] {
        expect is_refused(reply, 409, "wrong_release") and reply.text_at("id") == "{wrong}"
      }
    }

    expect depot.mechanic.get("/trams/T1/runs").body == before
  })
}

test "a cancelled duty stays in the list, frees its hours, and can't be settled" {
  with_server(() => {
    depot = new_depot()
    _ = depot.swapped(SwapSent { on: "A", at: february(1) })
    released = depot.release_for(hours(6, 22))
    id = released.int_at("id")
    expect depot.supervisor.post("/releases/{id}/cancellation", `{"reason":" "}`).status() == 400

    cancelled = depot.cancel(id)
    expect cancelled.status() == 200 and cancelled.body.starts_with(released.body.trim_suffix("}"))
    expect cancelled.int_at("cancelled_by") == 4
      and cancelled.text_at("cancel_reason") == "no driver"
    expect cancelled.text_at("cancelled_at") > released.text_at("released_at")
    expect depot.mechanic.get("/trams/T1/releases").json_at("items") == "[{cancelled.body}]"

    expect depot.release_for(hours(7, 21)).status() == 201
    expect is_refused(depot.log(day_run(2, 90).settling([id])), 409, "wrong_release")
  })
}

test "a duty can only be cancelled while no run that counts settles it, and only once" {
  with_server(() => {
    depot = new_depot()
    _ = depot.swapped(SwapSent { on: "A", at: february(1) })
    expect is_refused(depot.cancel(999), 404, "unknown_release")
    expect is_refused(depot.cancel(depot.release().int_at("id")), 409, "not_outstanding")

    id = depot.released_for(hours(6, 22))
    run = day_run(2, 45).settling([id])
    morning = depot.logged(RunSent { ..run, ended_at: february(2, 12) })
    evening = depot.logged(RunSent { ..run, started_at: february(2, 12) })
    _ = depot.correct_run(morning, none)
    expect is_refused(depot.cancel(id), 409, "not_outstanding")
    expect is_refused(depot.release_for(hours(6, 22)), 409, "duty_overlaps")

    whole = depot.correct_run(evening, run).int_at("replacement.id")
    expect is_refused(depot.cancel(id), 409, "not_outstanding")
    _ = depot.correct_run(whole, day_run(2, 90))
    expect depot.cancel(id).status() == 200
    expect is_refused(depot.cancel(id), 409, "not_outstanding")
  })
}

test "a cancellation that's repeated under its key gets the first reply" {
  with_server(() => {
    depot = new_depot()
    _ = depot.swapped(SwapSent { on: "A", at: february(1) })
    path = "/releases/{depot.released_for(hours(6, 22))}/cancellation"
    sue = depot.supervisor.with_header("idempotency-key", "once")
    (first, second) = (sue.post(path, `{"reason":"snow"}`), sue.post(path, `{"reason":"snow"}`))
    expect second.status() == 200 and second.body == first.body
  })
}

fn hours(start: Int, end: Int) -> DutySent {
  DutySent { starts_at: february(2, start), ends_at: february(2, end), km: 10 }
}
