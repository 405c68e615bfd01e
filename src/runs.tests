import tasks
import server/scenarios
import ./scenes { RunSent, SwapSent, day_run, february, is_refused, new_depot, with_server }

with scenarios

test "a tram's runs may touch but not overlap, so no distance is logged twice" {
  with_server(() => {
    depot = new_depot()
    run = day_run(1, 180.5)
    _ = depot.logged(run)
    expect is_refused(depot.log(run), 409, "runs_overlap")

    night = RunSent { started_at: february(1, 22), ended_at: february(2, 2), km: 30 }
    expect is_refused(
      depot.log(RunSent { ..night, started_at: february(1, 21) }),
      409,
      "runs_overlap",
    )
    _ = depot.logged(night)
    _ = depot.logged(RunSent { ..run, tram: "T2" })

    listed = depot.mechanic.get("/trams/T1/runs")
    expect listed.int_at("items.size") == 2 and listed.json_at("items.1.km") == "180.500"
  })
}

test "a run is in the past, fits in a day, and has a distance that a tram could cover" {
  with_server(() => {
    (depot, run) = (new_depot(), day_run(28, 100))
    for end in [february(28, 5), february(28, 6), february(28, 32)] {
      expect is_refused(depot.log(RunSent { ..run, ended_at: end }), 400, "not_a_day")
    }

    today = RunSent { ..run, started_at: february(28, 30), ended_at: february(28, 34) }
    expect is_refused(depot.log(today), 400, "in_the_future")
    expect depot.log(day_run(1, -1)).status() == 400
      and depot.log(day_run(1, 5_001)).status() == 400
    expect is_refused(depot.log(day_run(1, 100, "T9")), 404, "unknown_tram")
    _ = depot.logged(RunSent { ..run, ended_at: february(28, 31) })
  })
}

test "when a day is logged twice at once, it's saved once" {
  with_server(() => {
    depot = new_depot()
    replies = simulate(only: [], () => tasks.map_index(2, _ => depot.log(day_run(1, 100))))
    expect replies.count(reply => reply.status() == 201) == 1
    expect replies.count(reply => is_refused(reply, 409, "runs_overlap")) == 1
  })
}

test "a corrected run stops counting, and stays in the history" {
  with_server(() => {
    depot = new_depot()
    _ = depot.swapped(SwapSent { on: "A", at: february(1, 14) })
    wrong = depot.logged(day_run(1, 1_800))
    right = depot.correct_run(wrong, day_run(1, 180)).int_at("replacement.id")
    expect depot.total("A") == 90
    expect is_refused(depot.correct_run(wrong, none), 404, "unknown_run")

    listed = depot.supervisor.get("/trams/T1/runs")
    expect listed.json_at("items.1.km") == "1800.000" and listed.int_at("items.1.voided_by") == 3
    expect listed.text_at("items.1.void_reason") == "a slip"

    expect depot.correct_run(right, none).status() == 200
    expect depot.total("A") == 0
  })
}

test "a correction that's refused leaves the run as it was" {
  with_server(() => {
    depot = new_depot()
    _ = depot.swapped(SwapSent { on: "A", at: february(1) })
    (first, _) = (depot.logged(day_run(1, 100)), depot.logged(day_run(2, 20)))
    expect is_refused(depot.correct_run(first, day_run(2, 100)), 409, "runs_overlap")
    expect depot.dispatcher.post("/runs/{first}/correction", `{"reason":" "}`).status() == 400
    expect depot.total("A") == 120
  })
}
