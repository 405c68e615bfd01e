// Races each kind of correction against the requests that read or write the same records. Whatever
// the timing, the replies and the totals have to be as if one request had come after the other.
import tasks
import server/scenarios { Reply }
import ./scenes { Depot, SwapSent, day_duty, day_run, february, is_refused, new_depot, with_server }
import ./terms { Km }

with scenarios

// Sends both at once, in many orders. It also gives each a head start, in steps of about one
// statement, so that one's commit falls between any two of the other's reads.
fn race(first: concurrent fn() -> Reply, second: concurrent fn() -> Reply) -> (Reply, Reply) {
  lead = 8ms * each(-8..=8)
  simulate(only: [], () => tasks.all(() => after(0s - lead, first), () => after(lead, second)))
}

fn after(delay: Duration, send: concurrent fn() -> Reply) -> Reply {
  if delay > 0s { scenarios.wait(delay) }
  send()
}

fn totals(depot: Depot) -> List<Km> { ["A", "B", "C"].map(serial => depot.total(serial)) }

// The first part that the refusal names, with its total and its limit.
fn expired_part(refusal: Reply) -> Text {
  (serial, total, limit) = (
    refusal.text_at("obstacles.expired.0.serial"),
    refusal.json_at("obstacles.expired.0.total_km"),
    refusal.json_at("obstacles.expired.0.limit_km"),
  )
  "{serial} {total} of {limit}"
}

// ## Against a release
// The tram is unfit both before the correction and after it, but a mix of the two would pass.

// The distance moves from the query for cut runs to the one for whole runs, or the other way.
test "a release that races a run's correction counts the old run or the new one" {
  set_time_limit(120s)
  with_server(() => {
    depot = new_depot()
    _ = depot.swapped(SwapSent { on: "A", at: february(1, 14) })
    (cut, whole) = (day_run(1, 2_200), day_run(2, 1_000))
    (first, second) = each((cut, whole), (whole, cut))
    wrong = depot.logged(first)

    (corrected, released) = race(() => depot.correct_run(wrong, second), () => depot.release())
    expect corrected.status() == 200 and is_refused(released, 409, "not_fit")
    expect expired_part(released) is "A 1100.000 of 1000.000" | "A 1000.000 of 1000.000"
  })
}

test "a release that races a swap's correction sees the old part or the new one" {
  set_time_limit(120s)
  with_server(() => {
    depot = new_depot()
    _ = depot.swapped(SwapSent { on: "C", at: february(2) })
    rear = SwapSent { position: "rear", on: "A", at: february(1) }
    wrong = depot.swapped(rear)
    _ = depot.logged(day_run(1, 2_000))

    right = SwapSent { ..rear, on: "B", at: february(1, 14) }
    (corrected, released) = race(() => depot.correct_swaps([wrong], [right]), () => depot.release())
    expect corrected.status() == 200 and is_refused(released, 409, "not_fit")
    expect expired_part(released) is "A 2000.000 of 1000.000" | "B 1000.000 of 1000.000"
    expect totals(depot) == [0, 1_000, 0]
  })
}

test "a release that races a part's correction has its old limit and total, or its new ones" {
  set_time_limit(120s)
  with_server(() => {
    depot = new_depot()
    _ = depot.swapped(SwapSent { on: "A", at: february(1) })
    _ = depot.logged(day_run(1, 1_000))

    (corrected, released) = race(() => depot.correct_part("A", 1_500, 500), () => depot.release())
    expect corrected.status() == 200 and is_refused(released, 409, "not_fit")
    expect expired_part(released) is "A 1000.000 of 1000.000" | "A 1500.000 of 1500.000"
  })
}

// The distance moves from the part's unconfirmed distance to its total.
test "a release that races a missing swap counts the part's distance once" {
  set_time_limit(120s)
  with_server(() => {
    depot = new_depot()
    _ = depot.logged(day_run(2, 1_000))
    _ = depot.swapped(SwapSent { off: "A", on: "A", at: february(3), is_out_of_order: true })

    (swapped, released) =
      race(() => depot.swap(SwapSent { on: "A", at: february(1) }), () => depot.release())
    expect swapped.status() == 201 and is_refused(released, 409, "not_fit")
    if released.int_at("obstacles.expired.size") == 1 {
      expect released.json_at("obstacles.expired.0.unconfirmed_km") == "0.000"
    } else {
      expect released.json_at("obstacles.unconfirmed.0.total_km") == "0.000"
    }
  })
}

// ## Against a swap

test "when a removal is voided as the part goes on another tram, only one of them is saved" {
  set_time_limit(120s)
  with_server(() => {
    depot = new_depot()
    _ = depot.swapped(SwapSent { on: "A", at: february(1) })
    removal = depot.swapped(SwapSent { off: "A", at: february(2) })
    _ = (depot.logged(day_run(4, 100)), depot.logged(day_run(4, 7, "T2")))

    (voided, moved) = race(
      () => depot.correct_swaps([removal], []),
      () => depot.swap(SwapSent { tram: "T2", on: "A", at: february(3) }),
    )
    if voided.status() == 200 {
      expect is_refused(moved, 409, "part_elsewhere") and depot.total("A") == 100
    } else {
      expect is_refused(voided, 409, "part_elsewhere")
      expect moved.status() == 201 and depot.total("A") == 7
    }
  })
}

test "when a swap is corrected as its part comes off, only one of them is saved" {
  set_time_limit(120s)
  with_server(() => {
    depot = new_depot()
    wrong = depot.swapped(SwapSent { on: "A", at: february(1) })
    _ = (depot.logged(day_run(1, 100)), depot.logged(day_run(2, 7)))

    (corrected, swapped) = race(
      () => depot.correct_swaps([wrong], [SwapSent { on: "B", at: february(1) }]),
      () => depot.swap(SwapSent { off: "A", on: "C", at: february(2) }),
    )
    if corrected.status() == 200 {
      expect is_refused(swapped, 409, "position_taken") and totals(depot) == [0, 107, 0]
    } else {
      expect is_refused(corrected, 409, "position_taken")
      expect swapped.status() == 201 and totals(depot) == [100, 0, 7]
    }
  })
}

test "a run's correction and a late swap during that run are both counted" {
  set_time_limit(120s)
  with_server(() => {
    depot = new_depot()
    _ = depot.swapped(SwapSent { on: "A", at: february(1) })
    wrong = depot.logged(day_run(1, 1_600))

    (corrected, swapped) = race(
      () => depot.correct_run(wrong, day_run(1, 160)),
      () => depot.swap(SwapSent { off: "A", on: "B", at: february(1, 10) }),
    )
    expect corrected.status() == 200 and swapped.status() == 201
    expect totals(depot) == [40, 120, 0]
  })
}

test "when a part is taken off one tram as it's recorded on another, only one is saved" {
  set_time_limit(120s)
  with_server(() => {
    depot = new_depot()
    removal = SwapSent { off: "A", at: february(5), is_out_of_order: true }
    rival =
      each(SwapSent { tram: "T2", on: "A", at: february(1) }, SwapSent { ..removal, tram: "T2" })

    (first, second) = race(() => depot.swap(removal), () => depot.swap(rival))
    expect [first, second].count(reply => reply.status() == 201) == 1
    expect [first, second].count(reply => is_refused(reply, 409, "part_elsewhere")) == 1
  })
}

// The removal leaves the marked swap open. It needs the fitting first, which closes that swap.
test "a swap isn't opened again by an entry that races the one which closes it" {
  set_time_limit(120s)
  with_server(() => {
    depot = new_depot()
    _ = depot.swapped(SwapSent { off: "A", at: february(5), is_out_of_order: true })

    (fitted, removed) = race(
      () => depot.swap(SwapSent { on: "A", at: february(1) }),
      () => depot.swap(SwapSent { off: "A", at: february(3) }),
    )
    expect fitted.status() == 201 and is_refused(removed, 409, "position_empty")
  })
}

// ## Against another correction

test "when a swap is corrected twice at once, only one replacement is saved" {
  set_time_limit(120s)
  with_server(() => {
    depot = new_depot()
    wrong = depot.swapped(SwapSent { on: "A", at: february(1) })
    _ = depot.logged(day_run(1, 100))

    // These are for different positions, so only the voiding keeps both from being saved.
    (to_front, to_rear) = race(
      () => depot.correct_swaps([wrong], [SwapSent { on: "B", at: february(1) }]),
      () => depot.correct_swaps([wrong], [SwapSent { position: "rear", on: "C", at: february(1) }]),
    )
    if to_front.status() == 200 {
      expect is_refused(to_rear, 404, "unknown_swap") and totals(depot) == [0, 100, 0]
    } else {
      expect is_refused(to_front, 404, "unknown_swap")
      expect to_rear.status() == 200 and totals(depot) == [0, 0, 100]
    }
  })
}

test "when two corrections would move swaps past each other, only one is saved" {
  set_time_limit(120s)
  with_server(() => {
    depot = new_depot()
    (fit, change) =
      (SwapSent { on: "A", at: february(1) }, SwapSent { off: "A", on: "B", at: february(4) })
    (fit_id, change_id) = (depot.swapped(fit), depot.swapped(change))
    for day in 1..=4 { _ = depot.logged(day_run(day, 100)) }

    (later, earlier) = race(
      () => depot.correct_swaps([fit_id], [SwapSent { ..fit, at: february(3) }]),
      () => depot.correct_swaps([change_id], [SwapSent { ..change, at: february(2) }]),
    )
    if later.status() == 200 {
      expect is_refused(earlier, 409, "position_empty") and totals(depot) == [100, 100, 0]
    } else {
      expect is_refused(later, 409, "position_empty")
      expect earlier.status() == 200 and totals(depot) == [100, 300, 0]
    }
  })
}

test "when a run is corrected twice at once, its distance isn't counted twice" {
  set_time_limit(120s)
  with_server(() => {
    depot = new_depot()
    _ = depot.swapped(SwapSent { on: "A", at: february(1) })
    wrong = depot.logged(day_run(1, 900))

    (first, second) = race(
      () => depot.correct_run(wrong, day_run(2, 20)),
      () => depot.correct_run(wrong, day_run(3, 30)),
    )
    if first.status() == 200 {
      expect is_refused(second, 404, "unknown_run") and depot.total("A") == 20
    } else {
      expect is_refused(first, 404, "unknown_run")
      expect second.status() == 200 and depot.total("A") == 30
    }
  })
}

test "when two runs are moved to one day at once, the one that's refused still counts" {
  set_time_limit(120s)
  with_server(() => {
    depot = new_depot()
    _ = depot.swapped(SwapSent { on: "A", at: february(1) })
    (monday, tuesday) = (depot.logged(day_run(1, 100)), depot.logged(day_run(2, 200)))

    (first, second) = race(
      () => depot.correct_run(monday, day_run(3, 1)),
      () => depot.correct_run(tuesday, day_run(3, 2)),
    )
    if first.status() == 200 {
      expect is_refused(second, 409, "runs_overlap") and depot.total("A") == 201
    } else {
      expect is_refused(first, 409, "runs_overlap")
      expect second.status() == 200 and depot.total("A") == 102
    }
  })
}

test "when a part is corrected twice at once, both are saved, each with what it replaced" {
  set_time_limit(120s)
  with_server(() => {
    depot = new_depot()
    (limit, prior) =
      race(() => depot.correct_part("A", 2_000, none), () => depot.correct_part("A", none, 5))
    expect limit.status() == 200 and prior.status() == 200

    shown = depot.supervisor.get("/parts/A")
    expect shown.json_at("limit_km") == "2000.000" and shown.json_at("prior_km") == "5.000"
    past = ["0", "1"].map(
      n => shown.json_at("corrections.{n}.old_limit_km")
        + " "
        + shown.json_at("corrections.{n}.old_prior_km")
    )
    expect shown.int_at("corrections.size") == 2 and past[0] == "1000.000 0.000"
    expect past[1] is "2000.000 0.000" | "1000.000 5.000"
  })
}

// ## Duties

test "when a tram is released twice at once, its parts' life is only promised once" {
  set_time_limit(120s)
  with_server(() => {
    depot = new_depot()
    _ = depot.swapped(SwapSent { on: "A", at: february(1) })

    (first, second) =
      race(() => depot.release_for(day_duty(2, 500)), () => depot.release_for(day_duty(3, 500)))
    expect [first, second].count(reply => reply.status() == 201) == 1
    expect [first, second].count(reply => is_refused(reply, 409, "not_fit")) == 1
    expect depot.pending("A") == 500
  })
}

// The distance moves from the part's pending distance to its total.
test "a release that races a duty's run counts its distance once" {
  set_time_limit(120s)
  with_server(() => {
    depot = new_depot()
    _ = depot.swapped(SwapSent { on: "A", at: february(1) })
    id = depot.released_for(day_duty(2, 600))

    (logged, released) = race(
      () => depot.log(day_run(2, 600).settling([id])),
      () => depot.release_for(day_duty(3, 400)),
    )
    expect logged.status() == 201 and is_refused(released, 409, "not_fit")
    counted =
      ["total_km", "pending_km"].map(name => released.json_at("obstacles.insufficient.0.{name}"))
    expect counted.join(" ") is "0.000 1000.000" | "600.000 400.000"
  })
}

test "when a duty is settled as it's cancelled, only one of them is saved" {
  set_time_limit(120s)
  with_server(() => {
    depot = new_depot()
    _ = depot.swapped(SwapSent { on: "A", at: february(1) })
    id = depot.released_for(day_duty(2, 600))

    (logged, cancelled) =
      race(() => depot.log(day_run(2, 90).settling([id])), () => depot.cancel(id))
    if logged.status() == 201 {
      expect is_refused(cancelled, 409, "not_outstanding") and depot.total("A") == 90
    } else {
      expect is_refused(logged, 409, "wrong_release")
      expect cancelled.status() == 200 and depot.total("A") == 0
    }
  })
}

test "when both of a duty's runs are voided at once, it's outstanding again" {
  set_time_limit(120s)
  with_server(() => {
    depot = new_depot()
    _ = depot.swapped(SwapSent { on: "A", at: february(1) })
    run = day_run(2, 45).settling([depot.released_for(day_duty(2, 600))])
    morning = depot.logged(scenes.RunSent { ..run, ended_at: february(2, 12) })
    evening = depot.logged(scenes.RunSent { ..run, started_at: february(2, 12) })

    (first, second) =
      race(() => depot.correct_run(morning, none), () => depot.correct_run(evening, none))
    expect first.status() == 200 and second.status() == 200 and depot.pending("A") == 600
  })
}

test "when a settled duty's free hours are asked for twice at once, they're given once" {
  set_time_limit(120s)
  with_server(() => {
    depot = depot_with_early_run()
    (first, second) =
      race(() => depot.release_for(afternoon(14)), () => depot.release_for(afternoon(15)))
    expect [first, second].count(reply => reply.status() == 201) == 1
    expect [first, second].count(reply => is_refused(reply, 409, "duty_overlaps")) == 1
    expect depot.pending("A") == 10
  })
}

test "a settling run can be voided as its duty's free hours are asked for" {
  set_time_limit(120s)
  with_server(() => {
    depot = depot_with_early_run()
    (voided, released) =
      race(() => depot.correct_run(1, none), () => depot.release_for(afternoon(14)))
    expect voided.status() == 200
    if released.status() == 201 {
      expect depot.pending("A") == 610
    } else {
      expect is_refused(released, 409, "duty_overlaps") and depot.pending("A") == 600
    }
  })
}

// T1 has a duty of 600 km from 06:00 to 22:00, which run 1 settles at 10:00.
fn depot_with_early_run() -> Depot {
  depot = new_depot()
  _ = depot.swapped(SwapSent { on: "A", at: february(1) })
  run = day_run(2, 45).settling([depot.released_for(day_duty(2, 600))])
  _ = depot.logged(scenes.RunSent { ..run, ended_at: february(2, 10) })
  depot
}

fn afternoon(start: Int) -> scenes.DutySent {
  scenes.DutySent { ..day_duty(2, 10), starts_at: february(2, start) }
}

// ## Scrapping

// T1 has no other part, so it can be released exactly if A ends up on it.
test "when a part is scrapped as a swap or a correction puts it on, only one of them is saved" {
  set_time_limit(120s)
  with_server(() => {
    depot = new_depot()
    _ = depot.swapped(SwapSent { on: "A", at: february(1) })
    removal = depot.swapped(SwapSent { off: "A", at: february(2) })

    is_correction = each(false, true)
    (scrapped, fitted) = race(
      () => depot.scrap("A"),
      () => {
        if is_correction {
          depot.correct_swaps([removal], [])
        } else {
          depot.swap(SwapSent { on: "A" })
        }
      },
    )
    if scrapped.status() == 200 {
      expect is_refused(fitted, 409, "part_scrapped")
        and is_refused(depot.release(), 409, "not_fit")
    } else {
      expect is_refused(scrapped, 409, "still_fitted") and depot.release().status() == 201
      expect fitted.status() == if is_correction { 200 } else { 201 }
      expect not depot.mechanic.get("/parts/A").body.contains("scrap")
    }
  })
}
