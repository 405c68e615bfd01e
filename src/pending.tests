import server/scenarios
import ./scenes { DutySent, RunSent, SwapSent, day_duty, day_run, february, new_depot, with_server }

with scenarios

test "a part has its share of each tram's outstanding duties, and none of that is in its total" {
  with_server(() => {
    depot = new_depot()
    _ = depot.swapped(SwapSent { on: "A", at: february(1) })
    first = depot.released_for(day_duty(2, 160))
    _ = depot.swapped(SwapSent { off: "A", on: "B", at: february(2, 10) })
    _ = depot.swapped(SwapSent { tram: "T2", on: "A", at: february(3) })
    second = depot.released_for(day_duty(4, 7), "T2")
    _ = depot.released_for(DutySent {
      starts_at: february(28, 48),
      ends_at: february(28, 50),
      km: 1,
    })

    expect depot.pending("A") == 47 and depot.pending("B") == 121
    expect depot.total("A") == 0 and depot.unconfirmed("A") == 0

    _ = depot.cancel(second)
    run = depot.logged(RunSent { ..day_run(2, 5), ended_at: february(2, 7), settles: [first] })
    expect depot.pending("A") == 0 and depot.pending("B") == 1
    _ = depot.correct_run(run, none)
    expect depot.pending("A") == 40 and depot.pending("B") == 121
  })
}

// The duty is from 2 to 6, and plans 10 km an hour. B goes on at 5.
test "a run's hours aren't pending, wherever it begins and ends" {
  set_time_limit(120s)
  start = each(0..8)
  end = each(start + 1..=8)
  with_server(() => {
    depot = new_depot()
    _ = depot.swapped(SwapSent { on: "A", at: february(1) })
    _ = depot.released_for(DutySent { starts_at: february(2, 2), ends_at: february(2, 6), km: 40 })
    _ = depot.swapped(SwapSent { off: "A", on: "B", at: february(2, 5) })
    _ = depot.logged(RunSent { tram: "T2", started_at: february(2), ended_at: february(3), km: 9 })
    _ = depot.logged(RunSent { started_at: february(2, start), ended_at: february(2, end), km: 1 })

    expect depot.pending("A").units == 10_000 * [2, 3, 4].count(hour => not (start <= hour < end))
    expect depot.pending("B") == if start <= 5 < end { 0 } else { 10 }
  })
}

test "the longest run is left out of a duty that starts in its last hour" {
  with_server(() => {
    depot = new_depot()
    _ = depot.swapped(SwapSent { on: "A", at: february(1) })
    _ = depot.released_for(day_duty(2, 160))
    _ = depot.logged(RunSent { started_at: february(1, 6), ended_at: february(2, 7), km: 1 })
    expect depot.pending("A") == 150
  })
}

test "before a position's first swap, a duty is pending whether or not the tram has run" {
  with_server(() => {
    depot = new_depot()
    _ = depot.swapped(SwapSent { on: "A", at: february(1) })
    _ = depot.released_for(day_duty(2, 160))
    _ = depot.swapped(SwapSent {
      position: "rear",
      off: "B",
      at: february(5),
      is_out_of_order: true,
    })

    expect depot.pending("B") == 160

    _ = depot.logged(day_run(3, 30))
    expect depot.pending("B") == 160 and depot.unconfirmed("B") == 30
  })
}

test "what's pending is what the run adds, even where two of a part's stays overlap" {
  with_server(() => {
    depot = new_depot()
    _ = depot.swapped(SwapSent { on: "A", at: february(1) })
    _ = depot.released_for(day_duty(2, 100))
    _ = depot.swapped(SwapSent { off: "A", at: february(3) })
    _ = depot.swapped(SwapSent {
      position: "rear",
      off: "A",
      at: february(5),
      is_out_of_order: true,
    })

    expect depot.pending("A") == 200

    _ = depot.logged(day_run(2, 100))
    expect depot.pending("A") == 0 and depot.total("A") == 100 and depot.unconfirmed("A") == 100
  })
}
