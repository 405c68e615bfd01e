fn hour(n: Int) -> Moment { Moment.from_seconds(n * 3600) }

fn hours(from: Int, to: Int) -> Period { Period { fitted_at: hour(from), removed_at: hour(to) } }

test "a swap at a third of the way gives the parts a third and two thirds" {
  run = Run { started_at: hour(6), ended_at: hour(21), km: 100 }
  expect earned(run, hours(0, 11)) == 33.333
  expect earned(run, Period { fitted_at: hour(11), removed_at: none }) == 66.667
}

test "a swap in the depot, before or after a run, splits nothing" {
  run = Run { started_at: hour(6), ended_at: hour(21), km: 100 }
  expect earned(run, hours(0, 6)) == 0 and earned(run, hours(21, 30)) == 0
  expect earned(run, hours(6, 21)) == 100
}

test "the longest run can be split at its last moment" {
  run = Run { started_at: hour(0), ended_at: hour(25), km: 5_000 }
  expect earned(run, Period { fitted_at: hour(25) - 1us, removed_at: none }) == 0.001
}
