// The distance that a tram has been released for, and that no run accounts for yet.
import ./mileage { Run }
import ./terms { Km }
import ./timeline { Period }

// Some of a duty's time that no run covers. It includes `from` and not `until`.
pub data Gap { from: Moment, until: Moment } where from < until

// An outstanding duty, as the run that it plans.
pub data Plan { tram_id: Int, duty: Run, gaps: List<Gap> }

spec fn is_during(run: Run, moment: Moment) -> Bool { run.started_at <= moment < run.ended_at }

// Each moment of the duty is either in a run or in one gap, and no other moment is in a gap.
pub spec fn are_gaps_of(gaps: [Gap], duty: Run, runs: [Run]) -> Bool {
  (every i in 1..gaps.size { gaps[i - 1].until <= gaps[i].from }) and every moment: Moment {
    (any gap in gaps { gap.from <= moment < gap.until })
      == (is_during(duty, moment) and not any run in runs { is_during(run, moment) })
  }
}

pub fn gaps(duty: Run, runs: [Run]) -> List<Gap> {
  claim are_gaps_of(result, duty, runs)
  claim if runs.is_empty() {
    result == [Gap { from: duty.started_at, until: duty.ended_at }]
  }

  var found = List<Gap>(), from = duty.started_at
  sorted = runs.sorted_by(run => run.started_at)
  for at, run in sorted {
    invariant duty.started_at <= from
    invariant every i in 0..at { sorted[i].ended_at <= from }

    // The gaps before `from` are final, since no later run starts in one.
    invariant every moment: Moment {
      (any gap in found { gap.from <= moment < gap.until })
        == (moment < from
          and is_during(duty, moment)
          and not any each in sorted { is_during(each, moment) })
    }

    until = min(run.started_at, duty.ended_at)
    if from < until { found.push(Gap { from, until }) }
    from = max(from, run.ended_at)
  }

  if from < duty.ended_at { found.push(Gap { from, until: duty.ended_at }) }
  found
}

// What a part would earn in the tram's gaps by being there for this period, if each duty were run
// as planned.
pub spec fn meters(plans: [Plan], tram_id: Int, period: Period) -> Int {
  plans.filter(plan => plan.tram_id == tram_id).sum(plan => meters_of(plan, period))
}

spec fn meters_of(plan: Plan, period: Period) -> Int {
  plan.gaps.sum(gap => meters_in(gap, plan.duty, period))
}

spec fn meters_in(gap: Gap, duty: Run, period: Period) -> Int {
  from = max(gap.from, period.fitted_at)
  until = min(gap.until, period.removed_at else gap.until)
  if from < until {
    mileage.share(duty, Period { fitted_at: from, removed_at: until })
  } else {
    0
  }
}

// Takes one tram's plans.
pub fn km_during(plans: [Plan], period: Period) -> Km {
  claim result.units == plans.sum(plan => meters_of(plan, period))

  plans.sum(plan => plan.gaps.sum(gap => km_in(gap, plan.duty, period)))
}

fn km_in(gap: Gap, duty: Run, period: Period) -> Km {
  claim result.units == meters_in(gap, duty, period)

  var from = gap.from, until = gap.until
  if period.fitted_at > from { from = period.fitted_at }
  if period.removed_at is some(end) and end < until { until = end }
  if from >= until { return 0 }
  mileage.earned(duty, Period { fitted_at: from, removed_at: until })
}

// Until some of a duty is logged, a part has as much pending as it will earn if that goes to plan.
pub proof fn a_duty_reserves_what_its_run_would_earn(plan: Plan, period: Period) {
  require plan.gaps == gaps(plan.duty, [])

  claim km_during([plan], period) == mileage.earned(plan.duty, period)
}
