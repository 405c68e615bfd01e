// How far a tram ran during a stay, from a reading at each end of it. The stays on one tram share
// their readings, so its runs are added up once, however many parts it carried.
import ./mileage { Run }
import ./terms { Km }
import ./timeline { Period }

// `later_km` is the sum of the runs that started at that moment or after it. It leaves out runs
// that are in nobody's stay, so it only means something beside the reading at a stay's other end.
pub data Reading { later_km: Km, under_way: Run? }

// They're keyed by a tram's id and a moment.
pub type Readings = Map<(Int, Moment), Reading>

// Whether the database answered as it's asked to for this period, if the tram made these runs.
pub spec fn are_read_from(runs: [Run], readings: Readings, tram_id: Int, period: Period) -> Bool {
  start = readings.get((tram_id, period.fitted_at)) else return false
  started = runs.filter(run => mileage.starts_in(run, period)).sum(run => run.km.units)
  has_run_under_way(start, runs, period.fitted_at)
    and if period.removed_at is some(removed_at) {
      readings.get((tram_id, removed_at)) is some(end)
        and has_run_under_way(end, runs, removed_at)
        and start.later_km.units - end.later_km.units == started
    } else {
      start.later_km.units == started
    }
}

spec fn has_run_under_way(reading: Reading, runs: [Run], moment: Moment) -> Bool {
  found = runs.filter(run => mileage.is_under_way(run, moment))
  if reading.under_way is some(run) { found == [run] } else { found.is_empty() }
}

pub fn km_during(readings: Readings, tram_id: Int, period: Period) -> Km {
  claim every runs: List<Run> {
    if are_read_from(runs, readings, tram_id, period) {
      result.units == runs.sum(run => mileage.share(run, period))
    }
  } by {
    mileage.started_and_cut_runs_are_all(runs, period)
  }

  since_fitted = km_since(readings, tram_id, period.fitted_at)
  removed_at = period.removed_at else return since_fitted
  since_fitted - km_since(readings, tram_id, removed_at)
}

fn km_since(readings: Readings, tram_id: Int, moment: Moment) -> Km {
  reading = readings.get((tram_id, moment)) else panic("each end of a stay has a reading")
  run = reading.under_way else return reading.later_km
  reading.later_km + mileage.earned(run, Period { fitted_at: moment, removed_at: none })
}
