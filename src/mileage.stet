// How a day's distance is split around a swap: in proportion to time, to the meter.
import sql { Row }
import ./terms { Km }
import ./timeline { Fitting, Period, Swap }

// A day has 25 hours when the clocks go back.
pub const longest_run = 25h

pub type RunKm = Km where 0 <= it <= 5_000, "must be 0 to 5000"

// The distance that a tram ran in a day, or in a part of one.
pub data Run is Row { started_at: Moment, ended_at: Moment, km: RunKm }
  where fits_in_a_day(started_at, ended_at)

pub fn fits_in_a_day(start: Moment, end: Moment) -> Bool {
  start < end and end - start <= longest_run
}

// The meters that the tram covered on this run while the part was on it, at a steady speed.
pub spec fn share(run: Run, period: Period) -> Int {
  run.odometer(period.removed_at else run.ended_at) - run.odometer(period.fitted_at)
}

// Returns what a part earns from a run of its tram's, by being fitted for this period.
pub fn earned(run: Run, period: Period) -> Km {
  claim result.units == share(run, period)
  claim 0 <= result <= run.km

  // It's less than a meter from the exact share.
  claim -run.micros()
    < result.units * run.micros() - run.km.units * micros_fitted(run, period)
    < run.micros()

  // A part earns nothing from a run that it missed, and all of one that it was there for.
  claim if run.ended_at <= period.fitted_at { result == 0 }
  claim if period.removed_at is some(end) and end <= run.started_at { result == 0 }
  claim if period.fitted_at <= run.started_at
      and run.ended_at <= (period.removed_at else run.ended_at) {
    result == run.km
  }

  until = period.removed_at else run.ended_at
  prove micros_fitted(run, period) == run.micros_by(until) - run.micros_by(period.fitted_at)

  // Rounding these two readings, and not their difference, is what makes the shares add up.
  Km.units(run.meters_by(until) - run.meters_by(period.fitted_at))
}

// Between them, the part that came off and the part that went on earn exactly what one part would
// have if there had been no swap.
pub proof fn a_swap_loses_no_distance(run: Run, before: Period, after: Period, whole: Period) {
  require before.removed_at == some(after.fitted_at)
  require whole.fitted_at == before.fitted_at and whole.removed_at == after.removed_at

  claim earned(run, before) + earned(run, after) == earned(run, whole)
}

// However many swaps a position has, its parts never earn more than a run's distance between them,
// and they earn all of it if the position was filled before the run and never left empty.
pub proof fn a_position_counts_each_run_once(run: Run, swaps: [Swap]) {
  claim if timeline.fittings(swaps) returns found { shares(run, found) <= run.km.units }
  claim if timeline.fittings(swaps) returns found
      and swaps.size > 0
      and swaps[0].at <= run.started_at
      and swaps.all(swap => swap.on is not none) {
    shares(run, found) == run.km.units
  }

  if timeline.fittings(swaps) returns found and found.size > 0 { shares_add_up(run, found) }
}

spec fn shares(run: Run, fittings: [Fitting]) -> Int {
  fittings.sum(fitting => share(run, fitting.period))
}

proof fn shares_add_up(run: Run, fittings: [Fitting]) {
  require fittings.size > 0 and timeline.are_in_order(fittings)

  spec whole = run.odometer(fittings[fittings.size - 1].period.removed_at else run.ended_at)
    - run.odometer(fittings[0].period.fitted_at)
  claim shares(run, fittings) <= whole
  claim if (every i in 1..fittings.size {
    fittings[i - 1].period.removed_at == some(fittings[i].period.fitted_at)
  }) {
    shares(run, fittings) == whole
  }

  if fittings.size > 1 { shares_add_up(run, fittings[..fittings.size - 1]) }
}

pub spec fn starts_in(run: Run, period: Period) -> Bool { period.covers(run.started_at) }

pub spec fn is_under_way(run: Run, moment: Moment) -> Bool {
  run.started_at < moment < run.ended_at
}

// The meters that were still to go, of a run that was under way then.
pub spec fn meters_to_go(runs: [Run], moment: Moment) -> Int {
  runs.filter(run => is_under_way(run, moment)).sum(run => run.km.units - run.odometer(moment))
}

// A part earns the runs that started while it was there, and the rest of the one that it went on
// in, less the rest of the one that it came off in.
pub proof fn started_and_cut_runs_are_all(runs: [Run], period: Period) {
  claim runs.sum(run => share(run, period))
    == runs.filter(run => starts_in(run, period)).sum(run => run.km.units)
      + meters_to_go(runs, period.fitted_at)
      - if period.removed_at is some(end) { meters_to_go(runs, end) } else { 0 }

  run = runs.last() else return
  started_and_cut_runs_are_all(runs[..runs.size - 1], period)

  // The last run may be under way at either end.
  one_more_to_go(runs, period.fitted_at)
  if period.removed_at is some(end) { one_more_to_go(runs, end) }
  prove run.odometer(run.ended_at) == run.km.units
}

proof fn one_more_to_go(runs: [Run], moment: Moment) {
  require runs.size > 0

  spec run = runs[runs.size - 1]
  claim meters_to_go(runs, moment)
    == meters_to_go(runs[..runs.size - 1], moment)
      + (if run.started_at < moment { run.km.units } else { 0 })
      - run.odometer(moment)
}

// How far the tram had gone by then, at a steady speed.
fn Run.meters_by(self, moment: Moment) -> Int {
  claim result == @odometer(moment)
  claim 0 <= @km.units * @micros_by(moment) - result * @micros() < @micros()

  if moment <= @started_at { return 0 }
  if moment >= @ended_at { return @km.units }
  @km.units * (moment - @started_at).micros() / (@ended_at - @started_at).micros()
}

spec fn Run.odometer(self, moment: Moment) -> Int { @km.units * @micros_by(moment) / @micros() }

spec fn Run.micros_by(self, moment: Moment) -> Int {
  min(max(moment.micros() - @started_at.micros(), 0), @micros())
}

spec fn Run.micros(self) -> Int { @ended_at.micros() - @started_at.micros() }

spec fn micros_fitted(run: Run, period: Period) -> Int {
  start = max(run.started_at.micros(), period.fitted_at.micros())
  end = min(run.ended_at.micros(), (period.removed_at else run.ended_at).micros())
  max(end - start, 0)
}
