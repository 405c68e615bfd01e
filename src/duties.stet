// The work that a tram is released for.
import error
import json { Json }
import sql { Row }
import server/db { Tx }
import ./access { Dispatcher }
import ./mileage { Run, RunKm }
import ./pending { Plan }
import ./refusals
import ./trams { Tram }

// It has a run's limits, but may be in the future.
pub data Duty is Json, Row { starts_at: Moment, ends_at: Moment, km: RunKm }
  where mileage.fits_in_a_day(starts_at, ends_at), "has to end after it starts, and within 25 hours"

fn Duty.planned(self) -> Run { Run { started_at: @starts_at, ended_at: @ends_at, km: @km } }

// A duty that isn't cancelled. `came_in_at` is the latest end of the runs that settle it, and is
// none while it's outstanding.
data Granted is Row { duty: Duty, came_in_at: Moment? }

spec fn Granted.holds(self, moment: Moment) -> Bool {
  @duty.starts_at <= moment < @duty.ends_at
    and if @came_in_at is some(end) { moment < end } else { true }
}

spec fn is_free(duty: Duty, others: [Granted]) -> Bool {
  every other in others {
    every moment: Moment {
      not (duty.starts_at <= moment < duty.ends_at and other.holds(moment))
    }
  }
}

// Fails with 409 if another of the tram's duties holds any of those hours.
pub fn check_is_free(edit tx: Tx, tram: Tram, duty: Duty) {
  claim if succeeds {
    last granted_during(tram: tram, duty: duty) returned others and is_free(duty, others)
  }

  claim if fails {
    granted_during failed or (last granted_during returned others and not is_free(duty, others))
  }

  for other in granted_during(edit tx, tram, duty) {
    from = max(duty.starts_at, other.duty.starts_at)
    held_until = min(other.duty.ends_at, other.came_in_at else other.duty.ends_at)
    if from < min(duty.ends_at, held_until) {
      fail error.conflict("the tram already has a duty in those hours", "duty_overlaps")
    }
  }
}

// The limit on a duty's length keeps this from reading all of a tram's earlier duties.
fn granted_during(edit tx: Tx, tram: Tram, duty: Duty) -> List<Granted> {
  tx.all<Granted>("""
    select release.starts_at, release.ends_at, release.km,
      (select max(run.ended_at)
        from {access.settlements()} join {access.runs()} on run.id = settlement.run_id
        where settlement.release_id = release.id) as came_in_at
    from {access.duties()}
    where release.tram_id = {tram.id} and release.ends_at > {duty.starts_at}
      and release.starts_at > {duty.starts_at - mileage.longest_run}
      and release.starts_at < {duty.ends_at}
    """)
}

// Whether some moment of the duty is in none of these runs, and before none of these fittings. That
// moment is pending for each of their parts.
spec fn reaches_every_part(duty: Duty, fitting_times: [Moment], runs: [Run]) -> Bool {
  any moment: Moment {
    duty.starts_at <= moment < duty.ends_at
      and (every fitted_at in fitting_times { fitted_at <= moment })
      and not any run in runs { run.started_at <= moment < run.ended_at }
  }
}

// A duty's distance is only checked as far as it's pending. So this fails with 409 unless some of
// its time would be pending for all of the parts that are on the tram now.
pub fn check_is_not_too_early(edit tx: Tx, tram: Tram, duty: Duty) {
  claim if succeeds {
    last fitting_times(tram: tram) returned times
      and last runs_during(bookings: asked) returned found
      and asked == [Booking { tram_id: tram.id.value, duty }]
      and reaches_every_part(duty, times, found.map(each => each.run))
  }

  claim if fails {
    fitting_times failed
      or runs_during failed
      or (last fitting_times returned times
        and last runs_during returned found
        and not reaches_every_part(duty, times, found.map(each => each.run)))
  }

  times = fitting_times(edit tx, tram)
  found = runs_during(edit tx, [Booking { tram_id: tram.id.value, duty }])
  if not has_gap_after(duty, times, found.map(each => each.run)) {
    fail error.conflict(
      "all of the duty is before a part went on the tram, or in hours that are already logged",
      "duty_too_early",
    )
  }
}

fn has_gap_after(duty: Duty, times: [Moment], runs: [Run]) -> Bool {
  claim result == reaches_every_part(duty, times, runs)

  gaps = pending.gaps(duty.planned(), runs)
  for gap in gaps {
    last_moment = gap.until - 1us
    if times.all(time => time <= last_moment) { return true }
  }

  false
}

// When each part that's on the tram now went on.
fn fitting_times(edit tx: Tx, tram: Tram) -> List<Moment> {
  tx.all<Moment>("""
    select fitting.fitted_at
    from {access.fittings()} join {access.positions()} on position.id = fitting.position_id
    where position.tram_id = {tram.id} and fitting.removed_at is null
    """)
}

data Settlement is Row { run_id: Int, release_id: Int, tram_id: Int }

// Records that a new run settles these releases' duties. It fails with 409 unless each has an
// uncancelled duty of the run's tram, which overlaps the run.
pub fn settle(dispatcher: Dispatcher, edit tx: Tx, tram: Tram, run_id: Int, release_ids: [Int]) {
  if release_ids.is_empty() { return }

  matching = Set.of(tx.all<Int>("""
    select release.id from {access.duties()} join {access.runs()} on run.tram_id = release.tram_id
    where release.id = any({release_ids}) and run.id = {run_id}
      and release.starts_at < run.ended_at and run.started_at < release.ends_at
    """))
  if release_ids.first_where(id => not matching.has(id)) is some(id) {
    fail refusals.conflict(
      "wrong_release",
      `Release {id} has no uncancelled duty for that tram in the run's hours.`,
      [("id", "{id}")],
    )
  }

  settlements =
    Set.of(release_ids).map(release_id => Settlement { run_id, release_id, tram_id: tram.id.value })
  _ = tx.insert_all(access.settlements_to_record(dispatcher), settlements)
  refresh(edit tx, release_ids)
}

// Works out again which of these releases' duties are outstanding. Call it after adding or
// cancelling one, or voiding a run that names one, or the database's rules will refuse the commit.
pub fn refresh(edit tx: Tx, release_ids: [Int]) {
  if release_ids.is_empty() { return }

  table = access.outstanding_to_refresh()
  tx.execute("delete from {table} where release_id = any({release_ids})")
  tx.execute("""
    insert into {table} (release_id, tram_id, starts_at, ends_at, km)
    select release.id, release.tram_id, release.starts_at, release.ends_at, release.km
    from {access.duties()}
    where release.id = any({release_ids}) and not exists (
      select 1 from {access.settlements()} join {access.runs()} on run.id = settlement.run_id
      where settlement.release_id = release.id)
    """)
}

// A duty, and the tram that it's for.
pub data Booking is Row { tram_id: Int, duty: Duty }

// `booking` is the index of one whose hours the run overlaps.
data Covering is Row { booking: Int, run: Run }

// Returns a plan for each of these trams' outstanding duties, and for `proposed`, which is a duty
// that isn't saved yet.
pub fn plans(edit tx: Tx, tram_ids: [Int], proposed: Booking?) -> List<Plan> {
  claim if succeeds {
    last outstanding_on(tram_ids: tram_ids) returned saved
      and last runs_during(bookings: all) returned found
      and all == (if proposed is some(booking) { saved + [booking] } else { saved })
      and are_plans_of(result, all, found)
  }

  claim if fails { outstanding_on failed or runs_during failed }

  var bookings = outstanding_on(edit tx, tram_ids)
  if proposed is some(booking) { bookings.push(booking) }

  make_plans(bookings, runs_during(edit tx, bookings))
}

// Each booking has a plan, whose gaps are its hours less those of the runs that were found for it.
spec fn are_plans_of(made: [Plan], bookings: [Booking], found: [Covering]) -> Bool {
  made.size == bookings.size
    and every i in 0..made.size { is_plan_of(made[i], bookings[i], runs_of(found, i)) }
}

spec fn runs_of(found: [Covering], booking: Int) -> [Run] {
  found.filter(each => each.booking == booking).map(each => each.run)
}

spec fn is_plan_of(plan: Plan, booking: Booking, runs: [Run]) -> Bool {
  plan.tram_id == booking.tram_id
    and plan.duty.started_at == booking.duty.starts_at
    and plan.duty.ended_at == booking.duty.ends_at
    and plan.duty.km == booking.duty.km
    and pending.are_gaps_of(plan.gaps, plan.duty, runs)
}

fn make_plans(bookings: [Booking], found: [Covering]) -> List<Plan> {
  claim are_plans_of(result, bookings, found)

  by_booking = found.group_by(each => each.booking)
  List.filled_by(bookings.size, i => {
    Booking { tram_id, duty } = bookings[i]
    planned = duty.planned()
    runs = (by_booking.get(i) else []).map(each => each.run)
    Plan { tram_id, duty: planned, gaps: pending.gaps(planned, runs) }
  })
}

fn outstanding_on(edit tx: Tx, tram_ids: [Int]) -> List<Booking> {
  tx.all<Booking>("select * from {access.outstanding()} where tram_id = any({tram_ids})")
}

// The limit on a run's length keeps this from reading all of a tram's earlier runs.
fn runs_during(edit tx: Tx, bookings: [Booking]) -> List<Covering> {
  if bookings.is_empty() { return [] }

  tx.all<Covering>("""
    select duty.number - 1 as booking, run.started_at, run.ended_at, run.km
    from unnest(
        {bookings.map(each => each.tram_id)}::bigint[],
        {bookings.map(each => each.duty.starts_at)}::timestamptz[],
        {bookings.map(each => each.duty.ends_at)}::timestamptz[])
        with ordinality duty (tram_id, starts_at, ends_at, number)
      cross join lateral (
        select * from {access.runs()}
        where run.tram_id = duty.tram_id and run.ended_at > duty.starts_at
          and run.started_at > duty.starts_at - {mileage.longest_run}::interval
          and run.started_at < duty.ends_at
        order by run.started_at) run
    """)
}
