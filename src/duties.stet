// The work that a tram is released for.
import error
import json { Json }
import sql { Row }
import server/db { Tx }
import ./access
import ./mileage { RunKm }
import ./trams { Tram }

// It has a run's limits, but may be in the future.
pub data Duty is Json, Row { starts_at: Moment, ends_at: Moment, km: RunKm }
  where mileage.fits_in_a_day(starts_at, ends_at), "has to end after it starts, and within 25 hours"

// Fails with 409 if the tram has an uncancelled duty in those hours. Its duties don't overlap, so
// only the last to start before this one ends can reach it.
pub fn check_is_free(edit tx: Tx, tram: Tram, duty: Duty) {
  latest = tx.one<Moment?>("""
    select ends_at from {access.duties()}
    where tram_id = {tram.id} and starts_at < {duty.ends_at} order by starts_at desc limit 1
    """)
  if latest is some(some(end)) and end > duty.starts_at { fail overlap() }
}

pub fn overlap() -> error.Error {
  error.conflict("the tram already has a duty in those hours", "duty_overlaps")
}
